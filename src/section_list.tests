test "a section is fixed, aligned or free, and two may share a file" {
  expect parse("boot b.bin at 0x10\nspare b.bin align 4K\nlogo art/logo") == [
    Entry { line: 1, name: "boot", file: "b.bin", position: :fixed(16) },
    Entry { line: 2, name: "spare", file: "b.bin", position: :movable(4096) },
    Entry { line: 3, name: "logo", file: "art/logo", position: :movable(1) },
  ]
}

test "a partition's spare is 0 unless it's given" {
  (words, spare) = each(("", 0), (" spare 0", 0), (" spare 2K", 2048))
  expect parse("root r.bin partition 1M at 0x10{words}")[0].position
    == :partition(Partition { start: 16, size: 1 << 20, spare })
}

test "a partition that's empty or mistyped is a mistake" {
  words =
    each("", "8", "0 at 0", "8 at", "8 at x", "8 at 0 spare", "8 at 0 spare -1", "8 at 0 align 4")
  expect parse("root r.bin partition {words}") fails Mistake { line: some(1), .. }
}

test "a mistyped address doesn't make a section movable" {
  line = each("b f at", "b f 0", "b f At 0", "b f at zero", "b f at 0 align 4")
  expect parse(line) fails Mistake { line: some(1), .. }
}

test "whatever is in a file's name, the section is read as written or refused" {
  odd = Char(u8(each(0x21..0x7f)))
  file = each("{odd}f", "f{odd}", "f{odd}2")
  (words, position) = each(
    ("", Position.movable(1)),
    (" align 4", Position.movable(4)),
    (" at 16", Position.fixed(16)),
    (" partition 8 at 16", Position.partition(Partition { start: 16, size: 8 })),
  )

  line = "s {file}{words}{each("", " # note")}"
  if odd == '#' {
    expect parse(line) fails Mistake { line: some(1), .. }
  } else {
    expect parse(line) == [Entry { line: 1, name: "s", file, position }]
  }
}

expect parse("a f align 0") fails Mistake { line: some(1), .. }
expect parse("a f\na g") fails Mistake { line: some(2), .. }
expect parse("# nothing") fails Mistake { line: none, .. }
