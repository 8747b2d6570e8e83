import sim

test "comments, blank lines and what Windows adds are dropped" {
  lines = split("\u{feff}a  b\r\n\n  # note\n\tc#d")
  expect lines.map(line => (line.number, line.words.join(","))) == [(1, "a,b"), (4, "c")]
}

test "every line's words are read, whatever the comments and line endings around them" (_run: u32) {
  var text = "", expected = List<(Int, Text)>()
  for number in 1..=1 + Sim.below(6) {
    words = sim.one_of(["", "a", "b c"])
    if not words.is_empty() { expected.push((number, words)) }
    comment = sim.one_of(["", "#", " # d e", "#f#g"])

    // Without the space, an empty line's LF could join the CR before it.
    text.add(" {words}{comment}{sim.one_of(["\n", "\r\n", "\r"])}")
  }

  expect split(text).map(line => (line.number, line.words.join(" "))) == expected
}

test "a number is decimal, hexadecimal or has a unit" {
  expect parse_size(each("2048", "0x800", "2K")) == 2048
  expect parse_size("3M") == 3 << 20 and parse_size("5G") == 5 << 30
  expect parse_size(each("", "K", "0x", "-1", "+1", "1.5K", "2k", "0x2K")) is none
  expect parse_size(each("0x100000000000001", "9999999999999G", "99999999999999999999")) is none
}
