import ./board_file

fn read_list(text: Str) -> List<BadBlock> {
  geometry = "page-size 8\npages-per-block 2\nblocks 4\nreserve 3 at 0"
  parse(text, board_file.parse("{geometry}\nbank\nchip A\nchip B"))
}

test "blocks may be repeated, in any order and on several lines" {
  found =
    read_list("B 3 1 3\nA 2\nB 1").map(bad => (bad.chip, bad.number, bad.lane.extent(bad.indexes)))
  expect found.size == 3
  expect found[0] == (0, 2, Span { start: 40, end: 59 })
  expect found[1] == (1, 1, Span { start: 21, end: 40 })
  expect found[2] == (1, 3, Span { start: 61, end: 80 })
}

test "every chip has to be accounted for" {
  expect read_list("A none\nB none").is_empty()
  expect read_list("A none") fails Mistake { line: none, .. }
  expect read_list("A none\nB") fails Mistake { line: some(2), .. }
}

test "a chip or a block that doesn't exist is refused" {
  line = each("C 0", "B 4", "B -1", "B none 1")
  expect read_list("A none\n{line}") fails Mistake { line: some(2), .. }
}
