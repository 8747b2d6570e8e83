import sim
import ./board_file
import ./model { any_model }

test "a block that ends inside a stripe is skipped on each chip of its own bank" {
  board = board_file.parse(
    "page-size 4\npages-per-block 1\nblocks 3\nbank interleave 3\nchip A\nchip B\nbank\nchip C"
  )

  bad = bad_blocks.parse(each("A none\nB 1\nC 0", "A 1\nB none\nC 0", "A 1\nB 1\nC 0"), board)
  expect good_runs(Span { start: 2, end: 34 }, bad).map(run => "{run.start}..{run.end}")
    == ["2..7", "9..10", "14..15", "17..24", "28..34"]
  expect good_runs(Span { start: 10, end: 14 }, bad).is_empty()
}

test "the runs have just the good addresses, and are as long as they can be" (_run: u32) {
  model = any_model()
  bad = bad_blocks.parse(model.bad_blocks_text, board_file.parse(model.board_text))
  start = Sim.below(model.cells.size)
  size = 1 + Sim.below(model.cells.size - start)
  runs = good_runs(Span { start, end: start + size }, bad)
  expect runs.flat_map(run => List.filled_by(run.size(), at => run.start + at))
    == model.good_addresses(start, size)
  for i, run in runs {
    expect run.size() > 0 and (i == 0 or runs[i - 1].end < run.start)
  }
}
