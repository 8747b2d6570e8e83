test "a block that's wrong throughout is counted in full, and named once" {
  var tally = Tally {}
  for size in [1000, 300] {
    tally.add(5, List.filled(size, u8(0x0f)), List.filled(size, u8(0x3c)))
  }

  expect tally == Tally {
    bytes: 1300,
    blocks: [Span { start: 5, end: 6 }],
    read_high: [0, 0, 0, 0, 1300, 1300, 0, 0],
    read_low: [1300, 1300, 0, 0, 0, 0, 0, 0],
  }
}
