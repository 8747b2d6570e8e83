test "a section that ends with a run has no piece in the next" {
  runs = [Span { start: 8, end: 16 }, Span { start: 24, end: 26 }]
  first = Piece { offset: 0, span: runs[0] }
  expect cut(runs, 7) == [Piece { offset: 0, span: Span { start: 8, end: 15 } }]
  expect cut(runs, 8) == [first]
  expect cut(runs, 9) == [first, Piece { offset: 8, span: Span { start: 24, end: 25 } }]
  expect cut(runs, 10) == [first, Piece { offset: 8, span: runs[1] }]
}
