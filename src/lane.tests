const second_of_three = Lane { first: 12, run: 2, period: 6 }

expect List.filled_by(5, index => second_of_three.address_of(index)) == [12, 13, 18, 19, 24]
expect second_of_three.extent(Span { start: 1, end: 5 }) == Span { start: 13, end: 25 }

test "addresses between a chip's runs don't meet it" {
  indexes = Span { start: 0, end: 4 }
  expect not second_of_three.meets(indexes, Span { start: 14, end: 18 })
  expect second_of_three.meets(indexes, Span { start: 13, end: 18 })
  expect second_of_three.meets(indexes, Span { start: 14, end: 19 })
  expect not second_of_three.meets(indexes, Span { start: 20, end: 99 })
}
