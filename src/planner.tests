import ./lane { Lane }

fn fixed(size: Count, address: Size) -> Request { Request { size, position: :fixed(address) } }

fn movable(size: Count, alignment: Count = 1) -> Request {
  Request { size, position: :movable(alignment) }
}

// Two chips take four bytes each in turn, and the second one's block 1 has 20 to 23 and 28 to 31.
const bad_block = BadBlock {
  chip: 1,
  number: 1,
  lane: Lane { first: 4, run: 4, period: 8 },
  indexes: Span { start: 8, end: 16 },
}

fn starts(requests: [Request]) -> List<Int> {
  plan(requests, 64, [bad_block]).map(span => Int(span.start))
}

test "the largest movable section takes the lowest address that suits it" {
  expect starts([]).is_empty()
  expect starts([movable(3), movable(10), fixed(4, 0)]) == [14, 4, 0]
  expect starts([movable(5), movable(5)]) == [0, 5]
  expect starts([movable(21), movable(20)]) == [32, 0]
  expect starts([fixed(1, 0), movable(4, 16), movable(4, 16)]) == [0, 16, 32]
  expect starts([movable(33)]) fails :no_room(0)
}

test "a fixed section is refused only if one of its own bytes is bad" {
  expect starts([fixed(20, 0), fixed(4, 24), fixed(32, 32)]) == [0, 24, 32]
  expect starts([each(fixed(21, 0), fixed(5, 24), fixed(2, 31))]) fails :on_bad_block(0, _)
}

test "a fixed section is refused if it's off the board or on another" {
  expect starts([each(fixed(2, 63), fixed(1 << 56, 1 << 56))]) fails :past_end(0)
  expect starts([fixed(4, 0), movable(1), fixed(4, 3)]) fails :overlap(2, 0)
}
