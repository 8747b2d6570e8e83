import sim
import ./lane { Lane }

fn fixed_at(size: Count, address: Size) -> Request { Request { size, position: :fixed(address) } }

fn movable(size: Count, alignment: Count = 1) -> Request {
  Request { size, position: :movable(alignment) }
}

// Two chips take four bytes each in turn, and the second one's block 1 has 20 to 23 and 28 to 31.
const bad_block = BadBlock {
  chip: 1,
  number: 1,
  lane: Lane { first: 4, run: 4, period: 8 },
  indexes: Span { start: 8, end: 16 },
}

fn starts(requests: [Request]) -> List<Int> {
  plan(requests, 64, [bad_block]).map(span => Int(span.start))
}

test "the largest movable section takes the lowest address that suits it" {
  expect starts([]).is_empty()
  expect starts([movable(3), movable(10), fixed_at(4, 0)]) == [14, 4, 0]
  expect starts([movable(5), movable(5)]) == [0, 5]
  expect starts([movable(21), movable(20)]) == [32, 0]
  expect starts([fixed_at(1, 0), movable(4, 16), movable(4, 16)]) == [0, 16, 32]
  expect starts([movable(33)]) fails :no_room(0)
}

test "a fixed section is refused only if one of its own bytes is bad" {
  expect starts([fixed_at(20, 0), fixed_at(4, 24), fixed_at(32, 32)]) == [0, 24, 32]
  expect starts([each(fixed_at(21, 0), fixed_at(5, 24), fixed_at(2, 31))]) fails :on_bad_block(0, _)
}

test "a fixed section is refused if it's off the board or on another" {
  expect starts([each(fixed_at(2, 63), fixed_at(1 << 56, 1 << 56))]) fails :past_end(0)
  expect starts([fixed_at(4, 0), movable(1), fixed_at(4, 3)]) fails :overlap(2, 0)
}

test "a job that's too tight for largest-first is still placed" {
  expect starts([movable(17), movable(15), movable(10), movable(10)]).sorted()[..3] == [0, 10, 32]
  expect starts([movable(19), movable(19), movable(14)]) fails :no_arrangement
}

test "with too many sections to search, a refusal doesn't say that there's no room" {
  tight: List<Request> = [movable(19), movable(1, 64)]
  expect starts(tight + List.filled(5, movable(1)))[1] == 0
  expect starts(tight + List.filled(packing.max_items, movable(1))) fails :too_many_to_search
  expect starts(List.filled(52, movable(1))).size == 52
  expect starts(List.filled(53, movable(1))) fails :no_arrangement
}

// Tries every address for every section. `taken` has a bit for each address.
fn can_fit(requests: [Request], capacity: Int, taken: Int) -> Bool {
  request = requests.first() else return true
  for start in 0..=capacity - request.size {
    wanted = ((1 << request.size) - 1) << start
    is_allowed = match request.position {
      :fixed(address) => start == address
      :movable(alignment) => start % alignment == 0
    }

    if is_allowed and taken & wanted == 0 and can_fit(requests[1..], capacity, taken | wanted) {
      return true
    }
  }

  false
}

test "a job is refused only if no arrangement exists" (_run: u32) {
  var requests = List<Request>()
  for _ in 0..Sim.below(3) { requests.push(fixed_at(1, Sim.below(16))) }
  for _ in 0..2 + Sim.below(4) { requests.push(movable(1 + Sim.below(5), 1 + Sim.below(4))) }

  is_placed = (plan(requests, 16, []).size == requests.size) catch _ { false }
  expect is_placed == can_fit(requests, 16, 0)
}
