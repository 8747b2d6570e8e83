import sim
import ./bank { Bank }
import ./lane { Lane }

fn fixed_at(size: Count, address: Size) -> Request { Request { size, position: :fixed(address) } }

fn movable(size: Count, alignment: Count = 1) -> Request {
  Request { size, position: :movable(alignment) }
}

// Two chips take four bytes each in turn, and the second one's block 1 has 20 to 23 and 28 to 31.
const bad_block = BadBlock {
  chip: 1,
  number: 1,
  bank: Bank { start: 0, width: 2, run: 4 },
  lane: Lane { first: 4, run: 4, period: 8 },
  indexes: Span { start: 8, end: 16 },
}

fn starts(requests: [Request]) -> List<Int> {
  plan(requests, 64, [bad_block]).map(span => Int(span.start))
}

test "the largest movable section takes the lowest address that suits it" {
  expect starts([]).is_empty()
  expect starts([movable(3), movable(10), fixed_at(4, 0)]) == [14, 4, 0]
  expect starts([movable(5), movable(5)]) == [0, 5]
  expect starts([movable(21), movable(20)]) == [32, 0]
  expect starts([fixed_at(1, 0), movable(4, 16), movable(4, 16)]) == [0, 16, 32]
  expect starts([movable(33)]) fails :no_room(0)
}

test "a fixed section is refused only if one of its own bytes is bad" {
  expect starts([fixed_at(20, 0), fixed_at(4, 24), fixed_at(32, 32)]) == [0, 24, 32]
  expect starts([each(fixed_at(21, 0), fixed_at(5, 24), fixed_at(2, 31))]) fails :on_bad_block(0, _)
}

test "a fixed section is refused if it's off the board or on another" {
  expect starts([each(fixed_at(2, 63), fixed_at(1 << 56, 1 << 56))]) fails :past_end(0)
  expect starts([fixed_at(4, 0), movable(1), fixed_at(4, 3)]) fails :overlap(2, 0)
}

test "a job that's too tight for largest-first is still placed" {
  expect starts([movable(17), movable(15), movable(10), movable(10)]).sorted()[..3] == [0, 10, 32]
  expect starts([movable(19), movable(19), movable(14)]) fails :no_arrangement
}

test "with too many sections to search, a refusal doesn't say that there's no room" {
  tight: List<Request> = [movable(19), movable(1, 64)]
  expect starts(tight + List.filled(5, movable(1)))[1] == 0
  expect starts(tight + List.filled(packing.max_items, movable(1))) fails :too_many_to_search
  expect starts(List.filled(52, movable(1))).size == 52
  expect starts(List.filled(53, movable(1))) fails :no_arrangement
}

test "the search is made for exactly 22 movable sections, and not for 23" {
  // Each of these needs one of the board's two multiples of 32. A fixed section doesn't count.
  sections = List.filled(22, movable(1, 32)) + [fixed_at(1, 5)]
  expect starts(sections) fails :no_arrangement
  expect starts(sections + [movable(1)]) fails :too_many_to_search
}

// Tries every address for every section. `taken` has a bit for each address.
fn can_fit(requests: [Request], capacity: Int, taken: Int) -> Bool {
  request = requests.first() else return true
  for start in 0..=capacity - request.size {
    wanted = ((1 << request.size) - 1) << start
    is_allowed = match request.position {
      :fixed(address) => start == address
      :movable(alignment) => start % alignment == 0
      :partition(_) => panic("these tests draw no partitions")
    }

    if is_allowed and taken & wanted == 0 and can_fit(requests[1..], capacity, taken | wanted) {
      return true
    }
  }

  false
}

test "a job is refused only if no arrangement exists" (_run: u32) {
  var requests = List<Request>()
  for _ in 0..Sim.below(3) { requests.push(fixed_at(1, Sim.below(16))) }
  for _ in 0..2 + Sim.below(4) { requests.push(movable(1 + Sim.below(5), 1 + Sim.below(4))) }

  is_placed = (plan(requests, 16, []).size == requests.size) catch _ { false }
  expect is_placed == can_fit(requests, 16, 0)
}

// A bank of up to three chips, as the bad blocks in it and a picture of its addresses.
data FlawedBank {
  bad: List<BadBlock> = [],
  is_bad: List<Bool>,
  is_near_bad: List<Bool>,  // From a bad block's first address to its last.
}

fn any_flawed_bank(capacity: Size) -> FlawedBank {
  var bank = FlawedBank {
    is_bad: List.filled(capacity, false),
    is_near_bad: List.filled(capacity, false),
  }

  (width, run, block_size) = (1 + Sim.below(3), 1 + Sim.below(2), 1 + Sim.below(3))
  for _ in 0..1 + Sim.below(3) {
    chip = Sim.below(width)
    number = Sim.below(capacity / width / block_size)
    indexes = Span { start: number * block_size, end: (number + 1) * block_size }
    lane = Lane { first: chip * run, run, period: width * run }
    bank.bad.push(BadBlock { chip, number, bank: Bank { start: 0, width, run }, lane, indexes })

    own = List.filled_by(capacity, at => at).filter(at => at / run % width == chip)
    for at in own[indexes.start..indexes.end] { bank.is_bad[at] = true }
    bank.is_near_bad[own[indexes.start]..=own[indexes.end - 1]].fill(true)
  }

  bank
}

test "among bad blocks too, a job is refused only if no arrangement exists" (_run: u32) {
  capacity = 36
  bank = any_flawed_bank(capacity)
  var requests = List<Request>(), taken = 0
  for at, is_near_bad in bank.is_near_bad {
    if not bank.is_bad[at] and Sim.below(20) == 19 {
      requests.push(fixed_at(1, at))
    } else if not is_near_bad {
      continue
    }

    taken |= 1 << at
  }

  // These take most of the room, so that the answer is seldom plain.
  var movables = List<Request>(), room = capacity - taken.count_ones()
  while room > 3 and movables.size < 6 {
    size = min(3 + Sim.below(6), room)
    movables.push(movable(size, sim.one_of([1, 1, 1, 2, 3, 4])))
    room -= size
  }

  requests.append(movables)
  is_placed = (plan(requests, capacity, bank.bad).size == requests.size) catch _ { false }
  expect is_placed == can_fit(movables, capacity, taken)
}

test "sections that were cut to fill all of the room are placed" (_run: u32) {
  capacity = 120
  bank = any_flawed_bank(capacity)
  var requests = List<Request>(), start = 0
  for run in bank.is_near_bad.chunks_by(is_near_bad => is_near_bad) {
    end = start + run.size
    while start < end and not run[0] {
      size = min(10 + Sim.below(15), end - start)
      alignment = sim.one_of([1, 2, 3, 4, 8].filter(each => start % each == 0))
      requests.insert(Sim.below(requests.size + 1), movable(size, alignment))
      start += size
    }

    start = end
  }

  var is_used = copy bank.is_near_bad
  for span in plan(requests, capacity, bank.bad) { is_used[span.start..span.end].fill(true) }
  expect not is_used.has(false)
}
