part of packing

spec fn Item.has_homes(self, homes: [Span], gaps: [Span]) -> Bool {
  are_in_order(homes) and every start: Int { @fits_at(start, homes) == @fits_at(start, gaps) }
}

spec fn has(set: Int, i: Int) -> Bool { 0 <= i < max_items and (set >> i) & 1 == 1 }

// Each end in the table comes from adding its last item to a smaller set.
spec fn are_reachable(ends: [Int], last_items: [u8], items: [Item], gaps: [Span]) -> Bool {
  items.size <= max_items
    and ends.size == 1 << items.size
    and last_items.size == ends.size
    and ends[0] == 0
    and (every end in ends { 0 <= end <= nowhere })
    and every set in 1..ends.size {
      ends[set] == nowhere or is_reachable(ends, set, last_items[set], items, gaps)
    }
}

spec fn is_reachable(ends: [Int], set: Int, last: Int, items: [Item], gaps: [Span]) -> Bool {
  0 <= set < ends.size
    and last < items.size
    and has(set, last)
    and items[last].fits_at(ends[set] - items[last].size, gaps)
    and ends.get(set ^ (1 << last)) is some(end)
    and end <= ends[set] - items[last].size
}

// No item can be added to one of the first `count` sets to give a lower end than the table's.
spec fn are_lowest(ends: [Int], count: Int, items: [Item], gaps: [Span]) -> Bool {
  every set in 0..count {
    every i, item in items { has_tried(ends, set, i, item, gaps) }
  }
}

spec fn has_tried(ends: [Int], set: Int, i: Int, item: Item, gaps: [Span]) -> Bool {
  0 <= set < ends.size
    and 0 <= i < max_items
    and (has(set, i) or every start: Int {
      if ends[set] <= start and item.fits_at(start, gaps) {
        ends.get(set | (1 << i)) is some(end) and end <= start + item.size
      }
    })
}

proof fn adding_a_bit(set: Int, i: Int, count: Int) {
  require 0 <= i < count <= max_items, 0 <= set < 1 << count

  spec larger = set | (1 << i)
  claim set <= larger < 1 << count and (larger == set) == has(set, i) and has(larger, i) by bits
  claim has(set, i) or larger ^ (1 << i) == set by bits
}

proof fn removing_a_bit(set: Int, i: Int, count: Int) {
  require 0 <= i < count <= max_items, 0 <= set < 1 << count, has(set, i)

  spec smaller = set ^ (1 << i)
  claim 0 <= smaller < set and smaller | (1 << i) == set by bits
  claim every j in 0..max_items { has(smaller, j) == (j != i and has(set, j)) } by bits
}

// Returns the item in a set that starts highest, among the first `count`.
spec fn highest(set: Int, starts: [Int], count: Int) -> Int? {
  require 0 <= count <= starts.size
  decreases count
  claim if result is some(top) {
    0 <= top < count and has(set, top) and every i in 0..count {
      if has(set, i) { starts[i] <= starts[top] }
    }
  } else {
    every i in 0..count { not has(set, i) }
  }

  if count == 0 { return none }
  top = highest(set, starts, count - 1)
  if has(set, count - 1) and (top is none or starts[top else 0] < starts[count - 1]) {
    count - 1
  } else {
    top
  }
}

proof fn only_zero_is_empty(set: Int, count: Int) {
  require 0 <= count <= max_items, 0 <= set < 1 << count
  claim set == 0 or any i in 0..max_items { i < count and has(set, i) } by bits
}

// A set ends no higher in the table than it does in any packing.
proof fn end_is_lowest(
  ends: [Int],
  starts: [Int],
  items: [Item],
  gaps: [Span],
  set: Int,
  limit: Int,
) {
  require items.size <= max_items, ends.size == 1 << items.size, ends[0] == 0
  require are_lowest(ends, ends.size, items, gaps), is_packing(starts, items, gaps)
  require 0 <= set < ends.size, limit >= 0
  require every i, item in items {
    if has(set, i) { starts[i] + item.size <= limit }
  }

  decreases set
  claim ends[set] <= limit

  only_zero_is_empty(set, items.size)
  if highest(set, starts, items.size) is some(top) {
    removing_a_bit(set, top, items.size)
    smaller = set ^ (1 << top)
    end_is_lowest(ends, starts, items, gaps, smaller, starts[top])
  }
}

proof fn packing_is_found(ends: [Int], starts: [Int], items: [Item], gaps: [Span]) {
  require items.size <= max_items, ends.size == 1 << items.size, ends[0] == 0
  require are_lowest(ends, ends.size, items, gaps), is_packing(starts, items, gaps)
  claim ends[ends.size - 1] != nowhere

  end_is_lowest(ends, starts, items, gaps, ends.size - 1, 1 << 56)
}

// How many of the addresses below `limit` the first `count` items take.
spec fn taken_below(starts: [Int], items: [Item], count: Int, limit: Int) -> Int {
  require 0 <= count <= items.size, starts.size == items.size
  decreases count

  if count == 0 { return 0 }
  taken_below(starts, items, count - 1, limit)
    + min(max(limit - starts[count - 1], 0), items[count - 1].size)
}

spec fn room_below(gaps: [Span], limit: Int) -> Int {
  gap = gaps.last() else return 0
  room_below(gaps[..gaps.size - 1], limit) + min(max(limit - gap.start, 0), gap.end - gap.start)
}

// The items take each address once at most, and only in a gap. So their sizes add up to no more.
proof fn packing_needs_room(starts: [Int], items: [Item], gaps: [Span]) {
  require is_packing(starts, items, gaps)
  claim items.sum(item => i128(item.size)) <= gaps.sum(gap => gap.size())

  taken_is_within_room(starts, items, gaps, 1 << 56)
}

proof fn taken_is_within_room(starts: [Int], items: [Item], gaps: [Span], limit: Int) {
  require is_packing(starts, items, gaps), limit >= 0
  decreases limit
  claim taken_below(starts, items, items.size, limit) <= room_below(gaps, limit)

  if limit > 0 {
    taken_is_within_room(starts, items, gaps, limit - 1)
    address_is_taken_once(starts, items, gaps, items.size, limit - 1)
    address_is_room(gaps, limit - 1)
  }
}

proof fn address_is_taken_once(starts: [Int], items: [Item], gaps: [Span], count: Int, at: Int) {
  require is_packing(starts, items, gaps), 0 <= count <= items.size
  decreases count

  spec is_taken = any i in 0..count { starts[i] <= at < starts[i] + items[i].size }
  claim taken_below(starts, items, count, at + 1)
    == taken_below(starts, items, count, at) + if is_taken { 1 } else { 0 }

  if count > 0 { address_is_taken_once(starts, items, gaps, count - 1, at) }
}

proof fn address_is_room(gaps: [Span], at: Int) {
  spec is_room = any gap in gaps { gap.start <= at < gap.end }
  claim room_below(gaps, at + 1) >= room_below(gaps, at) + if is_room { 1 } else { 0 }
}
