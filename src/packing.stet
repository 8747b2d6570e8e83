// Searches all the ways to fit some items into gaps, for jobs that are too tight for a first guess.
import ./span { Count, Span }

// The search's time and memory double with each item.
pub const max_items = 22

pub data Item { size: Count, alignment: Count }

pub type Outcome =
  | packed(starts: List<Int>)
  | fits_nowhere(item: Size)
  | impossible
  | too_many_items

// The end of a set of items that can't be packed.
const nowhere = Int.max_value()

// The gaps have to be in order.
pub fn search(items: [Item], gaps: [Span]) -> Outcome {
  homes = items.map(item => gaps.filter(gap => item.fit_in(gap) is not none))
  if homes.find_where(each => each.is_empty()) is some(item) { return :fits_nowhere(item) }
  if items.sum(item => i128(item.size)) > gaps.sum(gap => gap.size()) { return :impossible }
  if items.size > max_items { return :too_many_items }

  // Read from the lowest address, a packing adds one item at a time, and all that matters about
  // those so far is where they end. So for each set of items, as a bit mask, this finds its lowest
  // possible end, and which item comes last to achieve it.
  sets = 1 << items.size
  var ends = List.filled(sets, nowhere), last_items = List.filled(sets, u8(0))
  ends[0] = 0
  for set in 0..sets {
    if ends[set] == nowhere { continue }
    for i, item in items {
      larger = set | (1 << i)
      if larger == set or ends[set] + item.size >= ends[larger] { continue }
      span = item.fit_from(ends[set], homes[i]) else continue
      if span.end < ends[larger] { (ends[larger], last_items[larger]) = (span.end, u8(i)) }
    }
  }

  var left = sets - 1, starts = List.filled(items.size, 0)
  if ends[left] == nowhere { return :impossible }
  while left != 0 {
    i = Int(last_items[left])
    starts[i] = ends[left] - items[i].size
    left ^= 1 << i
  }

  :packed(starts)
}

// Returns the item's lowest place in a gap.
pub fn Item.fit_in(self, gap: Span) -> Span? {
  claim if result is some(span) {
    span.size() == @size and span.start % @alignment == 0 and gap.covers(span)
  }

  start = gap.start.round_up(@alignment)
  if start + @size <= gap.end { Span { start, end: start + @size } } else { none }
}

// Returns the item's lowest place from an address on. It fits in each of its homes, so this looks
// at two of them at most.
fn Item.fit_from(self, address: Size, homes: [Span]) -> Span? {
  for gap in homes[homes.partition_point(home => home.end <= address)..] {
    rest = Span { start: max(gap.start, address), end: gap.end }
    if @fit_in(rest) is some(span) { return span }
  }

  none
}
