// Searches all the ways to fit some items into gaps, for jobs that are too tight for a first guess.
import ./span { Count, Span, are_in_order }

part proofs/packing

// The search's time and memory double with each item.
pub const max_items = 22

pub data Item { size: Count, alignment: Count }

pub type Outcome =
  | packed(starts: List<Int>)
  | fits_nowhere(item: Size)
  | impossible
  | too_many_items

// The end of a set of items that can't be packed.
const nowhere = Int.max_value()

// The item is on its alignment there, and inside a gap.
pub spec fn Item.fits_at(self, start: Int, gaps: [Span]) -> Bool {
  start % @alignment == 0 and any gap in gaps { gap.start <= start and start + @size <= gap.end }
}

// Each item fits at its start, and no two overlap.
pub spec fn is_packing(starts: [Int], items: [Item], gaps: [Span]) -> Bool {
  starts.size == items.size and every i, item in items {
    item.fits_at(starts[i], gaps) and every j, other in items {
      i == j or starts[i] + item.size <= starts[j] or starts[j] + other.size <= starts[i]
    }
  }
}

pub fn search(items: [Item], gaps: [Span]) -> Outcome {
  proved require are_in_order(gaps)
  claim match result {
    :packed(starts) => is_packing(starts, items, gaps)
    :fits_nowhere(i) => i < items.size and every start: Int { not items[i].fits_at(start, gaps) }
    :impossible => every starts: List<Int> { not is_packing(starts, items, gaps) }
    :too_many_items => items.size > max_items
  }

  homes = items.map(item => item.homes_in(gaps))
  if homes.find_where(each => each.is_empty()) is some(item) { return :fits_nowhere(item) }
  if items.sum(item => i128(item.size)) > gaps.sum(gap => gap.size()) {
    prove every starts: List<Int> { not is_packing(starts, items, gaps) } by {
      if is_packing(starts, items, gaps) { packing_needs_room(starts, items, gaps) }
    }

    return :impossible
  }

  if items.size > max_items { return :too_many_items }

  ends = find_ends(items, homes, proof_only(gaps))
  if ends.lowest[(1 << items.size) - 1] == nowhere {
    prove every starts: List<Int> { not is_packing(starts, items, gaps) } by {
      if is_packing(starts, items, gaps) { packing_is_found(ends.lowest, starts, items, gaps) }
    }

    return :impossible
  }

  :packed(ends.trace_back(items, proof_only(gaps)))
}

// Read from the lowest address, a packing adds one item at a time, and all that matters about
// those so far is where they end. So for each set of items, as a bit mask, this has its lowest
// possible end, and which item comes last to achieve it.
type Ends { lowest: List<Int>, last_items: List<u8> }

fn find_ends(items: [Item], homes: [List<Span>], gaps: ProofOnly<List<Span>>) -> Ends {
  require items.size <= max_items, homes.size == items.size
  proved require every i, item in items { item.has_homes(homes[i], gaps) }
  claim are_reachable(result.lowest, result.last_items, items, gaps)
  claim are_lowest(result.lowest, 1 << items.size, items, gaps)

  sets = 1 << items.size
  var ends = List.filled(sets, nowhere), last_items = List.filled(sets, u8(0))
  ends[0] = 0
  for set in 0..sets {
    // Only larger sets are written, so this one's end is final by now.
    invariant are_reachable(ends, last_items, items, gaps) and are_lowest(ends, set, items, gaps)

    if ends[set] == nowhere { continue }
    for i, item in items {
      invariant are_reachable(ends, last_items, items, gaps) and are_lowest(ends, set, items, gaps)
      invariant ends[set] != nowhere and every j in 0..i { has_tried(ends, set, j, items[j], gaps) }

      proof adding_a_bit(set, i, items.size)
      larger = set | (1 << i)
      if larger == set or ends[set] + item.size >= ends[larger] { continue }
      span = item.fit_from(ends[set], homes[i]) else continue
      if span.end < ends[larger] { (ends[larger], last_items[larger]) = (span.end, u8(i)) }
    }
  }

  Ends { lowest: ends, last_items }
}

// Returns where each item starts, in the packing of them all that ends lowest.
fn Ends.trace_back(self, items: [Item], gaps: ProofOnly<List<Span>>) -> List<Int> {
  require items.size <= max_items
  proved require are_reachable(@lowest, @last_items, items, gaps)
  proved require @lowest[(1 << items.size) - 1] != nowhere
  claim is_packing(result, items, gaps)

  var left = (1 << items.size) - 1, starts = List.filled(items.size, 0)
  while left != 0 {
    invariant 0 <= left < 1 << items.size and @lowest[left] != nowhere and starts.size == items.size
    invariant every j, item in items {
      has(left, j) or (@lowest[left] <= starts[j] and item.fits_at(starts[j], gaps))
    }

    invariant every j, item in items {
      every k, other in items {
        j == k
          or has(left, j)
          or has(left, k)
          or starts[j] + item.size <= starts[k]
          or starts[k] + other.size <= starts[j]
      }
    }

    i = Int(@last_items[left])
    starts[i] = @lowest[left] - items[i].size
    left ^= 1 << i
  }

  starts
}

// Returns the gaps that the item fits in.
fn Item.homes_in(self, gaps: [Span]) -> List<Span> {
  proved require are_in_order(gaps)
  claim @has_homes(result, gaps)

  gaps.filter(gap => @fit_in(gap) is not none)
}

// Returns the item's lowest place in a gap.
pub fn Item.fit_in(self, gap: Span) -> Span? {
  claim if result is some(span) {
    span.size() == @size and span.start % @alignment == 0 and gap.covers(span)
  }

  claim every other in gap.start..gap.end - @size + 1 {
    if other % @alignment == 0 { result is some(span) and span.start <= other }
  }

  start = gap.start.round_up(@alignment)
  if start + @size <= gap.end { Span { start, end: start + @size } } else { none }
}

// Returns the item's lowest place from an address on. It fits in each of its homes, so this looks
// at two of them at most.
fn Item.fit_from(self, address: Size, homes: [Span]) -> Span? {
  proved require are_in_order(homes)
  claim if result is some(span) {
    span.size() == @size and address <= span.start and @fits_at(span.start, homes)
  }

  claim every start: Int {
    if address <= start and @fits_at(start, homes) { result is some(span) and span.start <= start }
  }

  for i in homes.partition_point(home => home.end <= address)..homes.size {
    rest = Span { start: max(homes[i].start, address), end: homes[i].end }
    if @fit_in(rest) is some(span) { return span }
  }

  none
}
