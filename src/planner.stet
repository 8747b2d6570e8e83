// Chooses an address for every section. Fixed sections and partitions are *immovable*, and the
// movable sections are placed around them.
import ./bad_blocks { BadBlock }
import ./lane { exact_address }
import ./packing { Item }
import ./partition { Partition, count_good, good_between }
import ./span { Count, Span, are_in_order, is_within, without }

part proofs/planner

pub type Position = fixed(address: Size) | movable(alignment: Count) | partition(Partition)
pub data Request { size: Count, position: Position }

// A section is named by its place among the requests.
pub type Refusal =
  | past_end(section: Size)
  | on_bad_block(section: Size, block: BadBlock)
  | overlap(section: Size, other: Size)
  | too_few_good(section: Size, good: Size, needed: Int)
  | no_room(section: Size)
  | no_arrangement
  | too_many_to_search

// Stands for a section that has no address yet. It overlaps nothing.
const unplaced = Span { start: 0, end: 0 }

// Returns each request's addresses. A partition's section gets the whole partition.
pub fn plan(requests: [Request], capacity: Size, bad: [BadBlock]) -> List<Span> fails Refusal {
  claim if succeeds {
    result.size == requests.size
      and is_safe(result, requests, capacity, bad)
      and partitions_fit(requests, capacity, bad)
  }

  claim if succeeds {
    every i, request in requests { satisfies(result[i], request) }
  }

  // A fixed address or a partition is blamed only when it really can't be used.
  claim if fails :past_end(_) | :on_bad_block(_, _) | :overlap(_, _) | :too_few_good(_, _, _) {
    not (fixed_sections_fit(requests, capacity, bad) and partitions_fit(requests, capacity, bad))
  }

  // A lack of room is blamed only when no plan is possible.
  claim if fails :no_room(_) | :no_arrangement {
    every spans: List<Span> { not is_possible(spans, requests, capacity, bad) }
  }

  claim if fails :too_many_to_search {
    requests.count(request => request.position is :movable(_)) > packing.max_items
  }

  check_partitions(requests, capacity, bad)
  immovable = place_immovable(requests, capacity, bad)
  gaps = find_gaps(immovable, capacity, bad)
  prove every spans: List<Span> {
    if is_possible(spans, requests, capacity, bad) {
      is_arrangement(starts_of(spans), requests, gaps)
    }
  }

  // Large sections are the hardest to fit, so they choose first, unless that leaves one out.
  largest_first = requests.map(request => -request.size)
  if place_movable(requests, largest_first, immovable, gaps) is some(spans) { return spans }

  // In a packing's own order, each section lands no higher than it does in that packing. So the
  // next one's place there is still free.
  placed = place_movable(requests, search(requests, gaps), immovable, gaps)
  prove placed is not none  // So the panic can't happen.
  placed else panic("a packing's order fits")
}

fn check_partitions(requests: [Request], capacity: Size, bad: [BadBlock]) fails Refusal {
  claim succeeds == partitions_fit(requests, capacity, bad)
  claim succeeds or fails :past_end(_) | :overlap(_, _) | :too_few_good(_, _, _)

  for section, request in requests {
    invariant every i in 0..section { partition_fits(requests, i, capacity, bad) }

    :partition(partition) = request.position else continue
    if not partition.is_within(capacity) { fail :past_end(section) }

    span = partition.span()
    for other, rival in requests {
      if other != section and rival.insists_on_part_of(span) { fail :overlap(section, other) }
    }

    (good, needed) = (count_good(span, bad), request.size + partition.spare)
    if good < needed { fail :too_few_good(section, good, needed) }
  }
}

fn Request.insists_on_part_of(self, span: Span) -> Bool {
  (start, size) = match @position {
    :fixed(address) => (address, @size)
    :partition(partition) => (partition.start, partition.size)
    :movable(_) => return false
  }

  start < span.end and span.start < start + size
}

// Returns a span for each request, in which the movable ones are still unplaced.
fn place_immovable(requests: [Request], capacity: Size, bad: [BadBlock]) -> List<Span>
    fails Refusal {
  proved require partitions_fit(requests, capacity, bad)
  claim succeeds == fixed_sections_fit(requests, capacity, bad)
  claim succeeds or fails :past_end(_) | :on_bad_block(_, _) | :overlap(_, _)
  claim if succeeds {
    has_immovables_in_place(result, requests)
      and is_safe(result, requests, capacity, bad)
      and every i, request in requests {
        request.position is not :movable(_) or result[i] == unplaced
      }
  }

  var spans = List<Span>()
  for section, request in requests {
    invariant spans.size == section and is_safe(spans, requests, capacity, bad)
    invariant every i, span in spans {
      if requests[i].position is not :movable(_) {
        satisfies(span, requests[i])
      } else {
        span == unplaced
      }
    }

    :fixed(start) = request.position else {
      spans.push(if request.position is :partition(each) { each.span() } else { unplaced })
      continue
    }

    if start + request.size > capacity { fail :past_end(section) }
    span = Span { start, end: start + request.size }
    for block in bad {
      if block.lane.meets(block.indexes, span) { fail :on_bad_block(section, block) }
    }

    if spans.find_where(other => other.overlaps(span)) is some(other) {
      fail :overlap(section, other)
    }

    spans.push(span)
  }

  spans
}

// Returns the room for movable sections, in order. It leaves out the other chips' bytes that lie
// among a bad block's, since there can be millions of such crumbs.
fn find_gaps(taken: [Span], capacity: Size, bad: [BadBlock]) -> List<Span> {
  claim are_in_order(result) and every gap in result { is_free(gap, taken, capacity, bad) }
  claim has_all_room(result, taken, capacity, bad)

  var gaps: List<Span> = [Span { start: 0, end: capacity }]
  for block in bad { gaps = without(gaps, block.lane.extent(block.indexes)) }

  for span in taken { gaps = without(gaps, span) }

  gaps
}

// Returns each movable section's address in some arrangement that has room for them all.
fn search(requests: [Request], gaps: [Span]) -> List<Int> fails Refusal {
  proved require are_in_order(gaps)
  claim if succeeds {
    is_arrangement(result, requests, gaps)
  } else if fails :too_many_to_search {
    requests.count(request => request.position is :movable(_)) > packing.max_items
  } else {
    (fails :no_room(_) | :no_arrangement)
      and every addresses: List<Int> { not is_arrangement(addresses, requests, gaps) }
  }

  var sections = List<Size>(), items = List<Item>()
  for section, request in requests {
    invariant are_movables(sections, items, requests[..section])
    invariant items.size == requests[..section].count(each => each.position is :movable(_))

    :movable(alignment) = request.position else continue
    sections.push(section)
    items.push(Item { size: request.size, alignment })
  }

  prove every addresses: List<Int> {
    if is_arrangement(addresses, requests, gaps) {
      packing.is_packing(addresses_of(sections, addresses), items, gaps)
    }
  }

  var addresses = List.filled(requests.size, 0)
  match packing.search(items, gaps) {
    :packed(starts) => for item, start in starts {
      invariant addresses.size == requests.size
        and every done in 0..item { addresses[sections[done]] == starts[done] }

      addresses[sections[item]] = start
    }
    :fits_nowhere(item) => fail :no_room(sections[item])
    :impossible => fail :no_arrangement
    :too_many_items => fail :too_many_to_search
  }

  addresses
}

// Gives each movable section the lowest place that's left, in order of rank.
fn place_movable(
  requests: [Request],
  ranks: [Int],
  immovable: [Span],
  room: [Span],
) -> List<Span>? {
  proved require has_immovables_in_place(immovable, requests) and are_apart(immovable)
  proved require are_in_order(room) and every gap in room { is_clear_of(gap, immovable) }
  claim if is_arrangement(ranks, requests, room) { result is not none }
  claim if result is some(spans) {
    spans.size == requests.size and are_apart(spans) and every i, span in spans {
      satisfies(span, requests[i]) and (span == immovable[i] or is_within(span, room))
    }
  }

  var spans = copy immovable, gaps = copy room
  order = List.filled_by(requests.size, i => i).sorted_by(i => ranks[i])
  for done, section in order {
    invariant every gap in gaps { is_clear_of(gap, spans) and is_within(gap, room) }
    invariant every i, span in spans { span == immovable[i] or is_within(span, room) }
    invariant every i, request in requests {
      if request.position is not :movable(_) or order[..done].has(i) {
        satisfies(spans[i], request)
      }
    }

    invariant if is_arrangement(ranks, requests, room) {
      every later in done..order.size {
        is_room_for(requests[order[later]], ranks[order[later]], gaps)
      }
    }

    :movable(alignment) = requests[section].position else continue
    span = try first_fit(gaps, Item { size: requests[section].size, alignment })
    spans[section] = span
    spec before = gaps
    gaps = without(gaps, span)

    // This section ends no higher than it does in the arrangement, so the later ones still fit.
    prove every later in done + 1..order.size {
      if is_arrangement(ranks, requests, room) {
        is_room_for(requests[order[later]], ranks[order[later]], gaps)
      }
    } by {
      next = order[later]
      if requests[next].position is :movable(_) {
        piece = Span { start: ranks[next], end: ranks[next] + requests[next].size }
        prove span.end <= piece.start and is_within(piece, before)
      }
    }
  }

  spans
}

fn first_fit(gaps: [Span], item: Item) -> Span? {
  proved require are_in_order(gaps)
  claim every start: Int {
    if item.fits_at(start, gaps) { result is some(span) and span.start <= start }
  }

  claim if result is some(span) {
    span.size() == item.size and span.start % item.alignment == 0 and is_within(span, gaps)
  }

  for gap in gaps {
    if item.fit_in(gap) is some(span) { return span }
  }

  none
}

// The span is the section's partition, or the whole section at its address or on its alignment.
spec fn satisfies(span: Span, request: Request) -> Bool {
  match request.position {
    :fixed(address) => span.size() == request.size and span.start == address
    :movable(alignment) => span.size() == request.size and span.start % alignment == 0
    :partition(partition) => span.size() == partition.size and span.start == partition.start
  }
}

// The addresses exist, and none of them belongs to a byte of a bad block.
pub spec fn is_usable(start: Int, end: Int, capacity: Int, bad: [BadBlock]) -> Bool {
  end <= capacity and every block in bad {
    every index in block.indexes.start..block.indexes.end {
      not (start <= exact_address(block.lane, index) < end)
    }
  }
}

// The spans are apart and on the board, and only a partition's has any bad bytes.
spec fn is_safe(spans: [Span], requests: [Request], capacity: Int, bad: [BadBlock]) -> Bool {
  spans.size <= requests.size and are_apart(spans) and every i, span in spans {
    span.end <= capacity
      and (requests[i].position is :partition(_) or is_usable(span.start, span.end, capacity, bad))
  }
}

// A safe plan that also keeps each movable section from among a bad block's bytes.
spec fn is_possible(spans: [Span], requests: [Request], capacity: Int, bad: [BadBlock]) -> Bool {
  spans.size == requests.size
    and is_safe(spans, requests, capacity, bad)
    and every i, request in requests {
      satisfies(spans[i], request)
        and (request.position is not :movable(_) or is_outside(spans[i], bad))
    }
}

// The span ends by each bad block's first address, or begins after its last.
spec fn is_outside(span: Span, bad: [BadBlock]) -> Bool {
  every block in bad {
    span.end <= exact_address(block.lane, block.indexes.start)
      or exact_address(block.lane, block.indexes.end - 1) < span.start
  }
}

spec fn is_free(gap: Span, taken: [Span], capacity: Int, bad: [BadBlock]) -> Bool {
  is_usable(gap.start, gap.end, capacity, bad) and is_clear_of(gap, taken)
}

pub spec fn are_apart(spans: [Span]) -> Bool {
  every i, span in spans {
    every j, other in spans { i == j or not span.overlaps(other) }
  }
}

spec fn is_clear_of(gap: Span, taken: [Span]) -> Bool {
  every span in taken { not gap.overlaps(span) }
}

spec fn has_immovables_in_place(spans: [Span], requests: [Request]) -> Bool {
  spans.size == requests.size and every i, request in requests {
    if request.position is not :movable(_) { satisfies(spans[i], request) }
  }
}

// Every fixed address is usable, and no two fixed sections want the same byte. This leaves the
// partitions to `partitions_fit`.
spec fn fixed_sections_fit(requests: [Request], capacity: Int, bad: [BadBlock]) -> Bool {
  every i, request in requests {
    if request.position is :fixed(start) {
      is_usable(start, start + request.size, capacity, bad) and every j in 0..i {
        if requests[j].position is :fixed(other) {
          other + requests[j].size <= start or start + request.size <= other
        }
      }
    }
  }
}

spec fn partitions_fit(requests: [Request], capacity: Int, bad: [BadBlock]) -> Bool {
  every i in 0..requests.size { partition_fits(requests, i, capacity, bad) }
}

// If it's a partition, it's on the board, has enough good addresses, and is clear of the other
// partitions and the fixed sections.
spec fn partition_fits(requests: [Request], i: Int, capacity: Int, bad: [BadBlock]) -> Bool {
  require 0 <= i < requests.size

  :partition(partition) = requests[i].position else return true
  (start, end) = (partition.start, partition.start + partition.size)
  end <= capacity
    and requests[i].size + partition.spare <= good_between(start, end, bad)
    and every j, other in requests {
      i == j or match other.position {
        :fixed(address) => address + other.size <= start or end <= address
        :partition(rival) => rival.start + rival.size <= start or end <= rival.start
        :movable(_) => true
      }
    }
}
