// Chooses an address for every section.
import ./bad_blocks { BadBlock }
import ./lane { exact_address }
import ./span { Count, Span, without }

pub type Position = fixed(address: Size) | movable(alignment: Count)
pub data Request { size: Count, position: Position }

// A section is named by its place among the requests.
pub type Refusal =
  | past_end(section: Size)
  | on_bad_block(section: Size, block: BadBlock)
  | overlap(section: Size, other: Size)
  | no_room(section: Size)

// Stands for a section that has no address yet. It overlaps nothing.
const unplaced = Span { start: 0, end: 0 }

// Returns each request's addresses.
pub fn plan(requests: [Request], capacity: Size, bad: [BadBlock]) -> List<Span> fails Refusal {
  claim if succeeds {
    result.size == requests.size and is_safe(result, capacity, bad)
  }

  claim if succeeds {
    every i, request in requests { satisfies(result[i], request) }
  }

  var spans = place_fixed(requests, capacity, bad)
  var gaps = find_gaps(spans, capacity, bad)

  // Large sections are the hardest to fit, so they choose first.
  order = List.filled_by(requests.size, i => i).sorted_by(i => -requests[i].size)
  for done, section in order {
    invariant spans.size == requests.size and is_safe(spans, capacity, bad)
    invariant every gap in gaps { is_free(gap, spans, capacity, bad) }
    invariant every i, request in requests {
      if request.position is :fixed(_) or order[..done].has(i) { satisfies(spans[i], request) }
    }

    :movable(alignment) = requests[section].position else continue
    span = first_fit(gaps, requests[section].size, alignment) else fail :no_room(section)
    spans[section] = span
    gaps = without(gaps, span)
  }

  spans
}

// The section is whole, and it's at its fixed address or else on its alignment.
spec fn satisfies(span: Span, request: Request) -> Bool {
  span.end - span.start == request.size and match request.position {
    :fixed(address) => span.start == address
    :movable(alignment) => span.start % alignment == 0
  }
}

// The addresses exist, and none of them belongs to a byte of a bad block.
spec fn is_usable(start: Int, end: Int, capacity: Int, bad: [BadBlock]) -> Bool {
  end <= capacity and every block in bad {
    every index in block.indexes.start..block.indexes.end {
      not (start <= exact_address(block.lane, index) < end)
    }
  }
}

spec fn is_safe(spans: [Span], capacity: Int, bad: [BadBlock]) -> Bool {
  every i, span in spans {
    is_usable(span.start, span.end, capacity, bad)
      and every j, other in spans { i == j or not span.overlaps(other) }
  }
}

spec fn is_free(gap: Span, taken: [Span], capacity: Int, bad: [BadBlock]) -> Bool {
  is_usable(gap.start, gap.end, capacity, bad) and every span in taken { not gap.overlaps(span) }
}

// Every fixed address is usable, and no two fixed sections want the same byte.
spec fn can_be_fixed(requests: [Request], capacity: Int, bad: [BadBlock]) -> Bool {
  every i, request in requests {
    if request.position is :fixed(start) {
      is_usable(start, start + request.size, capacity, bad) and every j in 0..i {
        if requests[j].position is :fixed(other) {
          other + requests[j].size <= start or start + request.size <= other
        }
      }
    }
  }
}

fn place_fixed(requests: [Request], capacity: Size, bad: [BadBlock]) -> List<Span> fails Refusal {
  claim succeeds == can_be_fixed(requests, capacity, bad)
  claim if succeeds {
    result.size == requests.size and is_safe(result, capacity, bad)
  }

  claim if succeeds {
    every i, request in requests {
      if request.position is :fixed(_) { satisfies(result[i], request) }
    }
  }

  var spans = List<Span>()
  for section, request in requests {
    invariant spans.size == section and is_safe(spans, capacity, bad)
    invariant every i, span in spans {
      if requests[i].position is :fixed(_) {
        satisfies(span, requests[i])
      } else {
        span == unplaced
      }
    }

    :fixed(start) = request.position else {
      spans.push(unplaced)
      continue
    }

    if start + request.size > capacity { fail :past_end(section) }
    span = Span { start, end: start + request.size }
    for block in bad {
      if block.lane.meets(block.indexes, span) { fail :on_bad_block(section, block) }
    }

    if spans.find_where(other => other.overlaps(span)) is some(other) {
      fail :overlap(section, other)
    }

    spans.push(span)
  }

  spans
}

// Returns the room for movable sections, in order. It leaves out the other chips' bytes that lie
// among a bad block's, since there can be millions of such crumbs.
fn find_gaps(taken: [Span], capacity: Size, bad: [BadBlock]) -> List<Span> {
  claim every gap in result { is_free(gap, taken, capacity, bad) }

  var gaps: List<Span> = [Span { start: 0, end: capacity }]
  for done, block in bad {
    invariant every gap in gaps { is_usable(gap.start, gap.end, capacity, bad[..done]) }

    gaps = without(gaps, block.lane.extent(block.indexes))
  }

  for done, span in taken {
    invariant every gap in gaps { is_free(gap, taken[..done], capacity, bad) }

    gaps = without(gaps, span)
  }

  gaps
}

fn first_fit(gaps: [Span], size: Count, alignment: Count) -> Span? {
  claim if result is some(span) {
    span.size() == size and span.start % alignment == 0 and any gap in gaps { gap.covers(span) }
  }

  for gap in gaps {
    start = gap.start.round_up(alignment)
    if start + size <= gap.end { return Span { start, end: start + size } }
  }

  none
}
