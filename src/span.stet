pub type Count = Size where it > 0

pub proof fn multiples_stay_whole(size: Int, unit: Int, times: Int) {
  require size >= 0, unit > 0, times >= 0, size % unit == 0
  claim times * size % unit == 0
}

pub proof fn multiples_add_up(a: Int, b: Int, unit: Int) {
  require a >= 0, b >= 0, unit > 0, a % unit == 0, b % unit == 0
  claim (a + b) % unit == 0
}

// The numbers from `start` up to, but not including, `end`.
pub data Span { start: Size, end: Size } where start <= end

pub fn Span.size(self) -> Size { @end - @start }

pub fn Span.has(self, number: Int) -> Bool { @start <= number < @end }

pub fn Span.covers(self, other: Span) -> Bool { @start <= other.start and other.end <= @end }

pub fn Span.overlaps(self, other: Span) -> Bool {
  claim result == any number in @start..@end { other.start <= number < other.end }

  max(@start, other.start) < min(@end, other.end)
}

pub fn Span.overlap(self, other: Span) -> Span? {
  if not @overlaps(other) { return none }
  Span { start: max(@start, other.start), end: min(@end, other.end) }
}

// Returns what's left of the spans when `hole` is cut out of them, in the same order.
pub fn without(spans: [Span], hole: Span) -> List<Span> {
  claim every part in result {
    not part.overlaps(hole) and any span in spans { span.covers(part) }
  }

  claim if are_in_order(spans) { are_in_order(result) }
  claim every piece: Span {
    if piece.size() > 0 and is_within(piece, spans) and not piece.overlaps(hole) {
      is_within(piece, result)
    }
  }

  var left = List<Span>()
  for done, span in spans {
    invariant every part in left {
      not part.overlaps(hole) and any earlier in spans[..done] { earlier.covers(part) }
    }

    if not span.overlaps(hole) {
      left.push(span)
      continue
    }

    if span.start < hole.start { left.push(Span { start: span.start, end: hole.start }) }
    if hole.end < span.end { left.push(Span { start: hole.end, end: span.end }) }
  }

  left
}

pub spec fn are_in_order(spans: [Span]) -> Bool {
  every j in 0..spans.size {
    every i in 0..j { spans[i].end <= spans[j].start }
  }
}

pub spec fn is_within(span: Span, gaps: [Span]) -> Bool {
  any gap in gaps { gap.covers(span) }
}

pub spec fn is_in(spans: [Span], at: Int) -> Bool {
  any span in spans { span.start <= at < span.end }
}

pub spec fn size_of(spans: [Span]) -> Int { spans.sum(span => span.size()) }
