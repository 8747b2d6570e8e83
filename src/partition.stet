// Which of a partition's addresses a boot loader reads, and which it steps over.
//
// A bank's chips are erased together. So an address is *skipped* if its block's number is bad on
// any chip of its bank, and otherwise it's *good*.
import ./bad_blocks { BadBlock }
import ./span { Count, Span }

// The `size` addresses from `start`. At least `spare` good ones have to be left after the section.
pub data Partition { start: Size, size: Count, spare: Size = 0 }

pub fn Partition.is_within(self, capacity: Size) -> Bool { @start + @size <= capacity }

pub fn Partition.span(self) -> Span { Span { start: @start, end: @start + @size } }

pub fn count_good(span: Span, bad: [BadBlock]) -> Size {
  good_runs(span, bad).sum(run => run.size())
}

// Returns each longest run of good addresses in the span, in order.
pub fn good_runs(span: Span, bad: [BadBlock]) -> List<Span> {
  var runs = List<Span>(), start = span.start
  for hole in skipped_in(span, bad).sorted_by(each => each.start) {
    if start < hole.start { runs.push(Span { start, end: hole.start }) }
    start = max(start, hole.end)
  }

  if start < span.end { runs.push(Span { start, end: span.end }) }
  runs
}

// These come in any order, and more than once if a block is bad on several chips.
fn skipped_in(span: Span, bad: [BadBlock]) -> List<Span> {
  var holes = List<Span>()
  for block in bad {
    for addresses in block.bank.addresses_of(block.indexes) {
      if addresses.overlap(span) is some(hole) { holes.push(hole) }
    }
  }

  holes
}
