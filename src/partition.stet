// Which of a partition's addresses a boot loader reads, and which it steps over.
//
// A bank's chips are erased together. So an address is *skipped* if its block's number is bad on
// any chip of its bank, and otherwise it's *good*.
import ./bad_blocks { BadBlock }
import ./bank
import ./board { Board }
import ./lane { exact_address }
import ./piece { Piece }
import ./span { Count, Span, are_in_order, is_in, size_of }

part proofs/partition

// The `size` addresses from `start`. At least `spare` good ones have to be left after the section.
pub data Partition { start: Size, size: Count, spare: Size = 0 }

pub fn Partition.is_within(self, capacity: Size) -> Bool { @start + @size <= capacity }

pub fn Partition.span(self) -> Span { Span { start: @start, end: @start + @size } }

// `skipping_goes_by_block_number` puts this in terms of chips and their blocks.
pub spec fn is_skipped(address: Int, bad: [BadBlock]) -> Bool {
  opaque
  any block in bad { block.bank.is_address_of(block.indexes, address) }
}

// How many good addresses there are from `start` up to, but not including, `end`.
pub spec fn good_between(start: Int, end: Int, bad: [BadBlock]) -> Int {
  decreases end - start
  claim result >= 0

  if end <= start { return 0 }
  good_between(start, end - 1, bad) + if is_skipped(end - 1, bad) { 0 } else { 1 }
}

// The section's bytes are at the span's first `size` good addresses, in order.
pub spec fn is_laid_out(span: Span, pieces: [Piece], size: Int, bad: [BadBlock]) -> Bool {
  opaque
  (every piece in pieces {
    every address in piece.span.start..piece.span.end {
      not is_skipped(address, bad)
        and good_between(span.start, address, bad) == piece.offset + address - piece.span.start
    }
  })
    and every address in span.start..span.end {
      if not is_skipped(address, bad) and good_between(span.start, address, bad) < size {
        any piece in pieces { piece.span.start <= address < piece.span.end }
      }
    }
}

// Returns the pieces of a section of this size, in a partition that has these addresses.
pub fn lay_out(span: Span, size: Size, bad: [BadBlock]) -> List<Piece> {
  proved require size <= good_between(span.start, span.end, bad)
  claim piece.are_whole(result, size) and is_laid_out(span, result, size, bad)
  claim every each in result { span.covers(each.span) }

  runs = good_runs(span, bad)
  pieces = piece.cut(runs, size)
  proof cut_runs_are_laid_out(span, runs, pieces, size, bad)
  pieces
}

pub fn count_good(span: Span, bad: [BadBlock]) -> Size {
  claim result == good_between(span.start, span.end, bad)

  good_runs(span, bad).sum(run => run.size())
}

// Returns each longest run of good addresses in the span, in order.
fn good_runs(span: Span, bad: [BadBlock]) -> List<Span> {
  claim are_good_runs(result, span, bad)
  claim size_of(result) == good_between(span.start, span.end, bad) by {
    runs_add_up(result, span, bad, result.size)
  }

  runs_between(span, skipped_in(span, bad).sorted_by(hole => hole.start))
}

fn runs_between(span: Span, holes: [Span]) -> List<Span> {
  proved require every i, hole in holes {
    span.covers(hole) and every j in 0..i { holes[j].start <= hole.start }
  }

  claim are_in_order(result) and every run in result { span.covers(run) }
  claim every address in span.start..span.end { is_in(result, address) != is_in(holes, address) }

  var runs = List<Span>(), start = span.start
  for done, hole in holes {
    invariant span.start <= start <= span.end and every i in 0..done { holes[i].end <= start }
    invariant every address in span.start..start { is_in(runs, address) or is_in(holes, address) }

    if start < hole.start { runs.push(Span { start, end: hole.start }) }
    start = max(start, hole.end)
  }

  if start < span.end { runs.push(Span { start, end: span.end }) }
  runs
}

// These come in any order, and more than once if a block is bad on several chips.
fn skipped_in(span: Span, bad: [BadBlock]) -> List<Span> {
  claim every hole in result { span.covers(hole) }
  claim every address in span.start..span.end { is_in(result, address) == is_skipped(address, bad) }

  var holes = List<Span>()
  for block in bad {
    spec before = holes
    spans = block.bank.addresses_of(block.indexes)
    for n, addresses in spans {
      invariant every address in span.start..span.end {
        is_in(holes, address) == (is_in(before, address) or is_in(spans[..n], address))
      }

      if addresses.overlap(span) is some(hole) { holes.push(hole) }
    }
  }

  holes
}
