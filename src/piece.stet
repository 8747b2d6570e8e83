// A piece is one unbroken run of a section.
import ./span { Span, are_in_order, size_of }

// The section's bytes from `offset` on are at these addresses.
pub data Piece { offset: Size, span: Span }

// Returns where in the section's file the byte at one of the piece's addresses is.
pub fn Piece.offset_of(self, address: Size) -> Size { @offset + address - @span.start }

pub spec fn Piece.end_offset(self) -> Int { @offset + @span.size() }

// Each of a section's bytes is in one of the pieces, and their addresses are in the same order.
pub spec fn are_whole(pieces: [Piece], size: Int) -> Bool {
  size == size_before(pieces, pieces.size) and every i, piece in pieces {
    piece.offset == size_before(pieces, i) and piece.end_offset() <= size and every j in 0..i {
      pieces[j].span.end <= piece.span.start and pieces[j].end_offset() <= piece.offset
    }
  }
}

pub spec fn size_before(pieces: [Piece], i: Int) -> Int {
  if pieces.get(i - 1) is some(last) { last.end_offset() } else { 0 }
}

// What claims mean by the address of the byte at this offset in a section's file.
pub spec fn address_of(pieces: [Piece], offset: Int) -> Int {
  piece = pieces.first_where(each => offset < each.end_offset()) else return -1
  piece.span.start + offset - piece.offset
}

// Each piece begins its run, and takes all of it unless the section ends there.
pub spec fn follow_runs(pieces: [Piece], runs: [Span], size: Int) -> Bool {
  pieces.size <= runs.size and size <= size_of(runs[..pieces.size]) and every i, piece in pieces {
    piece.offset == size_of(runs[..i])
      and piece.span.start == runs[i].start
      and piece.span.size() == min(runs[i].size(), size - piece.offset)
  }
}

// Cuts a section of this size into pieces that take up the runs in order.
pub fn cut(runs: [Span], size: Size) -> List<Piece> {
  proved require are_in_order(runs) and size <= size_of(runs)
  claim are_whole(result, size) and follow_runs(result, runs, size)

  var pieces = List<Piece>(), offset: Size = 0
  for done, run in runs {
    invariant pieces.size == done and offset == min(size_of(runs[..done]), size)
    invariant are_whole(pieces, offset) and follow_runs(pieces, runs, offset)

    if offset == size { break }
    taken = min(run.size(), size - offset)
    pieces.push(Piece { offset, span: Span { start: run.start, end: run.start + taken } })
    offset += taken
  }

  pieces
}
