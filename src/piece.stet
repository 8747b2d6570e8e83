// A piece is one unbroken run of a section.
import ./span { Span }

// The section's bytes from `offset` on are at these addresses.
pub data Piece { offset: Size, span: Span }

// Returns where in the section's file the byte at one of the piece's addresses is.
pub fn Piece.offset_of(self, address: Size) -> Size { @offset + address - @span.start }

// Cuts a section of this size into pieces that fill the runs in order.
pub fn fill(runs: [Span], size: Size) -> List<Piece> {
  require size <= runs.sum(run => run.size())

  var pieces = List<Piece>(), offset: Size = 0
  for run in runs {
    if offset == size { break }
    taken = min(run.size(), size - offset)
    pieces.push(Piece { offset, span: Span { start: run.start, end: run.start + taken } })
    offset += taken
  }

  pieces
}
