// One file of the firmware, and where it's asked to go.
import ./bad_blocks { BadBlock }
import ./partition { good_between, is_laid_out }
import ./piece { Piece }
import ./planner { Position }
import ./span { Span }

pub data Section { name: Text, position: Position, bytes: List<u8> } where bytes.size > 0

// The pieces have the whole section, inside its span. Only a partition's section skips.
pub spec fn Section.has_pieces(self, pieces: [Piece], span: Span, bad: [BadBlock]) -> Bool {
  piece.are_whole(pieces, @bytes.size)
    and (every each in pieces { span.covers(each.span) })
    and if @position is :partition(_) {
      is_laid_out(span, pieces, @bytes.size, bad)
    } else {
      pieces == [Piece { offset: 0, span }]
    }
}

pub fn Section.pieces_in(self, span: Span, bad: [BadBlock]) -> List<Piece> {
  proved require if @position is :partition(_) {
    @bytes.size <= good_between(span.start, span.end, bad)
  } else {
    @bytes.size == span.size()
  }

  claim @has_pieces(result, span, bad)

  if @position is :partition(_) { return partition.lay_out(span, @bytes.size, bad) }
  [Piece { offset: 0, span }]
}
