// A job is one firmware, placed on one set of chips.
import ./bad_blocks { BadBlock }
import ./blanks { Blanks }
import ./board { Board }
import ./partition { good_between, is_laid_out, is_skipped }
import ./piece { Piece }
import ./planner { Request }
import ./refusals { Refused }
import ./section { Section }
import ./span { Span, is_in }
import ./wiring { erased }

part proofs/job

// Section i has the addresses `spans[i]` to itself, and its bytes are in `pieces[i]`, in order.
pub type Job {
  pub readonly board: Board,
  pub readonly bad_blocks: List<BadBlock>,
  pub readonly sections: List<Section>,
  pub readonly spans: List<Span>,
  pub readonly pieces: List<List<Piece>>,
  pub readonly blanks: Blanks,
}
  claim @spans.size == @sections.size == @pieces.size
  // A partition is where it's listed. Any other section is whole, and at its fixed address or else
  // on its alignment.
  claim every i, section in @sections {
    span = @spans[i]
    match section.position {
      :fixed(address) => span.size() == section.bytes.size and span.start == address
      :movable(alignment) => span.size() == section.bytes.size and span.start % alignment == 0
      :partition(partition) => span.size() == partition.size and span.start == partition.start
    }
  }
  claim every block in @bad_blocks { block.is_on(@board) }
  claim planner.are_apart(@spans) and every span in @spans { span.end <= @board.address_count() }
  claim every i, section in @sections { section.has_pieces(@pieces[i], @spans[i], @bad_blocks) }
  claim every pieces in @pieces { are_usable(pieces, @board, @bad_blocks) }
  claim @blanks.fill == @board.fill and are_partitions(@blanks.partitions, @sections)

// None of the pieces has a byte of a bad block.
spec fn are_usable(pieces: [Piece], board: Board, bad: [BadBlock]) -> Bool {
  every each in pieces {
    planner.is_usable(each.span.start, each.span.end, board.address_count(), bad)
  }
}

// The spans have each address of each partition, and no other.
spec fn are_partitions(spans: [Span], sections: [Section]) -> Bool {
  every address: Size {
    is_in(spans, address) == any section in sections {
      section.position is :partition(own) and own.start <= address < own.start + own.size
    }
  }
}

pub fn Job.new(
  take board: Board,
  take bad_blocks: List<BadBlock>,
  take sections: List<Section>,
) -> Job fails Refused {
  proved require every block in bad_blocks { block.is_on(board) }
  claim if succeeds {
    result.board == board and result.bad_blocks == bad_blocks and result.sections == sections
  }

  // It's refused just if the planner refuses it.
  claim fails == (planner.plan(requests_for(sections), board.capacity(), bad_blocks) fails _)

  // The board's capacity is all of it that goes into the plan, so a fill never moves a section.
  claim if succeeds {
    result.spans == planner.plan(requests_for(sections), board.capacity(), bad_blocks)
      and every i, section in sections {
        result.pieces[i] == section.pieces_in(result.spans[i], bad_blocks)
      }
  }

  spans = planner.plan(requests_for(sections), board.capacity(), bad_blocks) catch refusal {
    fail Refused { message: refusals.explain(refusal, board, sections) }
  }

  pieces = List.filled_by(sections.size, i => sections[i].pieces_in(spans[i], bad_blocks))
  prove every i, section in sections { are_usable(pieces[i], board, bad_blocks) } by {
    if section.position is :partition(_) {
      laid_out_pieces_are_usable(spans[i], pieces[i], section.bytes.size, board, bad_blocks)
    }
  }

  blanks = Blanks { fill: board.fill, partitions: partitions_in(sections) }
  Job { board, bad_blocks, sections, spans, pieces, blanks }
}

fn partitions_in(sections: [Section]) -> List<Span> {
  claim are_partitions(result, sections)

  var spans = List<Span>()
  for section in sections {
    if section.position is :partition(partition) { spans.push(partition.span()) }
  }

  spans
}

fn requests_for(sections: [Section]) -> List<Request> {
  sections.map(each => Request { size: each.bytes.size, position: each.position })
}

// What the board should read at an address: a section's byte, or else an erased one in a
// partition, and the fill anywhere else. That goes for a bad block's addresses too, though the
// images leave those erased.
pub spec fn Job.byte_at(self, address: Int) -> u8 {
  i = @spans.find_where(span => span.start <= address < span.end) else return @board.fill
  piece =
    @pieces[i].first_where(each => each.span.start <= address < each.span.end) else return erased

  @sections[i].bytes[piece.offset + address - piece.span.start]
}

pub spec fn Job.address_of(self, section: Int, offset: Int) -> Int {
  require 0 <= section < @sections.size

  piece.address_of(@pieces[section], offset)
}

// No byte of a partition's section lies outside it, and no other section's byte lies inside it.
pub proof fn Job.partition_is_exclusive(self, owner: Size, section: Size, at: Size) {
  require owner < @sections.size, section < @sections.size, at < @sections[section].bytes.size
  claim if @sections[owner].position is :partition(own) {
    (own.start <= @address_of(section, at) < own.start + own.size) == (section == owner)
  }
}

// Whether the byte at this offset of a chip's image is neither reserved nor in a bad block.
pub spec fn Job.is_usable(self, chip: Int, offset: Int) -> Bool {
  0 <= chip < @board.chips.size
    and 0 <= offset < @board.offsets_per_chip()
    and not @board.page.is_reserved(offset)
    and not bad_blocks.is_listed(@bad_blocks, chip, offset / @board.offsets_per_block())
}

// Whether the byte at this address is in a bad block.
pub spec fn Job.is_bad(self, address: Int) -> Bool {
  bad_blocks.have_index(@bad_blocks, @board.chip_at(address), @board.index_at(address))
}

// Whether these addresses have neither a section's byte nor a fill to program.
pub fn Job.is_erased(self, addresses: Span) -> Bool {
  claim if result {
    every address in addresses.start..addresses.end { @byte_at(address) == erased }
  }

  if @board.fill != erased { return false }
  for i, span in @spans {
    if span.overlaps(addresses) and @pieces[i].any(piece => piece.span.overlaps(addresses)) {
      return false
    }
  }

  true
}

// These are the bytes that the board should read at these addresses.
pub spec fn Job.are_contents(self, addresses: Span, bytes: [u8]) -> Bool {
  bytes.size == addresses.size()
    and every at in 0..bytes.size { bytes[at] == @byte_at(addresses.start + at) }
}

// Returns the piece that has all of these addresses, and its section's place in `sections`.
pub fn Job.piece_with(self, addresses: Span) -> (Size, Piece)? {
  i = try @spans.find_where(span => span.covers(addresses))
  (i, try @pieces[i].first_where(each => each.span.covers(addresses)))
}

// Shows `look` what the board should read at these addresses. That's only copied, to `scratch`, if
// it isn't all in one piece.
pub fn Job.with_contents(self, addresses: Span, edit scratch: List<u8>, look: fn([u8])) {
  if @piece_with(addresses) is some((i, piece)) {
    look(@part(i, piece, addresses))
  } else {
    @assemble(addresses, edit scratch)
    look(scratch)
  }
}

fn Job.assemble(self, addresses: Span, edit scratch: List<u8>) {
  claim @are_contents(addresses, scratch)

  @blanks.lay(addresses, edit scratch)
  for i, span in @spans {
    if not span.overlaps(addresses) { continue }
    for done, piece in @pieces[i] {
      invariant scratch.size == addresses.size() and every at, byte in scratch {
        address = addresses.start + at
        is_copied = is_in(@spans[..i], address)
          or any n in 0..done { @pieces[i][n].span.has(address) }
        byte == if is_copied { @byte_at(address) } else { @blanks.at(address) }
      }

      overlap = piece.span.overlap(addresses) else continue
      bytes = @part(i, piece, overlap)
      scratch[overlap.start - addresses.start..][..bytes.size].copy_from(bytes)
    }
  }
}

fn Job.part(self, section: Size, piece: Piece, addresses: Span) -> [u8] {
  proved require section < @sections.size and @pieces[section].has(piece)
  proved require piece.span.covers(addresses)
  claim @are_contents(addresses, result)

  @sections[section].bytes[piece.offset_of(addresses.start)..][..addresses.size()]
}
