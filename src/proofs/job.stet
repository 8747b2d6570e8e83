part of job

pub proof fn Job.section_has_its_bytes(self, section: Size, at: Size) {
  require section < @sections.size, at < @sections[section].bytes.size

  spec address = @address_of(section, at)
  claim 0 <= address < @board.address_count() and @byte_at(address) == @sections[section].bytes[at]
  claim not @is_bad(address)

  @board.address_has_a_byte(address)
}

// An unreserved byte is unusable just if a bad block has its index, and then no section has it.
pub proof fn Job.bad_blocks_are_blank(self, chip: Int, offset: Int) {
  require 0 <= chip < @board.chips.size, 0 <= offset < @board.offsets_per_chip()
  require not @board.page.is_reserved(offset)

  spec index = @board.page.index_at(offset)
  spec address = @board.chips[chip].address_of(index)
  claim @is_usable(chip, offset) != bad_blocks.have_index(@bad_blocks, chip, index)
  claim @is_usable(chip, offset) or @byte_at(address) == @blanks.at(address)

  @board.blocks_agree(offset)
  partition.bad_blocks_are_skipped(@board, @bad_blocks)
}

pub proof fn Job.partition_has_its_bytes(self, section: Size, address: Size) {
  require section < @sections.size, @sections[section].position is :partition(_)
  require @spans[section].has(address)

  spec offset = good_between(@spans[section].start, address, @bad_blocks)
  claim @byte_at(address)
    == if is_skipped(address, @bad_blocks) {
      erased
    } else {
      @sections[section].bytes.get(offset) else erased
    }

  claim if @is_bad(address) { is_skipped(address, @bad_blocks) }
}

proof fn laid_out_pieces_are_usable(
  span: Span,
  pieces: [Piece],
  size: Int,
  board: Board,
  bad: [BadBlock],
) {
  require every block in bad { block.is_on(board) }, span.end <= board.address_count()
  require is_laid_out(span, pieces, size, bad), every each in pieces { span.covers(each.span) }
  claim are_usable(pieces, board, bad)

  partition.bad_blocks_are_skipped(board, bad)
}
