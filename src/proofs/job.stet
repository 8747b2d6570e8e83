part of job

pub proof fn Job.section_has_its_bytes(self, section: Size, at: Size) {
  require section < @sections.size, at < @sections[section].bytes.size

  spec address = @spans[section].start + at
  claim address < @board.address_count() and @byte_at(address) == @sections[section].bytes[at]
}

// An unreserved byte is unusable just if a bad block has its index, and then no section has it.
pub proof fn Job.bad_blocks_are_blank(self, chip: Int, offset: Int) {
  require 0 <= chip < @board.chips.size, 0 <= offset < @board.offsets_per_chip()
  require not @board.page.is_reserved(offset)

  spec index = @board.page.index_at(offset)
  claim @is_usable(chip, offset) != bad_blocks.have_index(@bad_blocks, chip, index)
  claim @is_usable(chip, offset) or @byte_at(@board.chips[chip].address_of(index)) == erased

  @board.blocks_agree(offset)
}
