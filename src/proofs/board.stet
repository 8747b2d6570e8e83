part of board

// Each address on the board belongs to a byte of a chip.
pub proof fn address_has_a_byte(board: Board, address: Int) {
  require 0 <= address < board.address_count()

  spec chip = board.chip_at(address)
  spec index = board.index_at(address)
  claim 0 <= chip < board.chips.size and 0 <= index < board.indexes_per_chip()
  claim board.chips[chip].address_of(index) == address

  capacity = board.indexes_per_chip()
  member = address / capacity
  quotient_bound(address, capacity, board.chips.size)
  prove is_in_its_bank(board.chips, member, capacity)
  its_bank = board.chips[member].bank
  place = address - its_bank.start
  prove 0 <= place < capacity * its_bank.width
  bank.place_has_a_byte(its_bank, place)
  bank.places_are_in_order(its_bank, capacity, its_bank.position_at(place), index)
}

// Each byte of a chip has an address of its own.
pub proof fn byte_has_an_address(board: Board, chip: Int, index: Int) {
  require 0 <= chip < board.chips.size, 0 <= index < board.indexes_per_chip()

  spec address = board.chips[chip].address_of(index)
  claim 0 <= address < board.address_count()
  claim board.chip_at(address) == chip and board.index_at(address) == index

  capacity = board.indexes_per_chip()
  prove is_in_its_bank(board.chips, chip, capacity)
  its_bank = board.chips[chip].bank
  position = board.chips[chip].position
  bank.byte_has_a_place(its_bank, position, index)
  bank.places_are_in_order(its_bank, capacity, position, index)
  quotient_bound(address, capacity, chip - position)
  quotient_bound(address, capacity, chip - position + its_bank.width)
}

// An unreserved byte is in the same block, and on the chip, by its offset as by its index.
pub proof fn blocks_agree(board: Board, offset: Int) {
  require offset >= 0, not board.page.is_reserved(offset)

  spec index = board.page.index_at(offset)
  claim index >= 0 and index / board.indexes_per_block() == offset / board.offsets_per_block()
  claim (index < board.indexes_per_chip()) == (offset < board.offsets_per_chip())

  block = offset / board.offsets_per_block()
  page.offsets_are_in_order(board.page, block * board.pages_per_block, offset)
  page.offsets_are_in_order(board.page, (block + 1) * board.pages_per_block, offset)
  page.offsets_are_in_order(board.page, board.blocks * board.pages_per_block, offset)
  division_is_unique(
    index,
    board.indexes_per_block(),
    block,
    index - block * board.indexes_per_block(),
  )
}

// A window's bytes are dealt out as if it were the start of its bank.
pub proof fn window_has_addresses(board: Board, window: Window, chip: Chip, index: Int) {
  require board.is_window(window), chip.bank == window.bank, 0 <= index < window.indexes.size()

  spec place = chip.bank.place_of(chip.position, index)
  claim 0 <= place < window.addresses.size()
  claim chip.address_of(window.indexes.start + index) == window.addresses.start + place

  bank.byte_has_a_place(chip.bank, chip.position, index)
  bank.places_repeat(chip.bank, window.indexes.start, chip.position, index)
  bank.places_are_in_order(
    chip.bank,
    window.indexes.end,
    chip.position,
    window.indexes.start + index,
  )
}

// A window's bytes are laid out as if it were the start of its chip.
pub proof fn window_has_indexes(board: Board, window: Window, offset: Int) {
  require board.is_window(window), 0 <= offset < window.offsets.size()

  spec whole = window.offsets.start + offset
  claim board.page.is_reserved(whole) == board.page.is_reserved(offset)
  claim if not board.page.is_reserved(offset) {
    0 <= board.page.index_at(offset) < window.indexes.size()
      and board.page.index_at(whole) == window.indexes.start + board.page.index_at(offset)
  }

  page.offsets_repeat(board.page, window.indexes.start / board.page.data_size, offset)
  if not board.page.is_reserved(offset) {
    page.offset_has_an_index(board.page, offset)
    page.offsets_are_in_order(board.page, window.indexes.end / board.page.data_size, whole)
  }
}

// Each of a window's addresses belongs to one of its indexes, in a chip of its bank.
pub proof fn Board.window_has_bytes(self, window: Window, at: Int) {
  require @is_window(window), 0 <= at < window.addresses.size(), @has_bank(window.bank)

  spec first = window.bank.start / @indexes_per_chip()

  spec position = window.bank.position_at(at)
  spec index = window.bank.index_at(at)
  claim 0 <= position < window.bank.width and 0 <= index < window.indexes.size()
  claim @chip_at(window.addresses.start + at) == first + position
  claim @index_at(window.addresses.start + at) == window.indexes.start + index

  bank.place_has_a_byte(window.bank, at)
  bank.places_repeat(window.bank, window.indexes.start, position, index)
  bank.places_are_in_order(window.bank, window.indexes.end, position, window.indexes.start + index)
  prove is_in_its_bank(@chips, first, @indexes_per_chip())
  byte_has_an_address(self, first + position, window.indexes.start + index)
}

proof fn Board.member_has_its_bank(self, member: Int) {
  require 0 <= member < @chips.size

  spec its_bank = @chips[member].bank
  spec capacity = @indexes_per_chip()
  claim @has_bank(its_bank) and capacity % its_bank.run == 0
  claim its_bank.start <= member * capacity
  claim (member + 1) * capacity <= its_bank.start + capacity * its_bank.width

  prove is_in_its_bank(@chips, member, capacity)
  index_splits(member - @chips[member].position, 0, capacity)
}

proof fn Board.window_ends_at_an_edge(self, window: Window) {
  require @is_window(window), @has_bank(window.bank)
  claim @is_window_edge(window.addresses.end) and window.addresses.end <= @address_count()

  capacity = @indexes_per_chip()
  first = window.bank.start / capacity
  next = first + window.bank.width
  prove is_in_its_bank(@chips, first, capacity)
  if window.indexes.end < capacity {
    quotient_bound(window.addresses.end, capacity, first)
    quotient_bound(window.addresses.end, capacity, next)
    prove @chips[window.addresses.end / capacity].bank == window.bank
    index_splits(window.indexes.end, 0, window.bank.width)
  } else if next < @chips.size {
    index_splits(next, 0, capacity)
    prove is_in_its_bank(@chips, next, capacity)
    prove @chips[next - 1].position == window.bank.width - 1
    prove @chips[next].position == 0
  }
}
