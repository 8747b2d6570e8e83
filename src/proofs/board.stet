part of board

// Each address on the board belongs to a byte of a chip.
pub proof fn Board.address_has_a_byte(self, address: Int) {
  require 0 <= address < @address_count()

  spec chip = @chip_at(address)
  spec index = @index_at(address)
  claim 0 <= chip < @chips.size and 0 <= index < @indexes_per_chip()
  claim @chips[chip].address_of(index) == address

  capacity = @indexes_per_chip()
  member = address / capacity
  its_bank = @chips[member].bank
  place = address - its_bank.start
  bank.place_has_a_byte(its_bank, place)
  bank.places_are_in_order(its_bank, capacity, its_bank.position_at(place), index)
}

// Each byte of a chip has an address of its own.
pub proof fn Board.byte_has_an_address(self, chip: Int, index: Int) {
  require 0 <= chip < @chips.size, 0 <= index < @indexes_per_chip()

  spec address = @chips[chip].address_of(index)
  claim 0 <= address < @address_count()
  claim @chip_at(address) == chip and @index_at(address) == index

  capacity = @indexes_per_chip()
  its_bank = @chips[chip].bank
  position = @chips[chip].position
  bank.byte_has_a_place(its_bank, position, index)
  bank.places_are_in_order(its_bank, capacity, position, index)
  quotient_bound(address, capacity, chip - position)
  quotient_bound(address, capacity, chip - position + its_bank.width)
}

// A bank gives an index within a chip to its own addresses, and to no others.
pub proof fn Board.bank_has_its_addresses(self, member: Int, address: Int) {
  require 0 <= member < @chips.size, 0 <= address < @address_count()

  spec its_bank = @chips[member].bank
  spec place = address - its_bank.start
  spec is_inside = place >= 0 and its_bank.index_at(place) < @indexes_per_chip()
  claim @chips.get(@chip_at(address)) is some(chip) and is_inside == (chip.bank == its_bank)
  claim if is_inside { its_bank.index_at(place) == @index_at(address) }

  @address_has_a_byte(address)
  if is_inside {
    bank.place_has_a_byte(its_bank, place)
    first = member - @chips[member].position
    @byte_has_an_address(first + its_bank.position_at(place), its_bank.index_at(place))
  }
}

// An unreserved byte is in the same block, and on the chip, by its offset as by its index.
pub proof fn Board.blocks_agree(self, offset: Int) {
  require offset >= 0, not @page.is_reserved(offset)

  spec index = @page.index_at(offset)
  claim index >= 0 and index / @indexes_per_block() == offset / @offsets_per_block()
  claim (index < @indexes_per_chip()) == (offset < @offsets_per_chip())

  block = offset / @offsets_per_block()
  page.offsets_are_in_order(@page, (block + 1) * @pages_per_block, offset)
}

// A window's bytes are dealt out as if it were the start of its bank.
pub proof fn Board.window_has_addresses(self, window: Window, chip: Chip, index: Int) {
  require @is_window(window), chip.bank == window.bank, 0 <= index < window.indexes.size()

  spec place = chip.bank.place_of(chip.position, index)
  claim 0 <= place < window.addresses.size()
  claim chip.address_of(window.indexes.start + index) == window.addresses.start + place

  bank.places_repeat(chip.bank, window.indexes.start, chip.position, index)
  bank.places_are_in_order(
    chip.bank,
    window.indexes.end,
    chip.position,
    window.indexes.start + index,
  )
}

// A window's bytes are laid out as if it were the start of its chip.
pub proof fn Board.window_has_indexes(self, window: Window, offset: Int) {
  require @is_window(window), 0 <= offset < window.offsets.size()

  spec whole = window.offsets.start + offset
  claim @page.is_reserved(whole) == @page.is_reserved(offset)
  claim if not @page.is_reserved(offset) {
    0 <= @page.index_at(offset) < window.indexes.size()
      and @page.index_at(whole) == window.indexes.start + @page.index_at(offset)
  }

  page.offsets_repeat(@page, window.indexes.start / @page.data_size, offset)
  if not @page.is_reserved(offset) { page.offset_has_an_index(@page, offset) }
}

// Each of a window's addresses belongs to one of its indexes, in a chip of its bank.
pub proof fn Board.window_has_bytes(self, window: Window, at: Int) {
  require @is_window(window), 0 <= at < window.addresses.size(), @has_bank(window.bank)

  spec first = window.bank.start / @indexes_per_chip()

  spec position = window.bank.position_at(at)
  spec index = window.bank.index_at(at)
  claim 0 <= position < window.bank.width and 0 <= index < window.indexes.size()
  claim @chip_at(window.addresses.start + at) == first + position
  claim @index_at(window.addresses.start + at) == window.indexes.start + index
  claim window.bank.place_of(position, index) == at
  claim @chips.get(first + position) is some(chip)
    and chip.bank == window.bank
    and chip.position == position

  bank.place_has_a_byte(window.bank, at)
  bank.places_repeat(window.bank, window.indexes.start, position, index)
  bank.places_are_in_order(window.bank, window.indexes.end, position, window.indexes.start + index)
  prove is_in_its_bank(@chips, first, @indexes_per_chip())
  @byte_has_an_address(first + position, window.indexes.start + index)
}

proof fn Board.member_has_its_bank(self, member: Int) {
  require 0 <= member < @chips.size

  spec its_bank = @chips[member].bank
  spec capacity = @indexes_per_chip()
  claim @has_bank(its_bank) and capacity % its_bank.run == 0
  claim its_bank.start <= member * capacity
  claim (member + 1) * capacity <= its_bank.start + capacity * its_bank.width
}

proof fn Board.window_ends_at_an_edge(self, window: Window) {
  require @is_window(window), @has_bank(window.bank)
  claim @is_window_edge(window.addresses.end) and window.addresses.end <= @address_count()

  capacity = @indexes_per_chip()
  first = window.bank.start / capacity
  next = first + window.bank.width
  prove is_in_its_bank(@chips, first, capacity)
  if window.indexes.end < capacity {
    quotient_bound(window.addresses.end, capacity, first)
    quotient_bound(window.addresses.end, capacity, next)
    prove @chips[window.addresses.end / capacity].bank == window.bank
  } else if next < @chips.size {
    index_splits(next, 0, capacity)
    prove is_in_its_bank(@chips, next, capacity)
    prove @chips[next - 1].position == window.bank.width - 1
  }
}
