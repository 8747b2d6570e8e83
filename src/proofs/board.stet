part of board

// Each address on the board belongs to a byte of a chip.
pub proof fn address_has_a_byte(board: Board, address: Int) {
  require 0 <= address < board.address_count()

  spec chip = board.chip_at(address)
  spec index = board.index_at(address)
  claim 0 <= chip < board.chips.size and 0 <= index < board.indexes_per_chip()
  claim board.chips[chip].address_of(index) == address

  capacity = board.indexes_per_chip()
  member = address / capacity
  quotient_bound(address, capacity, board.chips.size)
  prove is_in_its_bank(board.chips, member, capacity)
  its_bank = board.chips[member].bank
  place = address - its_bank.start
  prove 0 <= place < capacity * its_bank.width
  bank.place_has_a_byte(its_bank, place)
  bank.places_are_in_order(its_bank, capacity, its_bank.position_at(place), index)
}

// Each byte of a chip has an address of its own.
pub proof fn byte_has_an_address(board: Board, chip: Int, index: Int) {
  require 0 <= chip < board.chips.size, 0 <= index < board.indexes_per_chip()

  spec address = board.chips[chip].address_of(index)
  claim 0 <= address < board.address_count()
  claim board.chip_at(address) == chip and board.index_at(address) == index

  capacity = board.indexes_per_chip()
  prove is_in_its_bank(board.chips, chip, capacity)
  its_bank = board.chips[chip].bank
  position = board.chips[chip].position
  bank.byte_has_a_place(its_bank, position, index)
  bank.places_are_in_order(its_bank, capacity, position, index)
  quotient_bound(address, capacity, chip - position)
  quotient_bound(address, capacity, chip - position + its_bank.width)
}
