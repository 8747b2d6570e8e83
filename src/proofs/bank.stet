part of bank

// Each place in a bank belongs to a byte of a chip.
pub proof fn place_has_a_byte(bank: Bank, place: Int) {
  require place >= 0
  claim 0 <= bank.position_at(place) < bank.width and bank.index_at(place) >= 0
  claim bank.place_of(bank.position_at(place), bank.index_at(place)) == place
}

// Each byte of a chip has a place of its own.
pub proof fn byte_has_a_place(bank: Bank, position: Int, index: Int) {
  require 0 <= position < bank.width, index >= 0

  spec place = bank.place_of(position, index)
  claim place >= 0 and bank.position_at(place) == position and bank.index_at(place) == index
}

// After `skipped` bytes of each chip, in whole runs, the pattern starts again.
pub proof fn places_repeat(bank: Bank, skipped: Int, position: Int, index: Int) {
  require skipped >= 0, skipped % bank.run == 0, index >= 0
  claim bank.place_of(position, skipped + index)
    == skipped * bank.width + bank.place_of(position, index)

  division_is_unique(
    skipped + index,
    bank.run,
    skipped / bank.run + index / bank.run,
    index % bank.run,
  )
}

proof fn bytes_repeat(bank: Bank, skipped: Int, place: Int) {
  require skipped >= 0, skipped % bank.run == 0, place >= 0
  claim bank.position_at(skipped * bank.width + place) == bank.position_at(place)
  claim bank.index_at(skipped * bank.width + place) == skipped + bank.index_at(place)

  place_has_a_byte(bank, place)
  places_repeat(bank, skipped, bank.position_at(place), bank.index_at(place))
  byte_has_a_place(bank, bank.position_at(place), skipped + bank.index_at(place))
}

// Whole runs of all the chips fill whole stripes.
pub proof fn places_are_in_order(bank: Bank, size: Int, position: Int, index: Int) {
  require size >= 0, size % bank.run == 0, 0 <= position < bank.width, index >= 0
  claim (index < size) == (bank.place_of(position, index) < size * bank.width)
}

// A chip's bytes in one run have places that follow each other.
proof fn run_is_unbroken(bank: Bank, position: Int, index: Int, step: Int) {
  require 0 <= position < bank.width, index >= 0, step >= 0, index % bank.run + step < bank.run

  spec place = bank.place_of(position, index) + step
  claim place >= 0 and bank.place_of(position, index + step) == place
  claim bank.index_at(place) == index + step
}
