part of readback

// What the board reads from a chip's byte.
spec fn chip_byte(
  board: Board,
  ignored: Ignored,
  readbacks: [List<u8>],
  chip: Int,
  index: Int,
) -> u8? {
  if have_index(ignored.blocks, chip, index) {
    return ignored.blanks.at((try board.chips.get(chip)).address_of(index))
  }

  stored = try (try readbacks.get(chip)).get(board.page.offset_at(index))
  (try board.chips.get(chip)).wiring.to_bus(stored)
}

// `shares` begins with what the board reads from the first `count` chips of a window's bank.
spec fn has_shares(
  board: Board,
  ignored: Ignored,
  readbacks: [List<u8>],
  window: Window,
  shares: [u8],
  count: Int,
) -> Bool {
  first = window.bank.start / board.indexes_per_chip()
  every position in 0..count {
    every i in 0..window.indexes.size() {
      shares.get(position * window.indexes.size() + i) is some(byte)
        and chip_byte(board, ignored, readbacks, first + position, window.indexes.start + i) == byte
    }
  }
}

proof fn joined_shares_are_read(
  board: Board,
  ignored: Ignored,
  window: Window,
  shares: [u8],
  stripes: [u8],
) {
  require board.is_window(window), board.has_bank(window.bank)
  require stripes.size == window.addresses.size()
  require every at, byte in stripes {
    shares.get(window.bank.position_at(at) * window.indexes.size() + window.bank.index_at(at))
      == byte
  }

  claim every readbacks: List<List<u8>> {
    if has_shares(board, ignored, readbacks, window, shares, window.bank.width) {
      are_read(board, ignored, readbacks, window.addresses.start, stripes)
    }
  } by {
    prove every at, byte in stripes {
      byte_at(board, ignored, readbacks, window.addresses.start + at) == byte
    } by {
      board.window_has_bytes(window, at)
      board.address_has_a_byte(window.addresses.start + at)
    }
  }
}
