// Recombines what was read from the chips into what the board would see.
import ./bad_blocks { BadBlock }
import ./board { Board, Window, usual_window_size }
import ./buffers { resize }
import ./span { Count, Span }
import ./wiring { erased }

// Passes `visit` the bytes at all of the board's addresses, in order and a piece at a time.
// `fetch(chip, offset, edit bytes)` gets part of a readback. The `ignored` blocks count as erased.
pub fn recombine<E>(
  board: Board,
  ignored: [BadBlock],
  window_size: Count = usual_window_size,
  fetch: fn(Size, Size, edit [u8]) fails E,
  visit: fn(Window, [u8]) fails E,
) {
  var pages = List<u8>(), shares = List<u8>(), stripes = List<u8>()
  for first, leader in board.chips {
    if leader.position > 0 { continue }
    bank = leader.bank
    var start: Size = 0
    while start < board.chip_capacity() {
      invariant board.is_boundary(bank, start)

      window = board.window_from(bank, start, window_size)
      resize(edit pages, window.offsets.size())
      resize(edit shares, window.addresses.size())
      resize(edit stripes, window.addresses.size())
      for chip in first..first + bank.width {
        edit share = shares[(chip - first) * window.indexes.size()..][..window.indexes.size()]
        fetch(chip, window.offsets.start, edit pages)
        board.page.gather(pages, edit share)
        erase_blocks(edit share, chip, window.indexes, ignored)
        board.chips[chip].wiring.all_to_bus(edit share)
      }

      bank.join(shares, edit stripes)
      visit(window, stripes)
      start = window.indexes.end
    }
  }
}

fn erase_blocks(edit share: [u8], chip: Size, indexes: Span, blocks: [BadBlock]) {
  for block in blocks {
    if block.chip == chip and block.indexes.overlap(indexes) is some(part) {
      share[part.start - indexes.start..][..part.size()].fill(erased)
    }
  }
}
