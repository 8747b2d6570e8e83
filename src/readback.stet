// Recombines what was read from the chips into what the board would see.
import ./bad_blocks { BadBlock, have_index }
import ./blanks { Blanks }
import ./board { Board, Window, usual_window_size }
import ./buffers { resize }
import ./job { Job }
import ./page
import ./piece { size_before }
import ./span { Count, Span }
import ./wiring { erased }

part proofs/readback

// Where the chips' readbacks are kept. A chip goes by its place in the board's list.
pub trait Source {
  type Failure

  // Sets `bytes` to the part of a chip's readback that begins at this offset.
  fetch(self, chip: Size, offset: Size, edit bytes: [u8]) fails Self.Failure
}

// Every fetch so far gave the bytes that these readbacks have there.
pub spec fn came_from(readbacks: [List<u8>]) -> Bool {
  every fetch_part(chip, offset, bytes, _) returned _ {
    chip < readbacks.size and appears_at(readbacks[chip], bytes, offset)
  }
}

// Blocks that count as blank, whatever they hold.
pub data Ignored { blocks: [BadBlock], blanks: read Blanks }

const nothing_ignored = Ignored { blocks: [], blanks: Blanks { fill: erased, partitions: [] } }

// What the board reads at an address, if the `ignored` blocks count as blank.
pub spec fn byte_at(board: Board, ignored: Ignored, readbacks: [List<u8>], address: Int) -> u8? {
  is_ignored = have_index(ignored.blocks, board.chip_at(address), board.index_at(address))
  if is_ignored { ignored.blanks.at(address) } else { board.read(readbacks, address) }
}

// These are the bytes that the board reads from address `start` on.
pub spec fn are_read(
  board: Board,
  ignored: Ignored,
  readbacks: [List<u8>],
  start: Int,
  bytes: [u8],
) -> Bool {
  every at, byte in bytes { byte_at(board, ignored, readbacks, start + at) == byte }
}

// Passes `add` the bytes at all of the board's addresses, in order and a piece at a time.
pub fn join<E>(
  board: Board,
  source: any Source,
  window_size: Count = usual_window_size,
  add: fn([u8]) fails E,
) {
  claim before add_piece(address, bytes, _) {
    every readbacks: List<List<u8>> {
      if came_from(readbacks) {
        every at, byte in bytes { board.read(readbacks, address + at) == byte }
      }
    }
  }

  // Each piece begins where the last one ended, and they reach the end of the board.
  claim before add_piece(address, _, _) { has_added_up_to(address) }
  claim if succeeds { has_added_up_to(board.address_count()) }

  var recombiner = Recombiner(), address: Size = 0
  while address < board.capacity() {
    window = board.window_at(address, window_size)
    recombiner.read(board, nothing_ignored, window, source)
    address = add_piece(address, recombiner.stripes, add)
  }
}

// Passes `add` the bytes at a section's addresses, in order. It only reads the windows that have
// some of them, and each of those once.
pub fn extract<E>(
  job: Job,
  section: Size,
  source: any Source,
  window_size: Count = usual_window_size,
  add: fn([u8]) fails E,
) {
  require section < job.sections.size
  claim before add_piece(offset, bytes, _) {
    every readbacks: List<List<u8>> {
      if came_from(readbacks) {
        every at, byte in bytes {
          job.board.read(readbacks, job.address_of(section, offset + at)) == byte
        }
      }
    }
  }

  // They go from the section's first byte to its last, with none left out or repeated.
  claim before add_piece(offset, _, _) { has_added_up_to(offset) }
  claim if succeeds { has_added_up_to(job.sections[section].bytes.size) }

  board = job.board
  pieces = job.pieces[section]
  var recombiner = Recombiner(), held = Span { start: 0, end: 0 }, offset: Size = 0
  for done, piece in pieces {
    invariant offset == size_before(pieces, done) and has_added_up_to(offset)
    invariant board.is_window_edge(held.end) and held.end <= board.address_count()
    invariant if done < pieces.size {
      held.start <= pieces[done].span.start
        and (held.end <= pieces[done].span.start or has_read(board, held, recombiner.stripes))
    }

    var address = piece.span.start
    while address < piece.span.end {
      invariant piece.span.start <= address <= piece.span.end and held.start <= address
      invariant offset == piece.offset + address - piece.span.start and has_added_up_to(offset)
      invariant board.is_window_edge(held.end) and held.end <= board.address_count()
      invariant held.end <= address or has_read(board, held, recombiner.stripes)

      if address < held.end {
        end = min(piece.span.end, held.end)
        offset = add_piece(offset, recombiner.stripes[address - held.start..end - held.start], add)
        address = end
      } else {
        window = board.window_at(held.end, window_size)
        held = window.addresses
        if address < held.end { recombiner.read(board, nothing_ignored, window, source) }
      }
    }
  }
}

spec fn has_read(board: Board, addresses: Span, bytes: [u8]) -> Bool {
  every readbacks: List<List<u8>> {
    if came_from(readbacks) {
      are_read(board, nothing_ignored, readbacks, addresses.start, bytes)
    }
  }
}

spec fn has_added_up_to(address: Int) -> Bool {
  (address == 0 and add_piece never called) or (last add_piece returned end and end == address)
}

// Returns the next address, or for `extract` the next offset in the section. All that's added goes
// through here, as every fetch does through `fetch_part`.
fn add_piece<E>(address: Size, bytes: [u8], add: fn([u8]) fails E) -> Size {
  add(bytes)
  address + bytes.size
}

// Holds buffers that are used again for each window.
pub type Recombiner { pages: List<u8>, shares: List<u8>, pub readonly stripes: List<u8> }

pub fn Recombiner.new() -> Recombiner { Recombiner { pages: [], shares: [], stripes: [] } }

// Sets `stripes` to the bytes at a window's addresses.
pub fn Recombiner.read(
  edit self,
  board: Board,
  ignored: Ignored,
  window: Window,
  source: any Source,
) {
  proved require board.is_window(window) and board.has_bank(window.bank)
  claim if succeeds { @stripes.size == window.addresses.size() }
  claim every readbacks: List<List<u8>> {
    if succeeds and came_from(readbacks) {
      are_read(board, ignored, readbacks, window.addresses.start, @stripes)
    }
  }

  first = board.first_chip_of(window.bank)
  share_size = window.indexes.size()
  resize(edit @pages, window.offsets.size())
  resize(edit @shares, window.addresses.size())
  resize(edit @stripes, window.addresses.size())
  for position in 0..window.bank.width {
    invariant every readbacks: List<List<u8>> {
      if came_from(readbacks) {
        has_shares(board, ignored, readbacks, window, @shares, position)
      }
    }

    edit share = @shares[position * share_size..][..share_size]
    read_share(board, ignored, first + position, window, edit @pages, edit share, source)
  }

  window.bank.join(@shares, edit @stripes)
  proof joined_shares_are_read(board, ignored, window, @shares, @stripes)
}

// Sets `share` to what the board reads from one chip in a window.
fn read_share(
  board: Board,
  ignored: Ignored,
  chip: Size,
  window: Window,
  edit pages: [u8],
  edit share: [u8],
  source: any Source,
) {
  proved require board.is_window(window) and share.size == window.indexes.size()
  claim every readbacks: List<List<u8>> {
    if succeeds and came_from(readbacks) {
      every i, byte in share {
        chip_byte(board, ignored, readbacks, chip, window.indexes.start + i) == byte
      }
    }
  }

  fetch_part(chip, window.offsets.start, edit pages, source)
  board.page.gather(pages, edit share)
  board.chips[chip].wiring.all_to_bus(edit share)
  ignored.blanks.lay_over(
    ignored.blocks,
    chip,
    board.chips[chip].lane(),
    window.indexes,
    edit share,
  )

  prove every i in 0..share.size {
    board.page.offset_at(window.indexes.start + i) == window.offsets.start + board.page.offset_at(i)
  } by {
    page.indexes_repeat(board.page, window.indexes.start / board.page.data_size, i)
  }
}

// Every fetch goes through here, since a claim can't name the calls of a trait's member.
fn fetch_part(chip: Size, offset: Size, edit bytes: [u8], source: any Source) {
  source.fetch(chip, offset, edit bytes)
}
