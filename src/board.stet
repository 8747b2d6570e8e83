// A board's memory: its chips, which are all alike, and the addresses that each one holds.
import ./bank { Bank, least_common_multiple }
import ./buffers { resize }
import ./lane { Lane }
import ./page { Page }
import ./span { Count, Span }
import ./wiring { Wiring }

pub data Chip { name: Text, wiring: Wiring, bank: Bank, position: Size } where position < bank.width

// The chips are in order of bank and then of position, and each bank starts where the last ended.
pub data Board { page: Page, pages_per_block: Count, blocks: Count, chips: List<Chip> }

// A part of a bank that's made of whole stripes and whole pages. Each of the bank's chips holds its
// share of the `addresses` at the same `indexes`, which lie within these `offsets` of its image.
pub data Window { bank: Bank, addresses: Span, indexes: Span, offsets: Span }

// About how many addresses to work on at once, so that the buffers stay in the processor's cache.
pub const usual_window_size: Count = 1 << 19

pub fn Chip.file_name(self) -> Text { "{@name}.bin" }

pub fn Chip.lane(self) -> Lane { @bank.lane(@position) }

// Sets `share` to the bytes that the chip has to hold for the board to read these whole stripes.
pub fn Chip.take_share(self, stripes: [u8], edit share: List<u8>) {
  resize(edit share, stripes.size / @bank.width)
  @bank.split(stripes, @position, edit share)
  @wiring.all_to_chip(edit share)
}

// How many bytes of firmware fit in a block, in a chip and on the whole board.
pub fn Board.block_capacity(self) -> Count { @pages_per_block * @page.data_size }
pub fn Board.chip_capacity(self) -> Count { @blocks * @block_capacity() }
pub fn Board.capacity(self) -> Size { @chips.size * @chip_capacity() }

// The size of one chip, with its reserved bytes.
pub fn Board.image_size(self) -> Count { @blocks * @pages_per_block * @page.size }

// Returns the chip that holds an address, as its place in `chips`, and the index of its byte there.
pub fn Board.locate(self, address: Size) -> (Size, Size) {
  // A bank has a chip's worth of addresses for each of its chips, so this is one of them.
  member = address / @chip_capacity()
  (position, index) = @chips[member].bank.locate(address)
  (member - @chips[member].position + position, index)
}

// Visits all of a bank in order, in windows of about `size` addresses.
pub fn Board.each_window<E>(self, bank: Bank, size: Count, visit: fn(Window) fails E) {
  step = size.ceil_div(bank.width).round_up(least_common_multiple(bank.run, @page.data_size))
  for start in 0..@chip_capacity() by step {
    end = min(start + step, @chip_capacity())
    addresses = Span { start: bank.start + start * bank.width, end: bank.start + end * bank.width }
    offsets = Span { start: @page.padded_size(start), end: @page.padded_size(end) }
    visit(Window { bank, addresses, indexes: Span { start, end }, offsets })
  }
}
