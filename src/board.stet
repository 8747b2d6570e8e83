// A board's memory: its chips, which are all alike, and the addresses that each one holds.
import ./bank { Bank, least_common_multiple }
import ./buffers { resize }
import ./lane { Lane, exact_address }
import ./page { Page }
import ./span { Count, Span, multiples_add_up, multiples_stay_whole }
import ./wiring { Wiring }

part proofs/board

pub data Chip { name: Text, wiring: Wiring, bank: Bank, position: Size } where position < bank.width

// The chips are in order of bank and then of position, and each bank starts where the last ended.
pub type Board {
  pub readonly page: Page,
  pub readonly pages_per_block: Count,
  pub readonly blocks: Count,
  pub readonly fill: u8,  // What the board should read in unused memory.
  pub readonly chips: List<Chip>,
}
  claim every i in 0..@chips.size { is_in_its_bank(@chips, i, @indexes_per_chip()) }

spec fn is_in_its_bank(chips: [Chip], i: Int, chip_capacity: Int) -> Bool {
  require 0 <= i < chips.size

  bank = chips[i].bank
  first = i - chips[i].position
  0 <= first
    and first + bank.width <= chips.size
    and bank.start == first * chip_capacity
    and chip_capacity % bank.run == 0
    and every j in first..first + bank.width {
      chips[j].bank == bank and chips[j].position == j - first
    }
}

pub spec fn Board.indexes_per_block(self) -> Int { @pages_per_block * @page.data_size }
pub spec fn Board.indexes_per_chip(self) -> Int { @blocks * @indexes_per_block() }
pub spec fn Board.offsets_per_block(self) -> Int { @pages_per_block * @page.size }
pub spec fn Board.offsets_per_chip(self) -> Int { @blocks * @offsets_per_block() }
pub spec fn Board.address_count(self) -> Int { @chips.size * @indexes_per_chip() }

// What claims mean by the address of a chip's byte.
pub spec fn Chip.address_of(self, index: Int) -> Int {
  @bank.start + @bank.place_of(@position, index)
}

// A part of a bank that's made of whole stripes and whole pages. Each of the bank's chips holds its
// share of the `addresses` at the same `indexes`, which lie within these `offsets` of its image.
pub data Window { bank: Bank, addresses: Span, indexes: Span, offsets: Span }

// About how many addresses to work on at once, so that the buffers stay in the processor's cache.
pub const usual_window_size: Count = 1 << 19

// Returns a board that has no chips yet.
pub fn Board.new(take page: Page, pages_per_block: Count, blocks: Count, fill: u8) -> Board {
  Board { page, pages_per_block, blocks, fill, chips: [] }
}

// Adds a bank after the others, whose named chips each hold `run` bytes in turn.
pub fn Board.add_bank(edit self, run: Count, chips: [(Text, Wiring)]) {
  require chips.size > 0, @chip_capacity() % run == 0

  bank = Bank { start: @capacity(), width: chips.size, run }
  @chips.append(List.filled_by(chips.size, position => {
    (name, wiring) = chips[position]
    Chip { name, wiring, bank, position }
  }))
}

pub fn Chip.file_name(self) -> Text { "{@name}.bin" }

pub fn Chip.lane(self) -> Lane {
  claim every index: Size { exact_address(result, index) == @address_of(index) }

  @bank.lane(@position)
}

pub spec fn Chip.is_share(self, stripes: [u8], share: [u8]) -> Bool {
  share.size * @bank.width == stripes.size and every index in 0..share.size {
    stripes.get(@bank.place_of(@position, index)) is some(byte)
      and share[index] == @wiring.to_chip(byte)
  }
}

// Sets `share` to the bytes that the chip has to hold for the board to read these whole stripes.
pub fn Chip.take_share(self, stripes: [u8], edit share: List<u8>) {
  claim @is_share(stripes, share)

  resize(edit share, stripes.size / @bank.width)
  @bank.split(stripes, @position, edit share)
  @wiring.all_to_chip(edit share)
}

// How many bytes of firmware fit in a block, in a chip and on the whole board.
pub fn Board.block_capacity(self) -> Count { @pages_per_block * @page.data_size }
pub fn Board.chip_capacity(self) -> Count { @blocks * @block_capacity() }
pub fn Board.capacity(self) -> Size { @chips.size * @chip_capacity() }

// The size of one chip, with its reserved bytes.
pub fn Board.image_size(self) -> Count { @blocks * @pages_per_block * @page.size }

// What claims mean by the chip that holds an address, and by the index of its byte there.
// `address_has_a_byte` and `byte_has_an_address` show that these undo `Chip.address_of`.
pub spec fn Board.chip_at(self, address: Int) -> Int {
  member = address / @indexes_per_chip()
  chip = @chips.get(member) else return -1
  member - chip.position + chip.bank.position_at(address - chip.bank.start)
}

pub spec fn Board.index_at(self, address: Int) -> Int {
  chip = @chips.get(address / @indexes_per_chip()) else return -1
  chip.bank.index_at(address - chip.bank.start)
}

// What the board's processor reads at an address, if its chips hold these images.
pub spec fn Board.read(self, images: [List<u8>], address: Int) -> u8? {
  chip = try @chips.get(@chip_at(address))
  image = try images.get(@chip_at(address))
  chip.wiring.to_bus(try image.get(@page.offset_at(@index_at(address))))
}

// Returns the chip that holds an address, as its place in `chips`, and the index of its byte there.
pub fn Board.locate(self, address: Size) -> (Size, Size) {
  claim address < @address_count()
    and result.0 == @chip_at(address)
    and result.1 == @index_at(address)

  // A bank has a chip's worth of addresses for each of its chips, so this is one of them.
  member = address / @chip_capacity()
  (position, index) = @chips[member].bank.locate(address)
  (member - @chips[member].position + position, index)
}

// Returns about `size` of a bank's addresses. `start` is 0, or where the last window's indexes end.
pub fn Board.window_from(self, bank: Bank, start: Size, size: Count) -> Window {
  proved require start < @indexes_per_chip() and @is_boundary(bank, start)
  proved require @indexes_per_chip() % bank.run == 0
  claim @is_window(result) and result.bank == bank and result.indexes.start == start

  step = size.ceil_div(bank.width).round_up(least_common_multiple(bank.run, @page.data_size))
  end = min(start + step, @chip_capacity())
  spec unit = least_common_multiple(bank.run, @page.data_size)

  // A step is whole runs and whole pages, so the end is a boundary too.
  proof {
    multiples_stay_whole(unit, bank.run, step / unit)
    multiples_stay_whole(unit, @page.data_size, step / unit)
    multiples_add_up(start, step, bank.run)
    multiples_add_up(start, step, @page.data_size)
  }

  addresses = Span { start: bank.start + start * bank.width, end: bank.start + end * bank.width }
  offsets = Span { start: @page.padded_size(start), end: @page.padded_size(end) }
  Window { bank, addresses, indexes: Span { start, end }, offsets }
}

// Goes through the whole board likewise. `address` is 0, or where the last window's addresses end.
pub fn Board.window_at(self, address: Size, size: Count) -> Window {
  proved require address < @address_count() and @is_window_edge(address)
  claim @is_window(result) and @has_bank(result.bank)
  claim result.addresses.start == address and result.addresses.end <= @address_count()
  claim @is_window_edge(result.addresses.end)

  member = address / @chip_capacity()
  proof @member_has_its_bank(member)
  bank = @chips[member].bank
  window = @window_from(bank, (address - bank.start) / bank.width, size)
  proof @window_ends_at_an_edge(window)
  window
}

// Returns the place in `chips` of the first one in a bank.
pub fn Board.first_chip_of(self, bank: Bank) -> Size { bank.start / @chip_capacity() }

pub spec fn Board.has_bank(self, bank: Bank) -> Bool {
  @chips.get(bank.start / @indexes_per_chip()) is some(chip)
    and chip.bank == bank
    and chip.position == 0
}

pub spec fn Board.is_window_edge(self, address: Int) -> Bool {
  if address == 0 or address == @address_count() { return true }
  chip = @chips.get(address / @indexes_per_chip()) else return false
  place = address - chip.bank.start
  address > 0 and place % chip.bank.width == 0 and @is_boundary(chip.bank, place / chip.bank.width)
}

// A run and a page both begin at this index.
pub spec fn Board.is_boundary(self, bank: Bank, index: Int) -> Bool {
  0 <= index <= @indexes_per_chip() and index % bank.run == 0 and index % @page.data_size == 0
}

pub spec fn Board.is_window(self, window: Window) -> Bool {
  bank = window.bank
  (start, end) = (window.indexes.start, window.indexes.end)
  start < end
    and @is_boundary(bank, start)
    and @is_boundary(bank, end)
    and window.addresses.start == bank.start + start * bank.width
    and window.addresses.end == bank.start + end * bank.width
    and window.offsets.start == start / @page.data_size * @page.size
    and window.offsets.end == end / @page.data_size * @page.size
}
