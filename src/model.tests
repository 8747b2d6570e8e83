// A slow and obvious model of a board, written from README.md. It uses none of the program's code.
import sim

// A bank goes by the number of its first chip.
pub data ModelChip { bank: Int, pins: List<Int>, bad_blocks: List<Int> }
pub data Cell { chip: Int, offset: Int }

pub data Model {
  board_text: Text,
  bad_blocks_text: Text = "",
  block_size: Int,
  image_size: Int,
  fill: u8 = 0xff,
  chips: List<ModelChip> = [],
  cells: List<Cell> = [],  // Where each address is stored.
}

pub fn any_model() -> Model {
  page_size = sim.one_of([1, 5, 18, 66, 136])
  pages_per_block = 1 + Sim.below(3)
  blocks = 1 + Sim.below(5)
  var model = Model {
    board_text: "page-size {page_size}\npages-per-block {pages_per_block}\nblocks {blocks}\n",
    block_size: page_size * pages_per_block,
    image_size: page_size * pages_per_block * blocks,
  }

  var is_reserved = List.filled(page_size, false)
  for _ in 0..Sim.below(min(page_size, 3)) {
    offset = Sim.below(page_size - 1)
    model.board_text.add("reserve 2 at {offset}\n")
    is_reserved[offset..offset + 2].fill(true)
  }

  offsets = List.filled_by(model.image_size, at => at).filter(at => not is_reserved[at % page_size])
  for _ in 0..1 + Sim.below(3) { model.add_bank(offsets) }
  if Sim.below(3) > 0 {
    model.fill = u8(Sim.below(256))
    model.board_text.add("fill {model.fill}\n")
  }

  model
}

fn Model.add_bank(edit self, offsets: [Int]) {
  runs: List<Int> = [1, 2, 3, 4, 8, 16, 33, 64, offsets.size]
  run = sim.one_of(runs.filter(each => offsets.size % each == 0))
  @board_text.add("bank interleave {run}\n")

  first = @chips.size
  for _ in 0..1 + Sim.below(4) { @add_chip(first) }
  for turn in offsets.chunks(run) {
    for chip in first..@chips.size {
      for offset in turn { @cells.push(Cell { chip, offset }) }
    }
  }
}

fn Model.add_chip(edit self, bank: Int) {
  var pins = List<Int>(), bad_blocks = List<Int>()
  for pin in 0..8 { pins.insert(Sim.below(pin + 1), pin) }
  for block in 0..@image_size / @block_size {
    if Sim.below(10) == 9 { bad_blocks.push(block) }
  }

  name = "U{@chips.size}"
  @board_text.add("chip {name} wires {pins.map(pin => "{pin}").join(" ")}\n")
  if bad_blocks.is_empty() { @bad_blocks_text.add("{name} none\n") }
  for block in bad_blocks { @bad_blocks_text.add("{name} {block}\n") }
  @chips.push(ModelChip { bank, pins, bad_blocks })
}

pub fn Model.is_usable(self, address: Int) -> Bool {
  cell = @cells.get(address) else return false
  not @chips[cell.chip].bad_blocks.has(cell.offset / @block_size)
}

// The addresses of a partition whose block number isn't bad on any chip of their bank.
pub fn Model.good_addresses(self, start: Int, size: Int) -> List<Int> {
  List.filled_by(size, at => start + at).filter(address => {
    cell = @cells[address]
    not @chips.any(chip => {
      chip.bank == @chips[cell.chip].bank and chip.bad_blocks.has(cell.offset / @block_size)
    })
  })
}

// Reads an address as the board's processor would, a wire at a time.
pub fn Model.read(self, images: [List<u8>], address: Int) -> u8 {
  cell = @cells[address]
  var byte = u8(0)
  for bit, pin in @chips[cell.chip].pins {
    if (images[cell.chip][cell.offset] >> pin) & 1 == 1 { byte += u8(1) << bit }
  }

  byte
}
