// A board's memory: its chips, which are all alike, and the addresses that each one holds.
import ./bank { Bank }
import ./lane { Lane }
import ./page { Page }
import ./span { Count }
import ./wiring { Wiring }

pub data Chip { name: Text, wiring: Wiring, bank: Bank, position: Size } where position < bank.width

// The chips are in order of bank and then of position, and each bank starts where the last ended.
pub data Board { page: Page, pages_per_block: Count, blocks: Count, chips: List<Chip> }

pub fn Chip.lane(self) -> Lane { @bank.lane(@position) }

// How many bytes of firmware fit in a block, in a chip and on the whole board.
pub fn Board.block_capacity(self) -> Count { @pages_per_block * @page.data_size }
pub fn Board.chip_capacity(self) -> Count { @blocks * @block_capacity() }
pub fn Board.capacity(self) -> Size { @chips.size * @chip_capacity() }

// The size of one chip, with its reserved bytes.
pub fn Board.image_size(self) -> Count { @blocks * @pages_per_block * @page.size }
