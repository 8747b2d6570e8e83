// Reads the list of each chip's bad blocks. README.md gives the format.
import ./bank { Bank }
import ./board { Board }
import ./lane { Lane, exact_address }
import ./lines { Line, Mistake }
import ./span { Span }

// `chip` is a place in the board's list, and `indexes` are the block's bytes in that chip's lane.
pub data BadBlock { chip: Size, number: Size, bank: Bank, lane: Lane, indexes: Span }
  where indexes.start < indexes.end

// The block's bank, lane and indexes are those that its chip and number have on this board.
pub spec fn BadBlock.is_on(self, board: Board) -> Bool {
  @chip < board.chips.size
    and @number < board.blocks
    and @bank == board.chips[@chip].bank
    and @indexes.start == @number * board.indexes_per_block()
    and @indexes.end == (@number + 1) * board.indexes_per_block()
    and every index: Size {
      exact_address(@lane, index) == board.chips[@chip].address_of(index)
    }
}

pub spec fn is_listed(blocks: [BadBlock], chip: Int, number: Int) -> Bool {
  any block in blocks { block.chip == chip and block.number == number }
}

pub spec fn have_index(blocks: [BadBlock], chip: Int, index: Int) -> Bool {
  any block in blocks {
    block.chip == chip and block.indexes.start <= index < block.indexes.end
  }
}

// `share` has a chip's bytes at these indexes. Sets those that are in a bad block to `byte`.
pub fn overwrite(blocks: [BadBlock], chip: Size, indexes: Span, edit share: [u8], byte: u8) {
  require share.size == indexes.size()
  claim every i in 0..share.size {
    share[i] == if have_index(blocks, chip, indexes.start + i) { byte } else { (old share)[i] }
  }

  for block in blocks {
    if block.chip == chip and block.indexes.overlap(indexes) is some(part) {
      share[part.start - indexes.start..][..part.size()].fill(byte)
    }
  }
}

// Returns each bad block once, in order of chip and number.
pub fn parse(text: Str, board: Board) -> List<BadBlock> fails Mistake {
  claim if succeeds {
    every block in result { block.is_on(board) }
  }

  // The blocks are those that the lines give: none is lost, and none is made up.
  claim if succeeds {
    every chip in 0..board.chips.size {
      every number: Size {
        is_listed(result, chip, number)
          == any line in lines.split(text) { gives(line, board, chip, number) }
      }
    }
  }

  all_lines = lines.split(text)
  var numbers = Map<Int, List<Size>>()
  for done, line in all_lines {
    invariant every chip in 0..board.chips.size {
      every number: Size {
        is_noted(numbers, chip, number)
          == any earlier in all_lines[..done] { gives(earlier, board, chip, number) }
      }
    }

    name = line.words[0]
    chip = board.chips.find_where(each => each.name == name)
      else fail line.mistake("the board has no chip named {name}")

    numbers.get_or_insert(chip, []).append(parse_numbers(line, board.blocks))
  }

  var blocks = List<BadBlock>()
  for place, chip in board.chips {
    invariant every each in 0..board.chips.size {
      every number: Size {
        is_listed(blocks, each, number) == (each < place and is_noted(numbers, each, number))
      }
    }

    // A chip that's left out may not have been scanned, so it isn't taken to be flawless.
    listed = numbers.get(place) else {
      hint = "if it has no bad blocks, write \"{chip.name} none\""
      fail Mistake { message: "there's no line for {chip.name}: {hint}" }
    }

    blocks.append(blocks_of(board, place, listed))
  }

  blocks
}

spec fn gives(line: Line, board: Board, chip: Int, number: Size) -> Bool {
  line.words.size > 0
    and board.chips.find_where(each => each.name == line.words[0]) == chip
    and has_number(line, number)
}

spec fn has_number(line: Line, number: Size) -> Bool {
  line.words is not [_, "none"]
    and any i in 1..line.words.size { lines.parse_size(line.words[i]) == number }
}

spec fn is_noted(numbers: Map<Int, List<Size>>, chip: Int, number: Size) -> Bool {
  numbers.get(chip) is some(listed) and listed.has(number)
}

fn blocks_of(board: Board, chip: Size, numbers: [Size]) -> List<BadBlock> {
  claim every block in result {
    block.is_on(board) and block.chip == chip and numbers.has(block.number)
  }

  claim every number in numbers { is_listed(result, chip, number) }

  Set.of(numbers).keys().sorted().map(number => BadBlock(board, chip, number))
}

pub fn BadBlock.new(board: Board, chip: Size, number: Size) -> BadBlock {
  require chip < board.chips.size, number < board.blocks
  claim result.chip == chip and result.number == number and result.is_on(board)

  size = board.block_capacity()
  indexes = Span { start: number * size, end: (number + 1) * size }
  BadBlock { chip, number, bank: board.chips[chip].bank, lane: board.chips[chip].lane(), indexes }
}

fn parse_numbers(line: Line, blocks: Size) -> List<Size> {
  claim if succeeds {
    every number: Size { result.has(number) == has_number(line, number) }
  }

  match line.words {
    [_] => fail line.mistake("expected block numbers, or none")
    [_, "none"] => []
    else => line.words[1..].map(word => {
      number = line.size(word)
      if number >= blocks {
        fail line.mistake("a chip's blocks go from 0 to {blocks - 1}")
      }

      number
    })
  }
}
