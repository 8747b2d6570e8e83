// Reads the list of each chip's bad blocks. README.md gives the format.
import ./board { Board }
import ./lane { Lane }
import ./lines { Line, Mistake }
import ./span { Span }

// `chip` is a place in the board's list, and `indexes` are the block's bytes in that chip's lane.
pub data BadBlock { chip: Size, number: Size, lane: Lane, indexes: Span }
  where indexes.start < indexes.end

// Returns each bad block once, in order of chip and number.
pub fn parse(text: Str, board: Board) -> List<BadBlock> fails Mistake {
  var numbers = Map<Int, List<Size>>()
  for line in lines.split(text) {
    name = line.words[0]
    chip = board.chips.find_where(each => each.name == name)
      else fail line.mistake("the board has no chip named {name}")

    numbers.get_or_insert(chip, []).append(parse_numbers(line, board.blocks))
  }

  var blocks = List<BadBlock>()
  size = board.block_capacity()
  for place, chip in board.chips {
    // A chip that's left out may not have been scanned, so it isn't taken to be flawless.
    listed = numbers.get(place) else {
      hint = "if it has no bad blocks, write \"{chip.name} none\""
      fail Mistake { message: "there's no line for {chip.name}: {hint}" }
    }

    for number in Set.of(listed).keys().sorted() {
      indexes = Span { start: number * size, end: (number + 1) * size }
      blocks.push(BadBlock { chip: place, number, lane: chip.lane(), indexes })
    }
  }

  blocks
}

fn parse_numbers(line: Line, blocks: Size) -> List<Size> {
  match line.words {
    [_] => fail line.mistake("expected block numbers, or none")
    [_, "none"] => []
    else => line.words[1..].map(word => {
      number = line.size(word)
      if number >= blocks {
        fail line.mistake("a chip's blocks go from 0 to {blocks - 1}")
      }

      number
    })
  }
}
