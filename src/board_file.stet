// Reads a board description. README.md gives the format.
import ./board { Board }
import ./lines { Line, Mistake }
import ./page { Page }
import ./span { Count, Span }
import ./wiring { Bit, Wiring, erased }

// What the lines say, before they've been checked against each other.
type Draft {
  page_size: Count? = none,
  pages_per_block: Count? = none,
  blocks: Count? = none,
  fill: u8? = none,
  reserved: List<Reservation> = [],
  banks: List<DraftBank> = [],
  chip_names: Set<Text> = Set(),
}

type Reservation { line: Int, offset: Size, size: Count }
type DraftBank { line: Int, run: Count, chips: List<(Text, Wiring)> = [] }

pub fn parse(text: Str) -> Board fails Mistake {
  var draft = Draft {}
  for line in lines.split(text) { draft.add(line) }
  draft.board()
}

fn Draft.add(edit self, line: Line) {
  match line.words {
    ["page-size", size] => set_once(edit @page_size, line, size)
    ["pages-per-block", count] => set_once(edit @pages_per_block, line, count)
    ["blocks", count] => set_once(edit @blocks, line, count)
    ["reserve", size, "at", offset] => @reserved.push(Reservation {
      line: line.number,
      offset: line.size(offset),
      size: line.count(size),
    })
    ["fill", byte] => @set_fill(line, byte)
    ["bank"] => @banks.push(DraftBank { line: line.number, run: 1 })
    ["bank", "interleave", run] =>
      @banks.push(DraftBank { line: line.number, run: line.count(run) })
    ["chip", name] => @add_chip(line, name, Wiring.straight())
    ["chip", name, "wires", ..] => @add_chip(line, name, parse_wiring(line, line.words[3..]))
    else => fail line.mistake("expected {form_of(line.words[0])}")
  }
}

table form_of(keyword: Str) -> Str {
  "page-size"       => "page-size BYTES"
  "pages-per-block" => "pages-per-block COUNT"
  "blocks"          => "blocks COUNT"
  "reserve"         => "reserve BYTES at OFFSET"
  "fill"            => "fill BYTE"
  "bank"            => "bank [interleave BYTES]"
  "chip"            => "chip NAME [wires PIN...]"
  else              => "page-size, pages-per-block, blocks, reserve, fill, bank or chip"
}

fn set_once(edit setting: Count?, line: Line, word: Str) {
  if setting is not none { fail line.mistake("{line.words[0]} is given twice") }
  setting = line.count(word)
}

fn Draft.set_fill(edit self, line: Line, word: Str) {
  if @fill is not none { fail line.mistake("fill is given twice") }

  mistake = line.mistake("expected a number from 0 to 255, but found \"{word}\"")
  number = lines.parse_size(word) else fail mistake
  @fill = u8.of(number) else fail mistake
}

fn Draft.add_chip(edit self, line: Line, word: Str, wiring: Wiring) {
  name = line.name(word)
  if @banks.is_empty() { fail line.mistake("expected a bank before the first chip") }

  // Each image is named after its chip, and some disks ignore case.
  if not @chip_names.add(name.lower_ascii()) { fail line.mistake("two chips are named {name}") }
  @banks[@banks.size - 1].chips.push((name, wiring))
}

fn parse_wiring(line: Line, words: [Str]) -> Wiring {
  mistake = line.mistake("expected each of the pins 0 to 7 once")
  if words.size != 8 { fail mistake }

  var pins: [Bit; 8] = [0; 8]
  for bit, word in words { pins[bit] = Bit.of(line.size(word)) else fail mistake }
  Wiring.from_pins(pins) else fail mistake
}

fn Draft.board(self) -> Board {
  page_size = @page_size else fail missing("page-size")
  pages_per_block = @pages_per_block else fail missing("pages-per-block")
  blocks = @blocks else fail missing("blocks")
  if @banks.is_empty() { fail missing("bank") }

  // After this, no address, index or offset on the board can overflow.
  if product([page_size, pages_per_block, blocks, @chip_names.size]) is none {
    fail Mistake { message: "the chips add up to more than 2^56 bytes" }
  }

  var board = Board(@page(page_size), pages_per_block, blocks, @fill else erased)
  for bank in @banks { add_bank(edit board, bank) }
  board
}

fn missing(keyword: Str) -> Mistake { Mistake { message: "there's no {keyword} line" } }

fn product(factors: [Size]) -> Size? {
  var total: Size = 1
  for factor in factors { total = try Size.of(try total.checked_mul(factor)) }
  total
}

fn Draft.page(self, size: Count) -> Page {
  spans = @reserved.map(reserved => {
    end = reserved.offset + reserved.size
    if end > size {
      fail Mistake { line: reserved.line, message: "these bytes go past the end of the page" }
    }

    Span { start: reserved.offset, end }
  })

  Page.with_reserved(size, spans) else fail Mistake { message: "the whole page is reserved" }
}

fn add_bank(edit board: Board, draft: DraftBank) {
  line = draft.line
  if draft.chips.is_empty() { fail Mistake { line, message: "this bank has no chips" } }
  if board.chip_capacity() % draft.run != 0 {
    message = "the interleave has to divide a chip's {board.chip_capacity()} unreserved bytes"
    fail Mistake { line, message }
  }

  board.add_bank(draft.run, draft.chips)
}
