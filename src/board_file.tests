const geometry = "page-size 8\npages-per-block 2\nblocks 4\n"

fn mistake_in(text: Str) -> Text {
  _ = parse(text) catch e { return "{e.line else 0}: {e.message}" }
  "accepted"
}

test "a board with every kind of line" {
  board = parse("""
    page-size 2112  # with its spare area
    pages-per-block 64
    blocks 1K
    reserve 64 at 0x800
    fill 0xa5
    bank
      chip boot
    bank interleave 2
      chip U1 wires 7 6 5 4 3 2 1 0
      chip U2
    """)

  expect board.image_size() == 132 << 20 and board.capacity() == 384 << 20
  expect board.chips.map(chip => chip.name) == ["boot", "U1", "U2"]
  expect board.chips.map(chip => chip.wiring.to_chip(1)) == [1, 0x80, 1]
  expect board.chips.map(chip => chip.lane().address_of(2)) == [2, 0x800_0004, 0x800_0006]
}

test "a wrong line is refused by its number" {
  cases = [
    ("colour red", "4: expected page-size, pages-per-block, blocks, reserve, fill, bank or chip"),
    ("reserve 4", "4: expected reserve BYTES at OFFSET"),
    ("blocks 4", "4: blocks is given twice"),
    ("fill", "4: expected fill BYTE"),
    ("fill 0xde 0xad", "4: expected fill BYTE"),
    ("fill 0xff\nbank\nchip A\nfill 0xff", "7: fill is given twice"),
    ("chip A", "4: expected a bank before the first chip"),
    ("bank interleave 0", "4: expected a number above 0"),
    ("bank\nbank\nchip A", "4: this bank has no chips"),
    ("bank\nchip A\nbank\nchip a", "7: two chips are named a"),
    ("bank\nchip ../A", "5: expected a name of letters, digits, _ and -, but found \"../A\""),
    ("bank interleave 3\nchip A", "4: the interleave has to divide a chip's 64 unreserved bytes"),
    ("reserve 2 at 7\nbank\nchip A", "4: these bytes go past the end of the page"),
  ]

  for (text, mistake) in cases { expect mistake_in(geometry + text) == mistake }
}

test "a fill may stand anywhere, and is 0xff by default" {
  var board = "{geometry}bank\nchip A\nchip B".lines().map(line => "{line}\n")
  expect parse(board.join("")).fill == 0xff

  (word, fill) = each(("0", 0), ("0xa5", 0xa5), ("255", 255))
  board.insert(each(0..=6), "fill {word}\n")
  expect parse(board.join("")).fill == fill
}

test "a fill has to be a byte" {
  word = each("256", "0x100", "1K", "99999999999999999999", "-1", "trap")
  expect mistake_in("fill {word}\n{geometry}bank\nchip A")
    == "1: expected a number from 0 to 255, but found \"{word}\""
}

test "wires have to reach every pin" {
  pins = each("", "0 1 2 3 4 5 6", "0 1 2 3 4 5 6 6", "1 2 3 4 5 6 7 8", "0 1 2 3 4 5 6 7 0")
  expect mistake_in("{geometry}bank\nchip A wires {pins}")
    == "5: expected each of the pins 0 to 7 once"
}

test "a board that's incomplete or impossible is refused" {
  expect mistake_in("") == "0: there's no page-size line"
  expect mistake_in(geometry) == "0: there's no bank line"
  expect mistake_in("{geometry}reserve 8 at 0\nbank\nchip A") == "0: the whole page is reserved"
  expect mistake_in("page-size 1G\npages-per-block 1G\nblocks 1G\nbank\nchip A")
    == "0: the chips add up to more than 2^56 bytes"
}
