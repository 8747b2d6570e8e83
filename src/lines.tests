test "comments, blank lines and what Windows adds are dropped" {
  lines = split("\u{feff}a  b\r\n\n  # note\n\tc#d")
  expect lines.map(line => (line.number, line.words.join(","))) == [(1, "a,b"), (4, "c")]
}

test "a number is decimal, hexadecimal or has a unit" {
  expect parse_size(each("2048", "0x800", "2K")) == 2048
  expect parse_size("3M") == 3 << 20 and parse_size("5G") == 5 << 30
  expect parse_size(each("", "K", "0x", "-1", "+1", "1.5K", "2k", "0x2K")) is none
  expect parse_size(each("0x100000000000001", "9999999999999G", "99999999999999999999")) is none
}
