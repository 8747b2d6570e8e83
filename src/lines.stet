// What the input files have in common: lines of words, with comments that begin with #.
import ./span { Count }

pub data Line {
  number: Int,
  words: List<Str>,
  touches_comment: Bool,  // There's no space between the last word and a #.
}

// Something wrong in an input file. One that's about the whole file has no line number.
pub data Mistake { line: Int? = none, message: Text }

const name_bytes = ascii_set_where(c => c.is_letter() or c.is_digit() or c is '_' | '-')

// Returns the lines that have any words. A line ends with LF, CR LF or CR, as it does in an editor.
pub fn split(text: Str) -> List<Line> {
  all_lines = text.trim_prefix("\u{feff}").lines().flat_map(line => line.split('\r').list())
  var lines = List<Line>()
  for index, line in all_lines {
    (content, comment) = line.cut('#')
    words = content.words().list()
    touches_comment = comment is not none and content.trim_end() == content
    if not words.is_empty() {
      lines.push(Line { number: index + 1, words, touches_comment })
    }
  }

  lines
}

pub fn Line.mistake(self, message: Str) -> Mistake { Mistake { line: @number, message } }

pub fn Line.size(self, word: Str) -> Size {
  parse_size(word) else fail @mistake(
    "expected a number up to 2^56, such as 2048, 0x800 or 2K, but found \"{word}\""
  )
}

pub fn Line.count(self, word: Str) -> Count {
  Count.of(@size(word)) else fail @mistake("expected a number above 0")
}

pub fn Line.name(self, word: Str) -> Text {
  if not word.bytes.all(c => name_bytes.has(c)) {
    fail @mistake("expected a name of letters, digits, _ and -, but found \"{word}\"")
  }

  word
}

pub fn parse_size(word: Str) -> Size? {
  if word.strip_prefix("0x") is some(digits) { return Size.of(try digits.parse_digits(16)) }

  unit = match try word.bytes.last() {
    'K' => 1 << 10
    'M' => 1 << 20
    'G' => 1 << 30
    else => return Size.of(try word.parse_digits(10))
  }

  number = try word.bytes[..word.size - 1].parse_digits(10)
  Size.of(try number.checked_mul(unit))
}
