// Reads the list of a firmware's sections. README.md gives the format.
import ./lines { Line, Mistake }
import ./partition { Partition }
import ./planner { Position }

pub data Entry { line: Int, name: Text, file: Text, position: Position }

pub fn parse(text: Str) -> List<Entry> fails Mistake {
  var entries = List<Entry>(), names = Set<Text>()
  for line in lines.split(text) {
    entry = parse_entry(line)
    if not names.add(entry.name) { fail line.mistake("two sections are named {entry.name}") }
    entries.push(entry)
  }

  if entries.is_empty() { fail Mistake { message: "there are no sections" } }
  entries
}

fn parse_entry(line: Line) -> Entry {
  position: Position = match line.words {
    // "a b#2 at 0" would otherwise be another file, and movable.
    [_, _] if line.touches_comment => fail line.mistake(
      "a file's name can't have a #, and a comment after one needs a space before it"
    )
    [_, _] => :movable(1)
    [_, _, "align", alignment] => :movable(line.count(alignment))
    [_, _, "at", address] => :fixed(line.size(address))
    [_, _, "partition", size, "at", start] =>
      :partition(Partition { size: line.count(size), start: line.size(start) })
    [_, _, "partition", size, "at", start, "spare", spare] => :partition(Partition {
      size: line.count(size),
      start: line.size(start),
      spare: line.size(spare),
    })
    else => fail line.mistake(
      "expected NAME FILE [at ADDRESS | align BYTES], "
        + "or NAME FILE partition BYTES at ADDRESS [spare BYTES]"
    )
  }

  Entry { line: line.number, name: line.name(line.words[0]), file: line.words[1], position }
}
