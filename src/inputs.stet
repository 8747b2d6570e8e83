// Loads the files that describe a job.
import io
import ./bad_blocks { BadBlock }
import ./board { Board }
import ./board_file
import ./invalid { Invalid }
import ./job { Job }
import ./lines { Mistake }
import ./links { Member }
import ./refusals { Refused }
import ./section { Section }
import ./section_list { Entry }
import ./watch { Watch }

pub fn load_board(path: Path) -> Board { parse_file(path, text => board_file.parse(text)) }

pub fn load_job(board_path: Path, firmware: Path, bad_blocks_path: Path, edit watch: Watch) -> Job {
  board = load_board(board_path)
  bad = parse_file(bad_blocks_path, text => bad_blocks.parse(text, board))
  entries = load_entries(list_in(firmware), edit watch)
  sections = entries.map(entry => load_section(firmware, entry, board.capacity(), bad, edit watch))
  Job(board, bad, sections)
}

fn list_in(firmware: Path) -> Member {
  Member(firmware, "sections.txt", pipe_path: "{firmware}/sections.txt")
}

fn load_entries(list: Member, edit watch: Watch) -> List<Entry> {
  text = watch.open(list).read_all().into_text() else fail io.error(list.path, :not_utf8)
  section_list.parse(text) catch mistake { fail Invalid(list.path, mistake) }
}

fn load_section(
  firmware: Path,
  entry: Entry,
  capacity: Size,
  bad: [BadBlock],
  edit watch: Watch,
) -> Section {
  member = Member.resolve(firmware, entry.file) catch _ {
    message = "{entry.file} isn't inside the firmware's folder"
    fail Invalid(list_in(firmware).path, Mistake { line: entry.line, message })
  }

  bytes = watch.open(member).read_all(capacity) catch io.Error { reason: :too_large, .. } {
    message = refusals.explain_too_large(entry, capacity, bad, () => io.stat(member.path)?.size)
    fail Refused { message }
  }

  // An empty file is far likelier to be a failed build than a section that anyone wants.
  if bytes.is_empty() {
    fail Invalid(member.path, Mistake { message: "the file is empty" })
  }

  Section { name: entry.name, position: entry.position, bytes }
}

fn parse_file<T: Owned>(path: Path, parse: fn(Str) -> T fails Mistake) -> T {
  text = io.read_text(path)
  parse(text) catch mistake { fail Invalid(path, mistake) }
}
