// Loads the files that describe a job, and opens the chips' readbacks.
import io
import ./bad_blocks { BadBlock }
import ./board { Board }
import ./board_file
import ./job { Job, Refused, Section, explain_shortage }
import ./lines { Mistake }
import ./partition { count_good }
import ./saved_plan
import ./section_list { Entry }

// An input that can't be used. The message names the file.
pub data Invalid { message: Text }

pub fn load_board(path: Path) -> Board { parse_file(path, text => board_file.parse(text)) }

pub fn load_job(board_path: Path, firmware: Path, bad_blocks_path: Path) -> Job {
  board = load_board(board_path)
  bad = parse_file(bad_blocks_path, text => bad_blocks.parse(text, board))
  entries = parse_file(list_in(firmware), text => section_list.parse(text))
  sections = entries.map(entry => load_section(firmware, entry, board.capacity(), bad))
  Job(board, bad, sections)
}

fn list_in(firmware: Path) -> Path { "{firmware}/sections.txt" }

fn load_section(firmware: Path, entry: Entry, capacity: Size, bad: [BadBlock]) -> Section {
  path = firmware.resolve_inside(entry.file) catch _ {
    message = "{entry.file} isn't inside the firmware's folder"
    fail invalid(list_in(firmware), Mistake { line: entry.line, message })
  }

  bytes = io.read(path, max_bytes: capacity) catch io.Error { reason: :too_large, .. } {
    fail Refused { message: explain_too_large(path, entry, capacity, bad) }
  }

  // An empty file is far likelier to be a failed build than a section that anyone wants.
  if bytes.is_empty() { fail invalid(path, Mistake { message: "the file is empty" }) }
  Section { name: entry.name, position: entry.position, bytes }
}

fn explain_too_large(path: Path, entry: Entry, capacity: Size, bad: [BadBlock]) -> Text {
  message = "section {entry.name} is larger than the whole board"
  if entry.position is :partition(partition)
      and partition.is_within(capacity)
      and io.stat(path) is some(stat)
      and stat.size.checked_add(partition.spare) is some(needed) {
    return "{message}: {explain_shortage(entry.name, count_good(partition.span(), bad), needed)}"
  }

  message
}

// Fails unless the saved plan has the sections where this job puts them.
pub fn check_plan(path: Path, job: Job) {
  claim succeeds == has_read_plan_of(job, path)

  if saved_plan.first_difference(io.read_text(path), job.plan_text()) is some(difference) {
    fail invalid(path, Mistake { message: difference.message() })
  }
}

// The file has been read, and its section lines were those of this job's plan.
pub spec fn has_read_plan_of(job: Job, path: Path) -> Bool {
  any io.read_text(from, _) returned text {
    from == path and saved_plan.have_same_sections(text, job.plan_text())
  }
}

// A file for each of a board's chips, in order.
pub type Readbacks { chips: List<Readback> }

type Readback { path: Path, file: io.File, when_opened: io.Stat }

pub fn open_readbacks(folder: Path, board: Board) -> Readbacks {
  chips = board.chips.map(chip => {
    path: Path = "{folder}/{chip.file_name()}"
    file = io.open(path)
    stat = file.stat()
    if stat.size != board.image_size() {
      message = "expected the whole chip's {board.image_size()} bytes, but found {stat.size}"
      fail invalid(path, Mistake { message })
    }

    Readback { path, file, when_opened: stat }
  })

  Readbacks { chips }
}

pub fn Readbacks.fetch(self, chip: Size, offset: Size, edit bytes: [u8]) fails Invalid {
  claim never uses files except [files.read]
  claim every contents: List<u8> {
    if succeeds and io.holds(@chips[chip].file.name, contents) {
      bytes.is_empty() or appears_at(contents, bytes, offset)
    }
  }

  file = @chips[chip].file
  size = file.read_at(offset, edit bytes) catch e { fail Invalid { message: e.unquoted() } }
  if size < bytes.size { fail changed(file) }
}

// Call this after the last fetch, and before giving an answer. If any readback has been written to
// or replaced, the fetches may have mixed two boards.
pub fn Readbacks.check_unchanged(self) fails Invalid {
  for chip in @chips {
    now = io.stat(chip.path) catch e { fail Invalid { message: e.unquoted() } }
    if now != chip.when_opened { fail changed(chip.file) }
  }
}

fn changed(file: io.File) -> Invalid { Invalid { message: file.error(:changed).unquoted() } }

fn parse_file<T: Owned>(path: Path, parse: fn(Str) -> T fails Mistake) -> T {
  text = io.read_text(path)
  parse(text) catch mistake { fail invalid(path, mistake) }
}

fn invalid(path: Path, mistake: Mistake) -> Invalid {
  line = if mistake.line is some(number) { ":{number}" } else { "" }
  Invalid { message: "{path.display()}{line}: {mistake.message}" }
}
