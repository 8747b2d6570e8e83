// Loads the files that describe a job, and opens the chips' readbacks.
import io
import ./bad_blocks { BadBlock }
import ./board { Board }
import ./board_file
import ./job { Job }
import ./lines { Mistake }
import ./links { Member }
import ./plan_report
import ./refusals { Refused }
import ./saved_plan
import ./section { Section }
import ./section_list { Entry }

// An input that can't be used. The message names the file.
pub data Invalid { message: Text }

// The firmware's files and the readbacks that have been opened, as each was then.
pub type Watch { files: List<Watched> }

type Watched { member: Member, when_opened: io.Stat }

pub fn Watch.new() -> Watch { Watch { files: [] } }

fn Watch.open(edit self, member: Member) -> io.File {
  if member.link_out() is some(link) {
    subject = if link == member.name { "it's" } else { "{member.folder.display()}/{link} is" }
    fail invalid(member.path, Mistake { message: "{subject} a link that leads out of its folder" })
  }

  file = member.open()
  @files.push(Watched { member, when_opened: file.stat() })
  file
}

// Call this just before giving an answer. If any file has been written to, replaced or removed, the
// reads may have caught it half written, or mixed two releases or two boards.
pub fn Watch.check_unchanged(self) fails Invalid {
  // A file may have been replaced by a link that can't be followed.
  for file in @files {
    if file.member.link_out() is not none { fail file.changed() }
  }

  for file in @files {
    is_unchanged = file.is_unchanged() catch e { fail Invalid { message: e.unquoted() } }
    if not is_unchanged { fail file.changed() }
  }
}

// A check has passed since the last file was opened.
pub spec fn has_found_no_change() -> Bool {
  after Watch.open(_, _) returned _ { Watch.check_unchanged returned _ }
}

fn Watched.changed(self) -> Invalid {
  Invalid { message: io.error(@member.path, :changed).unquoted() }
}

fn Watched.is_unchanged(self) -> Bool {
  now = io.stat(@member.path) else return false

  // sections.txt may be a named pipe, whose time moves on as its lines arrive.
  now.is_same_file(@when_opened) and (now.kind is :pipe or now == @when_opened)
}

pub fn load_board(path: Path) -> Board { parse_file(path, text => board_file.parse(text)) }

pub fn load_job(board_path: Path, firmware: Path, bad_blocks_path: Path, edit watch: Watch) -> Job {
  board = load_board(board_path)
  bad = parse_file(bad_blocks_path, text => bad_blocks.parse(text, board))
  entries = load_entries(list_in(firmware), edit watch)
  sections = entries.map(entry => load_section(firmware, entry, board.capacity(), bad, edit watch))
  Job(board, bad, sections)
}

fn list_in(firmware: Path) -> Member {
  Member(firmware, "sections.txt", pipe_path: "{firmware}/sections.txt")
}

fn load_entries(list: Member, edit watch: Watch) -> List<Entry> {
  text = watch.open(list).read_all().into_text() else fail io.error(list.path, :not_utf8)
  section_list.parse(text) catch mistake { fail invalid(list.path, mistake) }
}

fn load_section(
  firmware: Path,
  entry: Entry,
  capacity: Size,
  bad: [BadBlock],
  edit watch: Watch,
) -> Section {
  member = Member.resolve(firmware, entry.file) catch _ {
    message = "{entry.file} isn't inside the firmware's folder"
    fail invalid(list_in(firmware).path, Mistake { line: entry.line, message })
  }

  bytes = watch.open(member).read_all(capacity) catch io.Error { reason: :too_large, .. } {
    message = refusals.explain_too_large(entry, capacity, bad, () => io.stat(member.path)?.size)
    fail Refused { message }
  }

  // An empty file is far likelier to be a failed build than a section that anyone wants.
  if bytes.is_empty() {
    fail invalid(member.path, Mistake { message: "the file is empty" })
  }

  Section { name: entry.name, position: entry.position, bytes }
}

// Fails unless the saved plan has the sections where this job puts them.
pub fn check_plan(path: Path, job: Job) {
  claim succeeds == has_read_plan_of(job, path)

  if saved_plan.first_difference(io.read_text(path), plan_report.text(job)) is some(difference) {
    fail invalid(path, Mistake { message: difference.message() })
  }
}

// The file has been read, and its section lines were those of this job's plan.
pub spec fn has_read_plan_of(job: Job, path: Path) -> Bool {
  any io.read_text(from, _) returned text {
    from == path and saved_plan.have_same_sections(text, plan_report.text(job))
  }
}

// A file for each of a board's chips, in order.
pub type Readbacks { files: List<io.File> }

pub fn open_readbacks(folder: Path, board: Board, edit watch: Watch) -> Readbacks {
  files = board.chips.map(chip => {
    member = Member(folder, chip.file_name())
    file = watch.open(member)
    stat = file.stat()
    if stat.size != board.image_size() {
      message = "expected the whole chip's {board.image_size()} bytes, but found {stat.size}"
      fail invalid(member.path, Mistake { message })
    }

    file
  })

  Readbacks { files }
}

pub fn Readbacks.fetch(self, chip: Size, offset: Size, edit bytes: [u8]) fails Invalid {
  claim never uses files except [files.read]
  claim every contents: List<u8> {
    if succeeds and io.holds(@files[chip].name, contents) {
      bytes.is_empty() or appears_at(contents, bytes, offset)
    }
  }

  file = @files[chip]
  size = file.read_at(offset, edit bytes) catch e { fail Invalid { message: e.unquoted() } }
  if size < bytes.size { fail Invalid { message: file.error(:changed).unquoted() } }
}

fn parse_file<T: Owned>(path: Path, parse: fn(Str) -> T fails Mistake) -> T {
  text = io.read_text(path)
  parse(text) catch mistake { fail invalid(path, mistake) }
}

fn invalid(path: Path, mistake: Mistake) -> Invalid {
  line = if mistake.line is some(number) { ":{number}" } else { "" }
  Invalid { message: "{path.display()}{line}: {mistake.message}" }
}
