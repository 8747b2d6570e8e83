// Opens the inputs that are inside a folder, and notices if any of them changes during the run.
import io
import ./invalid { Invalid }
import ./lines { Mistake }
import ./links { Member }

// The firmware's files and the readbacks that have been opened, as each was then.
pub type Watch { files: List<Watched> }

type Watched { member: Member, when_opened: io.Stat }

pub fn Watch.new() -> Watch { Watch { files: [] } }

pub fn Watch.open(edit self, member: Member) -> io.File {
  if member.route() is :leads_out(link) {
    subject = if link == member.name { "it's" } else { "{member.folder.display()}/{link} is" }
    fail Invalid(member.path, Mistake { message: "{subject} a link that leads out of its folder" })
  }

  file = member.open()
  @files.push(Watched { member, when_opened: file.stat() })
  file
}

// Call this just before giving an answer. If any file has been written to, replaced or removed, the
// reads may have caught it half written, or mixed two releases or two boards.
pub fn Watch.check_unchanged(self) fails Invalid {
  // A file may have been replaced by a link that can't be followed.
  for file in @files {
    if file.member.route() is :leads_out(_) { fail file.changed() }
  }

  for file in @files {
    is_unchanged = file.is_unchanged() catch e { fail Invalid { message: e.unquoted() } }
    if not is_unchanged { fail file.changed() }
  }
}

// A check has passed since the last file was opened.
pub spec fn has_found_no_change() -> Bool {
  after Watch.open(_, _) returned _ { Watch.check_unchanged returned _ }
}

fn Watched.changed(self) -> Invalid {
  Invalid { message: io.error(@member.path, :changed).unquoted() }
}

fn Watched.is_unchanged(self) -> Bool {
  now = io.stat(@member.path) else return false

  // sections.txt may be a named pipe, whose time moves on as its lines arrive.
  now.is_same_file(@when_opened) and (now.kind is :pipe or now == @when_opened)
}
