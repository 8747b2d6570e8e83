// Opens the chips' readbacks, and reads parts of them.
import io
import ./board { Board }
import ./invalid { Invalid }
import ./lines { Mistake }
import ./links { Member }
import ./readback { Source }
import ./watch { Watch }

// A file for each of a board's chips, in order.
pub type Readbacks { files: List<io.File> }

pub fn open(folder: Path, board: Board, edit watch: Watch) -> Readbacks {
  files = board.chips.map(chip => {
    member = Member(folder, chip.file_name())
    file = watch.open(member)
    stat = file.stat()
    if stat.size != board.image_size() {
      message = "expected the whole chip's {board.image_size()} bytes, but found {stat.size}"
      fail Invalid(member.path, Mistake { message })
    }

    file
  })

  Readbacks { files }
}

pub Readbacks is Source {
  fn fetch(self, chip: Size, offset: Size, edit bytes: [u8]) fails Invalid {
    claim never uses files except [files.read]
    claim every contents: List<u8> {
      if succeeds and io.holds(@files[chip].name, contents) {
        bytes.is_empty() or appears_at(contents, bytes, offset)
      }
    }

    file = @files[chip]
    size = file.read_at(offset, edit bytes) catch e { fail Invalid { message: e.unquoted() } }
    if size < bytes.size { fail Invalid { message: file.error(:changed).unquoted() } }
  }
}
