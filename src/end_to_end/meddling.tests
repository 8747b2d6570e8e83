// Ways for a test to act as another program would, while a command is running.
import file_details
import io
import sim
import server/scenarios { main_host, read_file_bytes, remove_file, write_file }

// A point just before one of a command's file operations.
pub type Pause { operation: Int, is_past_the_end: Bool }

// Returns a pause for each of the command's file operations, in order, and some to spare.
pub fn pauses_in(command: Str) -> List<Pause> {
  // These are round numbers above what a command does for the basic job. Only split saves a whole
  // folder. If a command comes to do more, `Pause.run` fails, and its number has to be raised.
  count = if command.starts_with("split") { 200 } else { 70 }
  List.filled_by(count, i => Pause { operation: i + 1, is_past_the_end: i + 1 == count })
}

// Runs the test once for each of those.
pub fn each_pause(command: Str) -> Pause {
  pauses = pauses_in(command)
  pauses[each(0..pauses.size)]
}

// Runs `command`, and `rival` during the pause. The second result is none if the command ended
// before it got there.
pub fn Pause.run<A, B>(
  self,
  command: concurrent fn() -> A,
  rival: concurrent fn() -> B,
) -> (A, B?) {
  results = sim.pause_at_file_operation(@operation, 1m, command, _ => rival())
  if @is_past_the_end { expect results.1 is none }  // So no operation was left out.
  results
}

pub type Change =
  | overwritten         // It's the same file, with other contents of the same size.
  | replaced            // It's another file, with other contents of the same size.
  | swapped_for_a_copy  // It's another file, with the same contents.
  | grown               // It gains a line ending.
  | shrunk              // It loses its last byte.
  | cut_short           // It keeps just five bytes, and those are different.
  | removed

// Changes one of the basic job's files or images. Only `cut_short` spoils a sound sections.txt.
pub fn change_file(file: Str, change: Change) {
  same = read_file_bytes(file) else panic("it's there")
  other = if file.ends_with("sections.txt") {
    same.replace("0x0", "0x1")
  } else {
    same.map(byte => ~byte)
  }

  if change is :replaced | :swapped_for_a_copy | :removed { remove_file(file) }
  match change {
    :overwritten | :replaced => write_file(file, other)
    :swapped_for_a_copy => write_file(file, same)
    :grown => write_file(file, concat([same, "\n"]))
    :shrunk => write_file(file, same[..same.size - 1])
    :cut_short => write_file(file, other[..5])
    :removed => {}
  }
}

pub fn create_unless_taken(file: Str, text: Str) -> Bool {
  is_free = read_file_bytes(file) is none
  if is_free { write_file(file, text) }
  is_free
}

// Makes `at` a link, in place of any file or link that's there.
pub fn link(at: Path, target: Path) {
  main_host().run_function(() => {
    io.remove(at)
    file_details.make_symlink(target, at)
  })
}
