// Keeps an input inside its folder. It's the runtime that refuses a link that leads out, but with a
// paragraph of advice for programmers. So that we can say it in a line, this also follows links by
// hand, without looking outside.
import file_details
import io
import system

const most_links = 40  // Linux takes any more to be a loop.

// A file that has to be inside `folder`, where it's called `name`, such as a/b.bin. The runtime
// follows no link in `path` that leaves the folder, even one that comes back.
pub type Member {
  pub readonly folder: Path,
  pub readonly name: Text,
  pub readonly path: Path,
  pipe_path: Path? = none,
}

// The runtime confines the path because `name` is data. It wouldn't if it were written out here.
// It opens no pipe by such a path, so a file that may be one needs a written-out `pipe_path` too.
pub fn Member.new(folder: Path, name: Str, pipe_path: Path? = none) -> Member {
  Member { folder, name, path: "{folder}/{name}", pipe_path }
}

// Takes a path that a user wrote, such as ./a/b.bin.
pub fn Member.resolve(folder: Path, text: Str) -> Member {
  Member { folder, name: folder.relative_path_of(text), path: folder.resolve_inside(text) }
}

pub fn Member.open(self) -> io.File {
  pipe_path = @pipe_path else return io.open(@path)

  // This has to look first. Trying to open a pipe would wake its writer, and then lose its lines.
  if io.stat(@path)?.kind is none | some(:file | :folder) { return io.open(@path) }
  pipe = io.open(pipe_path)

  // That path isn't confined, so what it opened has to be what's inside the folder.
  if io.stat(@path)?.is_same_file(pipe.stat()) != true { fail io.error(@path, :changed) }
  pipe
}

// Returns the link that leads it out of its folder, which may be a folder on the way to it. If it
// can't tell, or the way is blocked before it leaves, that's left for opening the file to find.
pub fn Member.link_out(self) -> Text? {
  first_link_out(@folder, @name) catch _ { none }
}

// If there's a `guess`, it's taken to be an absolute path of the folder.
fn first_link_out(folder: Path, name: Str, guess: Text? = none) -> Text? {
  var reached = List<Text>(), links = 0
  own_steps = steps_of(name)
  for done, own_step in own_steps {
    link = own_steps[..=done].join("/")
    var ahead: List<Text> = [own_step]  // The next step is last.
    while ahead.pop() is some(step) {
      if step == ".." {
        if reached.pop() is none { return link }
        continue
      }

      here = if reached.is_empty() { step } else { "{reached.join("/")}/{step}" }
      path = try folder.inside(here)
      match file_details.metadata(path, follow: false)?.kind {
        some(:folder) => reached.push(step)
        some(:link) if links < most_links => {
          links += 1

          // This works in a folder that can't be listed. It only reads, so although check guesses
          // that it might edit, the limits mustn't be widened for it.
          target = system.decode_file_name(file_details.link_target(path))
          if not target.starts_with("/") {
            ahead.append(steps_of(target).reversed())
            continue
          }

          known =
            below(io.real_path(folder), target) else below(guess else folder.display(), target)
          if known is none and guess is none { return guess_link_out(folder, name, link, target) }
          steps = known else return link
          ahead.append(steps.reversed())
          reached.clear()
        }
        none | some(:link) if guess is not none => return link  // The guess led nowhere.
        else => return none
      }
    }
  }

  none
}

// Returns the rest of an absolute path, if it begins with that of the folder.
fn below(folder: Str, path: Str) -> List<Text>? {
  (start, steps) = (steps_of(folder), steps_of(path))
  if not folder.starts_with("/") or steps.first_items(start.size) != start { return none }
  steps[start.size..]
}

// If the folder is given as a link such as `current`, the runtime also follows a link to
// $PWD/current/FILE. Our limits don't let us look up $PWD, so each start of `target` that ends with
// the folder's name is tried. If one of them stays inside, the runtime has to decide.
fn guess_link_out(folder: Path, name: Str, link: Str, target: Str) -> Text? {
  if not may_need_guess(folder) { return link }

  (given, steps) = (steps_of(folder.display()), steps_of(target))
  var furthest = Text(link)
  for end in 0..=steps.size {
    if steps[..end].last_items(given.size) != given { continue }
    found = try first_link_out(folder, name, "/{steps[..end].join("/")}")
    if found.size > furthest.size { furthest = found }
  }

  furthest
}

// Whether the path is relative, and may go through a link. We can only look at its last name.
fn may_need_guess(folder: Path) -> Bool {
  names = steps_of(folder.display())
  if folder.display().starts_with("/") or names.is_empty() { return false }

  names.size > 1
    or folder.name() is none
    or file_details.metadata(folder, follow: false)?.kind is some(:link)
}

fn steps_of(path: Str) -> List<Text> {
  path.split('/').filter(step => step is not "" | ".").map(step => Text(step))
}
