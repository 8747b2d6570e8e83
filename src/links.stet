// Keeps an input inside its folder. It's the runtime that refuses a link that leads out, but with a
// paragraph of advice for programmers. So that we can say it in a line, this also follows links by
// hand, without looking outside.
import file_details
import io
import system

const most_links = 40  // Linux takes any more to be a loop.

// A file that has to be inside `folder`, where it's called `name`, such as a/b.bin. The runtime
// follows no link in `path` that leaves the folder, even one that comes back.
pub type Member {
  pub readonly folder: Path,
  pub readonly name: Text,
  pub readonly path: Path,
  pipe_path: Path? = none,
}

// The runtime confines the path because `name` is data. It wouldn't if it were written out here.
// It opens no pipe by such a path, so a file that may be one needs a written-out `pipe_path` too.
pub fn Member.new(folder: Path, name: Str, pipe_path: Path? = none) -> Member {
  Member { folder, name, path: "{folder}/{name}", pipe_path }
}

// Takes a path that a user wrote, such as ./a/b.bin.
pub fn Member.resolve(folder: Path, text: Str) -> Member {
  Member { folder, name: folder.relative_path_of(text), path: folder.resolve_inside(text) }
}

pub fn Member.open(self) -> io.File {
  pipe_path = @pipe_path else return io.open(@path)

  // This has to look first. Trying to open a pipe would wake its writer, and then lose its lines.
  if io.stat(@path)?.kind is none | some(:file | :folder) { return io.open(@path) }
  pipe = io.open(pipe_path)

  // That path isn't confined, so what it opened has to be what's inside the folder.
  if io.stat(@path)?.is_same_file(pipe.stat()) != true { fail io.error(@path, :changed) }
  pipe
}

// Where the links on the way to a member lead.
pub type Route =
  | stays_inside
  | leads_out(link: Text)  // The link is the member itself, or a folder on the way to it.
  | unknown                // That's left for opening the file to find.

pub fn Member.route(self) -> Route {
  match @walk(@folder.display()) catch _ { Ending.unreadable } {
    :inside => :stays_inside
    :above(link) => :leads_out(link)
    :elsewhere(link, target) => @route_by_guessing(link, target) catch _ { :unknown }
    :nowhere(_) | :unreadable => :unknown
  }
}

// If the folder is given as a link such as `current`, the runtime also follows a link to
// $PWD/current/FILE. So a `link` that seems to lead elsewhere only counts as leading out if no
// guess at the folder's path brings it to a file inside.
fn Member.route_by_guessing(self, link: Str, target: Str) -> Route {
  var furthest = Text(link)
  for guess in guesses_at(@folder, target) {
    match @walk(guess) {
      // The guess may be wrong, so the runtime has to decide.
      :inside | :unreadable => return :unknown
      :above(last) | :elsewhere(last, _) | :nowhere(last) => if last.size > furthest.size {
        furthest = last
      }
    }
  }

  :leads_out(furthest)
}

// Our limits don't let us look up $PWD, so this returns each start of an absolute `target` that
// ends with the folder's path as it was given.
fn guesses_at(folder: Path, target: Str) -> List<Text> {
  if not may_need_guess(folder) { return [] }

  (given, steps) = (steps_of(folder.display()), steps_of(target))
  var guesses = List<Text>()
  for end in 0..=steps.size {
    if steps[..end].last_items(given.size) == given { guesses.push("/{steps[..end].join("/")}") }
  }

  guesses
}

// Whether the path is relative, and may go through a link. We can only look at its last name.
fn may_need_guess(folder: Path) -> Bool {
  names = steps_of(folder.display())
  if folder.display().starts_with("/") or names.is_empty() { return false }

  names.size > 1
    or folder.name() is none
    or file_details.metadata(folder, follow: false)?.kind is some(:link)
}

// Where a walk from the folder ends. `link` is as much of the member's name as it had taken by
// then.
type Ending =
  | inside
  | above(link: Text)                    // A .. climbed out of the folder.
  | elsewhere(link: Text, target: Text)  // An absolute target didn't begin with the folder's path.
  | nowhere(link: Text)                  // A name was missing, or the links were a loop.
  | unreadable                           // A name couldn't be looked up.

// Follows the member's name a step at a time. An absolute target leads back to the folder if it
// begins with the folder's real path, or with `other_path`.
fn Member.walk(self, other_path: Str) -> Ending {
  var reached = List<Text>(), links = 0
  own_steps = steps_of(@name)
  for done, own_step in own_steps {
    link = own_steps[..=done].join("/")
    var ahead: List<Text> = [own_step]  // The next step is last.
    while ahead.pop() is some(step) {
      if step == ".." {
        if reached.pop() is none { return :above(link) }
        continue
      }

      here = if reached.is_empty() { step } else { "{reached.join("/")}/{step}" }
      path = @folder.inside(here) else return :unreadable
      match file_details.metadata(path, follow: false)?.kind {
        some(:folder) => reached.push(step)
        some(:link) if links < most_links => {
          links += 1
          target = target_of(path)
          if target.starts_with("/") {
            rest = below(io.real_path(@folder), target) else below(other_path, target)
            ahead.append((rest else return :elsewhere(link, target)).reversed())
            reached.clear()
          } else {
            ahead.append(steps_of(target).reversed())
          }
        }
        none | some(:link) => return :nowhere(link)
        else => return :inside  // It's a file, so the walk can go no further.
      }
    }
  }

  :inside
}

// Unlike `link_target_in`, this call works in a folder that can't be listed. It only reads, so
// although stet guesses that it might edit, the limits mustn't be widened for it.
fn target_of(link: Path) -> Text { system.decode_file_name(file_details.link_target(link)) }

// Returns the rest of an absolute path, if it begins with that of the folder.
fn below(folder: Str, path: Str) -> List<Text>? {
  (start, steps) = (steps_of(folder), steps_of(path))
  if not folder.starts_with("/") or steps.first_items(start.size) != start { return none }
  steps[start.size..]
}

fn steps_of(path: Str) -> List<Text> {
  path.split('/').filter(step => step is not "" | ".").map(step => Text(step))
}
