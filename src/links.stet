// Finds links that lead out of an input's folder. The runtime refuses to follow them too, but with
// a paragraph of advice for programmers, so this follows them by hand, without looking outside.
import file_details
import io
import system

const most_links = 40  // Linux takes any more to be a loop.

// A file that has to be inside `folder`, where it's called `name`, such as a/b.bin.
pub data Member { folder: Path, name: Text, path: Path, may_leave_and_return: Bool = false }

// Returns the link that leads it out of its folder, which may be a folder on the way to it.
pub fn Member.link_out(self) -> Text? {
  // If the way is blocked before it leaves, opening the file will say why.
  link = try (first_link_out(@folder, @name) catch _ { none })
  if @may_leave_and_return and @ends_up_inside() { none } else { link }
}

fn Member.ends_up_inside(self) -> Bool {
  (below(io.real_path(@folder), io.real_path(@path)) is not none) catch _ { false }
}

// If there's a `guess`, it's taken to be an absolute path of the folder.
fn first_link_out(folder: Path, name: Str, guess: Text? = none) -> Text? {
  var reached = List<Text>(), links = 0
  own_steps = steps_of(name)
  for done, own_step in own_steps {
    link = own_steps[..=done].join("/")
    var ahead: List<Text> = [own_step]  // The next step is last.
    while ahead.pop() is some(step) {
      if step == ".." {
        if reached.pop() is none { return link }
        continue
      }

      here = if reached.is_empty() { step } else { "{reached.join("/")}/{step}" }
      match file_details.metadata(try folder.inside(here), follow: false)?.kind {
        some(:folder) => reached.push(step)
        some(:link) if links < most_links => {
          links += 1
          target = target_of(folder, here)
          if not target.starts_with("/") {
            ahead.append(steps_of(target).reversed())
            continue
          }

          known =
            below(io.real_path(folder), target) else below(guess else folder.display(), target)
          if known is none and guess is none { return guess_link_out(folder, name, link, target) }
          steps = known else return link
          ahead.append(steps.reversed())
          reached.clear()
        }
        none | some(:link) if guess is not none => return link  // The guess led nowhere.
        else => return none
      }
    }
  }

  none
}

fn target_of(folder: Path, link: Str) -> Text {
  system.decode_file_name(file_details.link_target_in(io.Folder.open_to_read(folder), link))
}

// Returns the rest of an absolute path, if it begins with that of the folder.
fn below(folder: Str, path: Str) -> List<Text>? {
  (start, steps) = (steps_of(folder), steps_of(path))
  if not folder.starts_with("/") or steps.first_items(start.size) != start { return none }
  steps[start.size..]
}

// If the folder is given as a link such as `current`, the runtime also follows a link to
// $PWD/current/FILE. Our limits don't let us look up $PWD, so each start of `target` that ends with
// the folder's name is tried. If one of them stays inside, the runtime has to decide.
fn guess_link_out(folder: Path, name: Str, link: Str, target: Str) -> Text? {
  if not may_need_guess(folder) { return link }

  (given, steps) = (steps_of(folder.display()), steps_of(target))
  var furthest = Text(link)
  for end in 0..=steps.size {
    if steps[..end].last_items(given.size) != given { continue }
    found = try first_link_out(folder, name, "/{steps[..end].join("/")}")
    if found.size > furthest.size { furthest = found }
  }

  furthest
}

// Whether the path is relative, and may go through a link. We can only look at its last name.
fn may_need_guess(folder: Path) -> Bool {
  names = steps_of(folder.display())
  if folder.display().starts_with("/") or names.is_empty() { return false }

  names.size > 1
    or folder.name() is none
    or file_details.metadata(folder, follow: false)?.kind is some(:link)
}

fn steps_of(path: Str) -> List<Text> {
  path.split('/').filter(step => step is not "" | ".").map(step => Text(step))
}
