// Finds links that lead out of an input's folder. The runtime refuses to follow them too, but with
// a paragraph of advice for programmers, so this follows them by hand, without looking outside.
import file_details
import io
import system

const most_links = 40  // Linux takes any more to be a loop.

// A file that has to be inside `folder`, where it's called `name`, such as a/b.bin.
pub data Member { folder: Path, name: Text, path: Path, may_leave_and_return: Bool = false }

// Returns the link that leads it out of its folder, which may be a folder on the way to it.
pub fn Member.link_out(self) -> Text? {
  // If the way is blocked before it leaves, opening the file will say why.
  link = try (first_link_out(@folder, @name) catch _ { none })
  if @may_leave_and_return and @ends_up_inside() { none } else { link }
}

fn Member.ends_up_inside(self) -> Bool {
  (below(io.real_path(@folder), io.real_path(@path)) is not none) catch _ { false }
}

fn first_link_out(folder: Path, name: Str) -> Text? {
  var reached = List<Text>(), links = 0, is_guess = false
  own_steps = steps_of(name)
  for done, own_step in own_steps {
    link = own_steps[..=done].join("/")
    var ahead: List<Text> = [own_step]  // The next step is last.
    while ahead.pop() is some(step) {
      if step == ".." {
        if reached.pop() is none { return link }
        continue
      }

      here = if reached.is_empty() { step } else { "{reached.join("/")}/{step}" }
      match file_details.metadata(try folder.inside(here), follow: false)?.kind {
        some(:folder) => reached.push(step)
        some(:link) if links < most_links => {
          links += 1
          target = target_of(folder, here)
          if not target.starts_with("/") {
            ahead.append(steps_of(target).reversed())
            continue
          }

          known = below(io.real_path(folder), target) else below(folder.display(), target)
          is_guess = is_guess or known is none
          steps = (known else guess_below(folder, target)) else return link
          ahead.append(steps.reversed())
          reached.clear()
        }
        none | some(:link) if is_guess => return link  // It led nowhere, so the guess was wrong.
        else => return none
      }
    }
  }

  none
}

fn target_of(folder: Path, link: Str) -> Text {
  system.decode_file_name(file_details.link_target_in(io.Folder.open_to_read(folder), link))
}

// Returns the rest of an absolute path, if it begins with that of the folder.
fn below(folder: Str, path: Str) -> List<Text>? {
  (start, steps) = (steps_of(folder), steps_of(path))
  if not folder.starts_with("/") or steps.first_items(start.size) != start { return none }
  steps[start.size..]
}

// If the folder is given as a link such as `current`, the runtime also follows a link to
// $PWD/current/FILE. Our limits don't let us look up $PWD, so any start is taken for it.
fn guess_below(folder: Path, path: Str) -> List<Text>? {
  (given, steps) = (steps_of(folder.display()), steps_of(path))
  is_real = steps_of(io.real_path(folder)).last_items(given.size) == given
  if is_real or folder.display().starts_with("/") { return none }

  for end in reverse 0..=steps.size {
    if steps[..end].last_items(given.size) == given { return steps[end..] }
  }

  none
}

fn steps_of(path: Str) -> List<Text> {
  path.split('/').filter(step => step is not "" | ".").map(step => Text(step))
}
