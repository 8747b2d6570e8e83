// `file_trees.save_tree_with` builds its output in a hidden folder beside it.
import error
import file_details
import io
import system
import unix { FileInfo }

// Its name always begins with `common_prefix`, and is usually `prefix` and the output's name.
const common_prefix = ".partial-tree-"
const prefix = "{common_prefix}of-"

// An output with a longer name gets a folder that's named by a hash, which we can't work out.
const longest_name = 255 - prefix.size

// The ways that the hidden folder can stop a save, and the error's code for each.
table Obstacle | code: Str {
  // Another split is using it, or another user's split left it behind and it's still private. The
  // error names only the output.
  claimed      | "busy"
  // What has its name isn't a private folder. It may be a file, a link, or another user's leftover
  // that's been opened up to others. The error names it.
  unusable     | "denied"
}

// Makes all that's been written there durable. It does nothing if the folder isn't found.
pub fn sync(out: Path) fails io.Error {
  (parent, name) = find(out) else return
  parent.sync_tree(name)
}

// Returns the hidden folder's path, if that folder is why a save failed.
pub fn in_the_way(out: Path, failure: error.Error) -> Text? {
  name = match try obstacle_in(failure) {
    :unusable => failure.subject
    :claimed if (try out.name()).bytes.size > longest_name => "{common_prefix}…"
    :claimed => (try find(out)).1  // If there's no such folder, something else was busy.
  }

  path = out.display()
  (parent, last) = path.trim_end_chars("/").cut_last('/')
  if last is none { name } else { "{parent}/{name}" }
}

fn obstacle_in(failure: error.Error) -> Obstacle? {
  obstacle = try Obstacle.all.first_where(each => each.code == failure.code)

  // A save can be denied for other reasons, but then the error doesn't name the hidden folder.
  if obstacle is :unusable and not failure.subject.starts_with(common_prefix) { return none }
  obstacle
}

// Returns the folder that it's in, and its name. Errors are left for the save itself to report.
fn find(out: Path) -> (io.Folder, Text)? {
  name = "{prefix}{system.decode_file_name((try out.name()).bytes)}"

  // `file_details.with_parent` would open the output itself, if its path ends in a slash.
  :ok(handle) = FileInfo.open_parent(out, :manage) else return none
  parent = file_details.folder_of(io.File.of(handle, out.display())) catch _ { return none }
  if (parent.exists(name) catch _ { false }) { (parent, name) } else { none }
}
