// `file_trees.save_tree_with` builds its output in a hidden folder beside it.
import error
import file_details
import io
import system
import unix { FileInfo }

const prefix = ".partial-tree-of-"

// An output with a longer name gets a folder that's named by a hash, which we can't work out.
const longest_name = 255 - prefix.size

// Makes all that's been written there durable. It does nothing if the folder isn't found.
pub fn sync(out: Path) fails io.Error {
  (parent, name) = find(out) else return
  parent.sync_tree(name)
}

// Returns the hidden folder's path, if that folder is why a save failed.
pub fn in_the_way(out: Path, failure: error.Error) -> Text? {
  name = if failure.code == "denied" and failure.subject.starts_with(".partial-tree-") {
    failure.subject
  } else if failure.code != "busy" {
    return none
  } else if (try out.name()).bytes.size > longest_name {
    ".partial-tree-…"
  } else {
    (try find(out)).1
  }

  path = out.display()
  (parent, last) = path.trim_end_chars("/").cut_last('/')
  if last is none { name } else { "{parent}/{name}" }
}

// Returns the folder that it's in, and its name. Errors are left for the save itself to report.
fn find(out: Path) -> (io.Folder, Text)? {
  name = "{prefix}{system.decode_file_name((try out.name()).bytes)}"

  // `file_details.with_parent` would open the output itself, if its path ends in a slash.
  :ok(handle) = FileInfo.open_parent(out, :manage) else return none
  parent = file_details.folder_of(io.File.of(handle, out.display())) catch _ { return none }
  if (parent.exists(name) catch _ { false }) { (parent, name) } else { none }
}
