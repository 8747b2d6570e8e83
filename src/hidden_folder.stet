// `file_trees.save_tree_with` builds its output in a hidden folder beside it.
import file_details
import io
import system
import unix { FileInfo }

// Makes all that's been written there durable. It does nothing if the folder isn't found.
pub fn sync(out: Path) fails io.Error {
  (parent, name) = find(out) else return
  parent.sync_tree(name)
}

// Returns the folder that it's in, and its name. It isn't found if the output's name is too long to
// be a part of its own. Errors are left for the save itself to report.
fn find(out: Path) -> (io.Folder, Text)? {
  name = ".partial-tree-of-{system.decode_file_name((try out.name()).bytes)}"

  // `file_details.with_parent` would open the output itself, if its path ends in a slash.
  :ok(handle) = FileInfo.open_parent(out, :manage) else return none
  parent = file_details.folder_of(io.File.of(handle, out.display())) catch _ { return none }
  if (parent.exists(name) catch _ { false }) { (parent, name) } else { none }
}
