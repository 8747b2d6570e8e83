// Saves what split, join and extract put out.
import error
import file_changes
import file_details
import file_trees
import io
import system
import ./board { Board }
import ./hidden_folder
import ./image
import ./invalid { Invalid }
import ./job { Job }
import ./plan_report
import ./readback
import ./readback_files { Readbacks }
import ./watch { Watch }

pub data NotSaved { message: Text }

// The folder appears whole or not at all, so that nobody programs a board from a mix of two jobs.
pub fn save_images(job: Job, folder: Path, watch: Watch) {
  options = system.TreeOptions {
    max_total_bytes: Size.largest(),
    mode: 0o666,
    allow_empty_target: true,
  }

  file_trees.save_tree_with(folder, options, (edit tree) => {
    tree.add_file("plan.txt", add => add(plan_report.text(job)))
    for i, chip in job.board.chips {
      tree.add_file(chip.file_name(), add => image.render(job, i, (_, piece) => add(piece)))
    }

    // Syncing can take seconds, so it's done before the last look, and not left until after it.
    hidden_folder.sync(folder) catch e { fail e.error() }
    watch.check_unchanged()
  }) catch error.Error(e) {
    reason = if hidden_folder.in_the_way(folder, e) is some(hidden) {
      "it's busy, as the hidden folder {hidden} is in the way: remove it if no other split is running"
    } else {
      "{e.reason}"
    }

    fail NotSaved { message: "{folder.display()}: {reason}" }
  }
}

pub fn save_joined(board: Board, folder: Path, out: Path, edit watch: Watch) {
  save_from_readbacks(board, folder, out, edit watch, (readbacks, add) => {
    readback.join(board, readbacks, add)
  })
}

pub fn save_section(job: Job, name: Str, folder: Path, out: Path, edit watch: Watch) {
  i = job.sections.find_where(each => each.name == name)
    else fail Invalid { message: "the firmware has no section named {name}" }

  save_from_readbacks(job.board, folder, out, edit watch, (readbacks, add) => {
    readback.extract(job, i, readbacks, add)
  })
}

fn save_from_readbacks(
  board: Board,
  folder: Path,
  out: Path,
  edit watch: Watch,
  write: fn(Readbacks, fn([u8]) fails io.Error) fails Invalid | io.Error,
) {
  readbacks = readback_files.open(folder, board, edit watch)
  save_new_with(out, watch, add => write(readbacks, add)) catch io.Error(e) {
    fail NotSaved { message: "{out.display()}: {e.reason}" }
  }
}

// The file appears whole or not at all. The rename that names it fails if the name is taken, so it
// can't replace an input, or a file that another program made while this one was being written.
pub fn save_new_with(
  path: Path,
  watch: Watch,
  write: fn(fn([u8]) fails io.Error) fails Invalid | io.Error,
) {
  // This look only saves writing a large file for nothing.
  if io.exists(path) { fail io.error(path, :exists) }

  options = file_changes.SaveOptions { mode: 0o666, overwrite: :nothing }
  file_details.with_parent(path, (folder, name) => {
    file_changes.with_uncommitted_file_in(folder, name, options, pending => {
      var size = 0
      write(bytes => {
        pending.file.write_at(size, bytes) catch reason { fail io.error(path, reason) }
        size += bytes.size
      })

      // As in save_images, the slow sync comes before the last look.
      pending.file.sync() catch reason { fail io.error(path, reason) }
      watch.check_unchanged()
      pending.commit()
    })
  })
}
