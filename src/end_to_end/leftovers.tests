// What split does about a hidden folder that another split has made.
import file_details
import io
import server/scenarios {
  CommandResult, main_host, read_file, read_file_bytes, run_command, write_file,
}
import ../main { bytes_of, failure, split_command, with_inputs }
import ./meddling { each_pause }
import ./samples

// Leaves what a user's interrupted split would. The program runs as user 0.
fn leave_hidden_folder(folder: Path, mode: Int, user: Int = 1234) {
  write_file("{folder}/.partial-tree-1/U1.bin", "theirs")
  main_host().run_function(() => {
    file_details.chmod(folder, mode)
    file_details.chown(folder, user, none)
  })
}

fn in_the_way(out: Str, hidden: Str) -> CommandResult {
  advice = "remove it if no other split is running"
  failure(4, "can't save {out}: it's busy, as the hidden folder {hidden} is in the way: {advice}")
}

test "split names another user's leftover, and says what to do" with scenarios {
  with_inputs(samples.basic, () => {
    leave_hidden_folder(".partial-tree-of-out", 0o700)
    expect run_command(split_command) == in_the_way("out", ".partial-tree-of-out")
  })
}

test "after any leftover, split saves the images or names what to remove" with scenarios {
  places: List<(Str, Path)> = [
    ("out", ".partial-tree-of-out"),
    ("out//", ".partial-tree-of-out"),
    ("./out", "./.partial-tree-of-out"),
    ("lot/7/out/", "lot/7/.partial-tree-of-out"),
  ]

  (out, hidden) = places[each(0..places.size)]
  command = "split board fw bad --out {out}"
  with_inputs(samples.basic, () => {
    leave_hidden_folder(hidden, each(0o700, 0o755, 0o770, 0o777), each(0, 1234))
    var split = run_command(command)
    if split.exit_code != 0 {
      expect split == in_the_way(out, hidden.display())
      expect read_file("{hidden}/.partial-tree-1/U1.bin") == "theirs"
      main_host().run_function(() => io.remove_tree(hidden))
      split = run_command(command)
    }

    expect split == CommandResult { stdout: samples.basic.plan }
  })
}

test "a split that's still running keeps its work" with scenarios {
  with_inputs(samples.basic, () => {
    (first, second) = each_pause(split_command)
      .run(() => run_command(split_command), () => run_command(split_command))

    if second is some(rival) and rival.stderr.contains("busy") {
      expect rival == in_the_way("out", ".partial-tree-of-out")
      expect first == CommandResult { stdout: samples.basic.plan }
    }

    expect read_file_bytes("out/U1.bin") == bytes_of("A.C.........a.ce........")
  })
}
