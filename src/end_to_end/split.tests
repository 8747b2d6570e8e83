// What split saves, and that it saves all of it or none.
import server/scenarios { CommandResult, read_file, read_file_bytes, run_command, write_file }
import ../main { bytes_of, failure, split_command, with_inputs }
import ./meddling { create_unless_taken, each_pause }
import ./samples

test "split writes the plan and an image for each chip" with scenarios {
  with_inputs(samples.basic, () => {
    expect run_command(split_command) == CommandResult { stdout: samples.basic.plan }
    expect read_file("out/plan.txt") == samples.basic.plan
    expect read_file_bytes("out/U1.bin") == bytes_of("A.C.........a.ce........")
    expect read_file_bytes("out/U2.bin")
      == bytes_of("B...........b.df........").map(byte => byte.rotate_left(4))
  })
}

test "a refused job writes nothing" with scenarios {
  with_inputs(samples.basic, () => {
    write_file("bad", "U1 0\nU2 none")
    expect run_command(split_command)
      == failure(3, "refused: fixed section boot lands in bad block 0 of U1")
    expect read_file("out/plan.txt") is none and read_file_bytes("out/U1.bin") is none
  })
}

test "split leaves a folder that has files in it alone" with scenarios {
  with_inputs(samples.basic, () => {
    expect run_command("split board fw bad --out fw")
      == failure(4, "can't save fw: it already exists")
    expect read_file("fw/boot.bin") == "ABC" and read_file_bytes("fw/U1.bin") is none
  })
}

test "whatever fails, all of the images appear or none do" with scenarios {
  with_inputs(samples.basic, () => scenarios.check_all_or_nothing(split_command))
}

test "two jobs that race for a folder don't mix their images" with scenarios {
  with_inputs(samples.basic, () => {
    write_file("other", "U1 2\nU2 1")
    scenarios.check_concurrent(split_command, "split board fw other --out out", busy: ["busy"])
  })
}

test "split doesn't replace a file that appears in its folder while it runs" with scenarios {
  with_inputs(samples.basic, () => {
    (split, rival_was_first) = each_pause(split_command)
      .run(() => run_command(split_command), () => create_unless_taken("out/U1.bin", "rival"))

    if rival_was_first == true {
      expect split == failure(4, "can't save out: it already exists")
      expect read_file("out/U1.bin") == "rival" and read_file_bytes("out/U2.bin") is none
    } else {
      expect split == CommandResult { stdout: samples.basic.plan }
    }
  })
}
