// The two commands that save a file from the readbacks.
import server/scenarios { CommandResult, read_file, read_file_bytes, run_command, write_file }
import ../main { bytes_of, extract_command, failure, verify_with_plan, with_images }
import ./meddling { create_unless_taken, each_pause }
import ./samples

const memory_picture = "ABC.............abcdef.........."

test "join gives back the firmware at its addresses" with scenarios {
  with_images(samples.basic, () => {
    expect run_command("join board out --out flat") == CommandResult {}
    expect read_file_bytes("flat") == bytes_of(memory_picture)
  })
}

test "extract saves what the chips hold, for any kind of section" with scenarios {
  (name, contents) = each(("root", "root-fs-v1.0"), ("boot", "BOOT"), ("cfg", "config"))
  with_images(samples.partitioned, () => {
    write_file("fw/root.bin", "root-fs-v3.0")
    expect run_command("extract board fw bad out {name} --out got") == CommandResult {}
    expect read_file("got") == contents

    write_file("fw/root.bin", "root-fs-v1.0")
    expect run_command(verify_with_plan) == CommandResult { stdout: "U1: ok\nU2: ok\n" }
  })
}

test "extract needs a section's name, but a refusal comes first" with scenarios {
  command = "extract board fw bad {each("out", "nowhere")} Root --out {each("got", "board")}"
  with_images(samples.partitioned, () => {
    expect run_command(command) == failure(2, "the firmware has no section named Root")
    write_file("bad", "U1 0\nU2 none\n")
    expect run_command(command)
      == failure(3, "refused: fixed section boot lands in bad block 0 of U1")
    expect read_file("got") is none
  })
}

test "a readback of the wrong size is refused" with scenarios {
  size = each(0, 23, 25)
  with_images(samples.basic, () => {
    write_file("out/U2.bin", "x".repeat(size))
    expect run_command(each("join board out --out flat", extract_command))
      == failure(2, "out/U2.bin: expected the whole chip's 24 bytes, but found {size}")
  })
}

test "join doesn't replace a file" with scenarios {
  with_images(samples.basic, () => {
    expect run_command("join board out --out out/U1.bin")
      == failure(4, "can't save out/U1.bin: it already exists")
  })
}

test "neither join nor extract replaces a file that appears while it runs" with scenarios {
  with_images(samples.basic, () => {
    (command, picture) =
      each(("join board out --out flat", memory_picture), (extract_command, "abcdef"))
    (joined, rival_was_first) = each_pause(command)
      .run(() => run_command(command), () => create_unless_taken("flat", "rival"))

    if rival_was_first == true {
      expect joined == failure(4, "can't save flat: it already exists")
      expect read_file("flat") == "rival"
    } else {
      expect joined == CommandResult {} and read_file_bytes("flat") == bytes_of(picture)
    }
  })
}

test "of two joins that race for a file, one is refused" with scenarios {
  with_images(samples.basic, () => {
    write_file("other", samples.basic.board.replace("interleave 1", "interleave 2"))
    scenarios.check_concurrent("join board out --out flat", "join other out --out flat")
  })
}

test "whatever fails, join saves all of its file or none" with scenarios {
  with_images(samples.basic, () => { scenarios.check_all_or_nothing("join board out --out flat") })
}

test "whatever fails, extract saves all of its file or none" with scenarios {
  with_images(
    samples.partitioned,
    () => scenarios.check_all_or_nothing("extract board fw bad out root --out got"),
  )
}
