// Firmware and readbacks that change while a command is running.
import server/scenarios { CommandResult, read_file, read_file_bytes, run_command, write_file }
import ../main {
  extract_command, failure, flip_bits, split_command, verify_with_plan, with_images, with_inputs,
}
import ./meddling { Change, change_file, each_pause, link, pauses_in }
import ./samples

const changed = "it has changed since it was read"

// Returns what a command printed and what it saved. OUT in the command stands for `out`, a new
// name.
fn answer_to(command: Str, out: Str) -> (CommandResult, List<u8>?) {
  printed = run_command(command.replace("OUT", out))
  (printed, read_file_bytes("{out}/U1.bin") else read_file_bytes(out))
}

// Changes the file before each of the command's file operations in turn. Until the file is opened,
// the answer is about its new contents. From then on the command has to stop, apart from during its
// `last_steps`, in which it takes its last look at the files and gives any output its name.
fn expect_change_is_noticed(command: Str, last_steps: Int, file: Str, change: Change) {
  original = read_file(file) else panic("the firmware has the file")
  before = answer_to(command, "before")
  change_file(file, change)
  after = answer_to(command, "after")

  var refusals = 0, misses = 0
  for i, pause in pauses_in(command) {
    write_file(file, original)
    (during, rival) =
      pause.run(() => answer_to(command, "during{i}"), () => change_file(file, change))

    if rival is none { break }
    if during == (failure(2, "{file}: {changed}"), none) {
      expect misses == 0
      refusals += 1
    } else if refusals > 0 or during != after {
      expect during == before
      misses += 1
    }
  }

  expect refusals > 0 and misses <= last_steps
}

test "split doesn't save a section that's still being written" with scenarios {
  operations_to_load = 29  // It has read the firmware after this many file operations.
  with_inputs(samples.basic, () => {
    write_file("fw/kernel.bin", "abc")
    pause = pauses_in(split_command)[operations_to_load]
    (split, _) =
      pause.run(() => run_command(split_command), () => write_file("fw/kernel.bin", "abcdef"))

    expect split == failure(2, "fw/kernel.bin: {changed}")
    expect read_file("out/plan.txt") is none
  })
}

test "neither split nor verify mixes two releases when the folder is switched" with scenarios {
  with_images(samples.basic, () => {
    // out has the old release's kernel and the new one's boot.
    for (release, kernel, boot) in [("old", "abcdef", "OLD"), ("new", "uvwxyz", "ABC")] {
      write_file("{release}/sections.txt", read_file("fw/sections.txt") else panic("it's there"))
      write_file("{release}/kernel.bin", kernel)
      write_file("{release}/boot.bin", boot)
    }

    link("current", "old")
    command = each("split board current bad --out again", "verify board current bad out")
    (answer, _) = each_pause(command).run(() => run_command(command), () => link("current", "new"))
    expect answer.stdout != "U1: ok\nU2: ok\n"
    expect read_file_bytes("again/U1.bin") != read_file_bytes("out/U1.bin")
  })
}

test "every command stops if a file of the firmware changes before its answer" with scenarios {
  // The last look takes one step for each file, in the order that they were opened. So once it has
  // passed sections.txt, it has the two sections left, and the two readbacks if there are any.
  (sections, readbacks) = (2, 2)

  // After that, std takes this many steps to name an output and sync it. These were measured, so
  // another release of Stet may change them.
  (naming_a_folder, naming_a_file) = (48, 7)

  (command, last_steps) = each(
    ("plan board fw bad", sections),
    ("split board fw bad --out OUT", sections + naming_a_folder),
    ("verify board fw bad out --plan out/plan.txt", sections + readbacks),
    ("extract board fw bad out kernel --out OUT", sections + readbacks + naming_a_file),
  )

  file = each("fw/sections.txt", "fw/kernel.bin", "fw/boot.bin")
  change: Change = each(:overwritten, :grown, :shrunk, :swapped_for_a_copy, :removed)
  with_images(samples.basic, () => expect_change_is_noticed(command, last_steps, file, change))
}

test "a change is noticed even while a slow disk syncs the output" with scenarios {
  with_images(samples.basic, () => {
    scenarios.set_disk_fault(:slow(10s))
    process = scenarios.start_command(each("split board fw bad --out flat", extract_command))
    scenarios.wait(5s)
    change_file("fw/boot.bin", :grown)
    scenarios.set_disk_fault(:ok)
    expect process.wait_for_exit(1m) == 2 and process.stdout() == ""
    expect process.stderr() == "chipsplit: fw/boot.bin: {changed}\n"
    expect read_file_bytes("flat") is none and read_file_bytes("flat/U1.bin") is none
  })
}

test "firmware that's being written isn't blamed on the job or the plan" with scenarios {
  (file, text) = each(
    ("fw/sections.txt", "kernel kernel.bin al"),
    ("fw/sections.txt", "kernel kernel.bin at 7"),
    ("fw/kernel.bin", ""),
    ("fw/kernel.bin", "abc"),
    ("fw/kernel.bin", "x".repeat(33)),
  )

  with_images(samples.basic, () => {
    write_file(file, text)

    // Each of these jobs fails with at most one more file open, which the last look has left.
    expect_change_is_noticed(verify_with_plan, last_steps: 1, file: file, change: :grown)
  })
}

test "verify doesn't pass a mix of two faulty boards' readbacks" with scenarios {
  with_images(samples.basic, () => {
    flip_bits("out/U2.bin", 0, 0x01)
    command = "verify board fw bad out"
    (verified, _) = each_pause(command).run(
      () => run_command(command),
      () => {
        // The next board's readbacks arrive, and its fault is on the other chip.
        flip_bits("out/U1.bin", 0, 0x01)
        flip_bits("out/U2.bin", 0, 0x01)
      },
    )

    expect verified.exit_code is 1 | 2
  })
}

test "an answer is about the readbacks as they were at one moment" with scenarios {
  command = each(
    "verify board fw bad out",
    "join board out --out OUT",
    "extract board fw bad out kernel --out OUT",
  )

  change: Change = each(:overwritten, :replaced, :cut_short, :removed)
  with_images(samples.basic, () => {
    before = answer_to(command, "before")
    (during, rival) = each_pause(command).run(
      () => answer_to(command, "during"),
      () => for file in ["out/U1.bin", "out/U2.bin"] { change_file(file, change) },
    )

    (printed, saved) = during
    is_refused = rival is not none
      and printed == CommandResult { exit_code: 2, stderr: printed.stderr }
      and printed.stderr.starts_with("chipsplit: out/U")
      and saved is none
    expect during == before or during == answer_to(command, "after") or is_refused
  })
}
