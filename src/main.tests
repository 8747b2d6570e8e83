// What the tests in end_to_end/ share. They run the real main on a simulated machine.
import file_details
import io
import server/scenarios {
  CommandResult, main_host, read_file, read_file_bytes, run_command, write_file,
}
import ./end_to_end/meddling { Change, change_file, each_pause, link, pauses_in }
import ./end_to_end/samples { Sample }

pub const split_command = "split board fw bad --out out"
pub const extract_command = "extract board fw bad out kernel --out flat"
pub const verify_with_plan = "verify board fw bad out --plan out/plan.txt"

pub fn with_files(files: [(Str, [u8])], scene: fn()) {
  scenarios.run(main, autostart: false, files: files, scene)
}

// The job's inputs are called board, fw and bad.
pub fn with_inputs(job: Sample, scene: fn()) {
  var files: List<(Str, [u8])> = [("board", job.board), ("bad", job.bad_blocks)]
  for (path, text) in job.files { files.push((path, text)) }
  with_files(files, scene)
}

// The job has also been split into a folder called out.
pub fn with_images(job: Sample, scene: fn()) {
  with_inputs(job, () => {
    expect run_command(split_command) == CommandResult { stdout: job.plan }
    scene()
  })
}

pub fn failure(exit_code: Int, message: Str) -> CommandResult {
  CommandResult { exit_code, stderr: "chipsplit: {message}\n" }
}

pub fn different_plan(details: Str) -> CommandResult {
  failure(2, "out/plan.txt: the inputs give a different plan: {details}")
}

// A dot stands for an erased byte, and a star for a fill of 0xa5.
pub fn bytes_of(picture: Str) -> List<u8> {
  picture.bytes.map(c => if c == '.' { 0xff } else if c == '*' { 0xa5 } else { c })
}

pub fn flip_bits(file: Str, offset: Int, bits: u8) {
  var bytes = read_file_bytes(file) else panic("split wrote the file")
  bytes[offset] ^= bits
  write_file(file, bytes)
}

test "verify doesn't pass a mix of two faulty boards' readbacks" with scenarios {
  with_images(samples.basic, () => {
    flip_bits("out/U2.bin", 0, 0x01)
    command = "verify board fw bad out"
    (verified, _) = each_pause(command).run(
      () => run_command(command),
      () => {
        // The next board's readbacks arrive, and its fault is on the other chip.
        flip_bits("out/U1.bin", 0, 0x01)
        flip_bits("out/U2.bin", 0, 0x01)
      },
    )

    expect verified.exit_code is 1 | 2
  })
}

// Returns what a command printed and what it saved. OUT in the command stands for `out`, a new
// name.
fn answer_to(command: Str, out: Str) -> (CommandResult, List<u8>?) {
  printed = run_command(command.replace("OUT", out))
  (printed, read_file_bytes("{out}/U1.bin") else read_file_bytes(out))
}

test "an answer is about the readbacks as they were at one moment" with scenarios {
  command = each(
    "verify board fw bad out",
    "join board out --out OUT",
    "extract board fw bad out kernel --out OUT",
  )

  change: Change = each(:overwritten, :replaced, :cut_short, :removed)
  with_images(samples.basic, () => {
    before = answer_to(command, "before")
    (during, rival) = each_pause(command).run(
      () => answer_to(command, "during"),
      () => for file in ["out/U1.bin", "out/U2.bin"] { change_file(file, change) },
    )

    (printed, saved) = during
    is_refused = rival is not none
      and printed == CommandResult { exit_code: 2, stderr: printed.stderr }
      and printed.stderr.starts_with("chipsplit: out/U")
      and saved is none
    expect during == before or during == answer_to(command, "after") or is_refused
  })
}

fn leads_out(link_name: Str) -> CommandResult {
  failure(2, "{link_name}: it's a link that leads out of its folder")
}

test "a link out of its folder is refused in one line" with scenarios {
  file = each("fw/kernel.bin", "fw/sections.txt", "out/U2.bin")
  with_images(samples.basic, () => {
    write_file("outside", read_file_bytes(file) else panic("it's there"))
    link(system.any_path(file), "../outside")
    expect run_command("verify board fw bad out") == leads_out(file)
  })
}

// Moves a file or a folder, and leaves a link in its place.
fn move_and_link(from: Path, to: Path, target: Path) {
  main_host().run_function(() => {
    io.make_folders(to)  // This makes the folders above it.
    io.remove(to)
    io.rename(from, to)
  })

  link(from, target)
}

test "a link may name its folder by the link that the folder was given as" with scenarios {
  file = each("kernel.bin", "sections.txt")
  (folder, real) = each(("releases/fw", "real"), ("release", "fw/real"))
  with_inputs(samples.basic, () => {
    move_and_link("fw", system.any_path(folder), system.any_path(folder))
    move_and_link("fw/{file}", system.any_path("fw/{real}"), system.any_path("/here/fw/{real}"))
    expect run_command("plan board fw bad") == CommandResult { stdout: samples.basic.plan }
  })
}

const firmware_commands: List<Text> = [
  "plan board FW bad",
  "split board FW bad --out flat",
  "verify board FW bad out",
  "extract board FW bad out kernel --out flat",
]

fn has_saved() -> Bool { main_host().run_function(() => io.exists("flat")) }

test "sections.txt isn't read from another folder that has the same name" with scenarios {
  command = firmware_commands[each(0..firmware_commands.size)].replace("FW", "current")
  with_images(samples.basic, () => {
    link("current", "fw")
    write_file("fw/list.txt", "kernel kernel.bin at 0")
    write_file("other/current/list.txt", "kernel kernel.bin at 16")
    link("fw/sections.txt", "/here/other/current/list.txt")
    expect run_command(command) == failure(2, "current/sections.txt: access is denied")
    expect not has_saved()
  })
}

const unlisted = 0o111  // This is to a folder's owner what mode 711 is to other users.

fn set_mode(folder: Path, mode: Int) {
  main_host().run_function(() => file_details.chmod(folder, mode))
}

test "sections.txt isn't read from outside a folder that can't be listed" with scenarios {
  command = firmware_commands[each(0..firmware_commands.size)].replace("FW", "fw")
  with_images(samples.basic, () => {
    write_file("outside", "kernel kernel.bin at 16")
    link("fw/sections.txt", "../outside")
    set_mode("fw", unlisted)
    expect run_command(command) == leads_out("fw/sections.txt")
    expect not has_saved()
  })
}

test "a folder's own files are used, and not their namesakes elsewhere" with scenarios {
  files: List<(Str, [u8])> = [
    ("board", "page-size 8\npages-per-block 1\nblocks 4\nbank\nchip U1\n"),
    ("bad", "U1 none\n"),
    ("current/boot.bin", "boot\n"),
    ("current/list.txt", "boot boot.bin at 0\n"),
    ("other/current/boot.bin", "other\n"),
    ("other/current/list.txt", "boot boot.bin at 16\n"),
  ]

  with_files(files, () => {
    plan = "plan board current bad"
    expect run_command(plan) == failure(2, "current/sections.txt: no such file or folder")

    write_file("current/sections.txt", "boot ../other/current/boot.bin at 0\n")
    message = "../other/current/boot.bin isn't inside the firmware's folder"
    expect run_command(plan) == failure(2, "current/sections.txt:1: {message}")

    write_file("current/sections.txt", "boot boot.bin at 8\n")
    one_section = """
      0x00000008-0x0000000c  fixed   boot  5 bytes
      5 of 32 usable bytes are taken, with 0 bad blocks

      """
    expect run_command(plan) == CommandResult { stdout: one_section }
    expect run_command("plan board current/. bad") == CommandResult { stdout: one_section }

    write_file("bad", "U1 1\n")
    write_file("current/sections.txt", "boot boot.bin at 0\ncfg etc/cfg.bin\n")
    write_file("current/etc/cfg.bin", "config")
    two_sections = """
      0x00000000-0x00000004  fixed   boot  5 bytes
      0x00000010-0x00000015  placed  cfg   6 bytes
      11 of 24 usable bytes are taken, with 1 bad block

      """
    expect run_command("split board ./current/ bad --out images")
      == CommandResult { stdout: two_sections }
    expect run_command("verify board current bad images --plan images/plan.txt")
      == CommandResult { stdout: "U1: ok\n" }
  })
}

// Each kind of file that has to be inside its folder.
fn any_member() -> (Str, Str) {
  each(("fw", "sections.txt"), ("fw", "kernel.bin"), ("out", "U2.bin"))
}

test "a link is followed just if it stays in its folder, however that's given" with scenarios {
  (folder, file) = any_member()
  given = each("F", "F/", "./F", "F/.", "F/sub/..", "/here/F", "current", "/here/current")
    .replace("F", folder)
  command = "verify board fw bad out".replace(folder, given)
  inside = ["real", "sub/../real", "/here/{folder}/real"]
  outside = [
    "../outside",
    "/here/outside",
    "/here/other/current/real",
    "/here/other/{folder}/real",
    "../{folder}/real",
    "../current/real",
    "/here/alias/{folder}/real",
  ]

  mode = each(0o755, unlisted)
  with_images(samples.basic, () => {
    // These are all sound, so a link that's followed passes.
    contents = read_file_bytes("{folder}/{file}") else panic("it's there")
    for name in ["real", "sub/real"] { write_file("{folder}/{name}", contents) }
    for name in ["current", folder] { write_file("other/{name}/real", contents) }
    write_file("outside", contents)
    link("current", system.any_path(folder))
    link("alias", "/here")

    for target in inside[..] + outside {
      set_mode(system.any_path(folder), 0o755)
      link(system.any_path("{folder}/{file}"), system.any_path(target))
      set_mode(system.any_path(folder), mode)
      answer = run_command(command)
      if inside.has(target) {
        expect answer == CommandResult { stdout: "U1: ok\nU2: ok\n" }
      } else {
        expect answer.exit_code == 2 and answer.stdout == "" and answer.stderr.contains("/{file}: ")
      }
    }
  })
}

// A later look would find the link and stop the job, but by then it would have been followed.
test "nothing outside is opened, whenever a file becomes a link to it" with scenarios {
  (folder, file) = any_member()
  path = "{folder}/{file}"
  command = "verify board fw bad out"
  pause = each_pause(command)
  with_images(samples.basic, () => {
    contents = read_file_bytes(path) else panic("it's there")
    write_file("outside", contents)
    answers = ["../outside", "../nothing"].map(target => {
      main_host().run_function(() => io.remove(system.any_path(path)))
      write_file(path, contents)
      pause.run(
        () => run_command(command),
        () => link(system.any_path(path), system.any_path(target)),
      )
    })

    expect answers[0].0 == answers[1].0
  })
}

const changed = "it has changed since it was read"

test "split doesn't save a section that's still being written" with scenarios {
  operations_to_load = 29  // It has read the firmware after this many file operations.
  with_inputs(samples.basic, () => {
    write_file("fw/kernel.bin", "abc")
    pause = pauses_in(split_command)[operations_to_load]
    (split, _) =
      pause.run(() => run_command(split_command), () => write_file("fw/kernel.bin", "abcdef"))

    expect split == failure(2, "fw/kernel.bin: {changed}")
    expect read_file("out/plan.txt") is none
  })
}

test "neither split nor verify mixes two releases when the folder is switched" with scenarios {
  with_images(samples.basic, () => {
    // out has the old release's kernel and the new one's boot.
    for (release, kernel, boot) in [("old", "abcdef", "OLD"), ("new", "uvwxyz", "ABC")] {
      write_file("{release}/sections.txt", read_file("fw/sections.txt") else panic("it's there"))
      write_file("{release}/kernel.bin", kernel)
      write_file("{release}/boot.bin", boot)
    }

    link("current", "old")
    command = each("split board current bad --out again", "verify board current bad out")
    (answer, _) = each_pause(command).run(() => run_command(command), () => link("current", "new"))
    expect answer.stdout != "U1: ok\nU2: ok\n"
    expect read_file_bytes("again/U1.bin") != read_file_bytes("out/U1.bin")
  })
}

// Changes the file before each of the command's file operations in turn. Until the file is opened,
// the answer is about its new contents. From then on the command has to stop, apart from during its
// `last_steps`, in which it takes its last look at the files and gives any output its name.
fn expect_change_is_noticed(command: Str, last_steps: Int, file: Str, change: Change) {
  original = read_file(file) else panic("the firmware has the file")
  before = answer_to(command, "before")
  change_file(file, change)
  after = answer_to(command, "after")

  var refusals = 0, misses = 0
  for i, pause in pauses_in(command) {
    write_file(file, original)
    (during, rival) =
      pause.run(() => answer_to(command, "during{i}"), () => change_file(file, change))

    if rival is none { break }
    if during == (failure(2, "{file}: {changed}"), none) {
      expect misses == 0
      refusals += 1
    } else if refusals > 0 or during != after {
      expect during == before
      misses += 1
    }
  }

  expect refusals > 0 and misses <= last_steps
}

test "every command stops if a file of the firmware changes before its answer" with scenarios {
  // The last look takes one step for each file, in the order that they were opened. So once it has
  // passed sections.txt, it has the two sections left, and the two readbacks if there are any.
  (sections, readbacks) = (2, 2)

  // After that, std takes this many steps to name an output and sync it. These were measured, so
  // another release of Stet may change them.
  (naming_a_folder, naming_a_file) = (48, 7)

  (command, last_steps) = each(
    ("plan board fw bad", sections),
    ("split board fw bad --out OUT", sections + naming_a_folder),
    ("verify board fw bad out --plan out/plan.txt", sections + readbacks),
    ("extract board fw bad out kernel --out OUT", sections + readbacks + naming_a_file),
  )

  file = each("fw/sections.txt", "fw/kernel.bin", "fw/boot.bin")
  change: Change = each(:overwritten, :grown, :shrunk, :swapped_for_a_copy, :removed)
  with_images(samples.basic, () => expect_change_is_noticed(command, last_steps, file, change))
}

test "a change is noticed even while a slow disk syncs the output" with scenarios {
  with_images(samples.basic, () => {
    scenarios.set_disk_fault(:slow(10s))
    process = scenarios.start_command(each("split board fw bad --out flat", extract_command))
    scenarios.wait(5s)
    change_file("fw/boot.bin", :grown)
    scenarios.set_disk_fault(:ok)
    expect process.wait_for_exit(1m) == 2 and process.stdout() == ""
    expect process.stderr() == "chipsplit: fw/boot.bin: {changed}\n"
    expect read_file_bytes("flat") is none and read_file_bytes("flat/U1.bin") is none
  })
}

test "firmware that's being written isn't blamed on the job or the plan" with scenarios {
  (file, text) = each(
    ("fw/sections.txt", "kernel kernel.bin al"),
    ("fw/sections.txt", "kernel kernel.bin at 7"),
    ("fw/kernel.bin", ""),
    ("fw/kernel.bin", "abc"),
    ("fw/kernel.bin", "x".repeat(33)),
  )

  with_images(samples.basic, () => {
    write_file(file, text)

    // Each of these jobs fails with at most one more file open, which the last look has left.
    expect_change_is_noticed(verify_with_plan, last_steps: 1, file: file, change: :grown)
  })
}

test "a partition may start in a bad block, and have just its spare left" with scenarios {
  plan = """
    0x00000000-0x00000003  fixed   boot  4 bytes
    0x00000010-0x0000001b  piece   root  12 bytes
    0x00000030-0x00000035  placed  cfg   6 bytes
    partition root at 0x00000008: 16 bytes skipped, 12 bytes left
    22 of 52 usable bytes are taken, with 3 bad blocks

    """

  with_images(samples.partitioned, () => {
    write_file("bad", "U1 1\nU2 1 4\n")
    expect run_command("plan board fw bad") == CommandResult { stdout: plan }
  })
}

test "a partition may cross banks, and blocks that end inside a stripe" with scenarios {
  plan = """
    0x00000002-0x00000006  piece   kernel  5 bytes
    0x00000009-0x00000009  piece   kernel  1 byte
    0x0000000e-0x0000000e  piece   kernel  1 byte
    0x00000011-0x00000017  piece   kernel  7 bytes
    0x0000001c-0x0000001f  piece   kernel  4 bytes
    0x00000022-0x00000022  piece   env     1 byte
    partition kernel at 0x00000002: 12 bytes skipped, 2 bytes left
    partition env at 0x00000022: 0 bytes skipped, 1 byte left
    19 of 28 usable bytes are taken, with 2 bad blocks

    """

  banks = "bank interleave 3\nchip U1\nchip U2\nbank\nchip U3\n"
  with_images(samples.partitioned, () => {
    write_file("board", "page-size 4\npages-per-block 1\nblocks 3\n{banks}")
    write_file("bad", "U1 none\nU2 1\nU3 0\n")
    write_file("fw/sections.txt", "env env partition 2 at 34\nkernel kernel partition 32 at 2\n")
    write_file("fw/env", "E")
    write_file("fw/kernel", "kernel-6.6.52-mips")
    expect run_command("plan board fw bad") == CommandResult { stdout: plan }
  })
}

test "a partition's refusal says why, and names the sections" with scenarios {
  root = "root root.bin partition 40 at 8"
  most = "0x100000000000000"
  past_end = "partition root goes past the board's last address, 0x0000003f"
  overlap = "partition root and fixed section mac overlap"
  (bad, sections, reason) = each(
    ("U1 none", "root root.bin partition 57 at 8", past_end),
    ("U1 none", "root root.bin partition {most} at {most}", past_end),
    ("U1 none", "{root}\nmac boot.bin at 47", overlap),
    ("U1 none", "{root}\nmac boot.bin at 5", overlap),
    ("U1 2", "mac boot.bin at 16\n{root}", overlap),
    ("U1 2", "{root}\nb boot.bin partition 8 at 16", "partition root and partition b overlap"),
    (
      "U1 1 5\nU2 2",
      "{root} spare 12",
      "partition root has 16 good bytes, but needs 24 good bytes",
    ),
    ("U1 2", "{root} spare 21", "partition root has 32 good bytes, but needs 33 good bytes"),
    ("U1 1 2 3 4 5", root, "partition root has 0 good bytes, but needs 12 good bytes"),
    (
      "U1 none",
      "{root} spare {most}",
      "partition root has 40 good bytes, but needs 72,057,594,037,927,948 good bytes",
    ),
    ("U1 none", "root huge partition 65 at 0", "section root is larger than the whole board"),
    (
      "U1 2",
      "root huge partition 64 at 0 spare 1",
      "section root is larger than the whole board: "
        + "partition root has 56 good bytes, but needs 66 good bytes",
    ),
  )

  with_images(samples.partitioned, () => {
    write_file("bad", "{bad}\nU2 none")
    write_file("fw/sections.txt", sections)
    write_file("fw/huge", "x".repeat(65))
    expect run_command("plan board fw bad") == failure(3, "refused: {reason}")
  })
}

test "verify gives a fault's offset in the file, and ignores the partition lines" with scenarios {
  report = "U2 block 3 page 0 byte 0 (offset 0x0000000f): wrote 0x66, read 0x62 (D2), "
    + "root+0x9 at address 0x00000019\n"
    + "U1: ok\nU2: 1 wrong byte in block 3\n  D2: 0 read high, 1 read low\n"

  with_images(samples.partitioned, () => {
    write_file("fw/root.bin", "root-fs-v3.0")
    write_file("bad", "U1 5\nU2 2\n")
    expect run_command(verify_with_plan) == CommandResult { exit_code: 1, stdout: report }
  })
}

test "a skipped byte has to be blank, unless its own block is bad" with scenarios {
  report = "U1 block 2 page 0 byte 0 (offset 0x0000000a): wrote 0xff, read 0xfe (D0), "
    + "blank address 0x00000010\n"
    + "U1: 1 wrong byte in block 2\n  D0: 0 read high, 1 read low\nU2: ok\n"

  with_images(samples.partitioned, () => {
    for file in ["out/U1.bin", "out/U2.bin"] { flip_bits(file, 10, 0x01) }
    expect run_command(verify_with_plan) == CommandResult { exit_code: 1, stdout: report }
  })
}

test "the fill goes through the wiring, but not into bad blocks or reserved bytes" with scenarios {
  with_images(samples.filled, () => {
    expect read_file_bytes("out/U1.bin") == bytes_of("BO**.cni*.****.****.")
    expect read_file_bytes("out/U2.bin")
      == bytes_of("OT**.ofg*......****.").map(byte => byte.rotate_left(1))
    expect run_command(verify_with_plan) == CommandResult { stdout: "U1: ok\nU2: ok\n" }
    expect run_command("join board out --out flat") == CommandResult {}
    expect read_file_bytes("flat") == bytes_of("BOOT****config***.*.*.*.********")
  })
}

test "a changed fill gets past --plan, and shows as faults at blank addresses" with scenarios {
  listed = "U1 block 0 page 0 byte 2 (offset 0x00000002): wrote 0x00, read 0xa5 (D0 D2 D5 D7), "
    + "blank address 0x00000004\n"
    + "U2 block 0 page 0 byte 2 (offset 0x00000002): wrote 0x00, read 0x4b (D0 D1 D3 D6), "
    + "blank address 0x00000005\n"

  summary = """
    (16 faults not listed)
    U1: 11 wrong bytes in blocks 0-3
      D0: 11 read high, 0 read low
      D2: 11 read high, 0 read low
      D5: 11 read high, 0 read low
      D7: 11 read high, 0 read low
    U2: 7 wrong bytes in blocks 0-1 3
      D0: 7 read high, 0 read low
      D1: 7 read high, 0 read low
      D3: 7 read high, 0 read low
      D6: 7 read high, 0 read low

    """

  with_images(samples.filled, () => {
    write_file("board", samples.filled.board.replace("fill 0xa5\n", "") + "\nfill 0\n")
    expect run_command("{verify_with_plan} --limit 2")
      == CommandResult { exit_code: 1, stdout: listed + summary }
  })
}

test "verify expects the fill in a block that's no longer listed as bad" with scenarios {
  listed = "U2 block 2 page 0 byte 0 (offset 0x0000000a): wrote 0x4b, read 0xff (D2 D4 D5 D7), "
    + "blank address 0x00000011\n"

  summary = """
    (3 faults not listed)
    U1: ok
    U2: 4 wrong bytes in block 2
      D2: 4 read high, 0 read low
      D4: 4 read high, 0 read low
      D5: 4 read high, 0 read low
      D7: 4 read high, 0 read low

    """

  with_images(samples.filled, () => {
    write_file("bad", "U1 none\nU2 none\n")
    expect run_command("verify board fw bad out --limit 1")
      == CommandResult { exit_code: 1, stdout: listed + summary }
  })
}

test "a partition stays erased after its file, and so do its skipped bytes" with scenarios {
  with_images(samples.filled, () => {
    write_file("fw/sections.txt", "cfg cfg.bin partition 24 at 4\n")
    expect run_command("split board fw bad --out new").exit_code == 0
    expect run_command("verify board fw bad new") == CommandResult { stdout: "U1: ok\nU2: ok\n" }
    expect run_command("join board new --out flat") == CommandResult {}
    expect read_file_bytes("flat") == bytes_of("****config..................****")
  })
}

test "a new bad block in a partition's room gets no chip blamed" with scenarios {
  with_images(samples.filled_partition, () => {
    write_file("bad", each("U1 none\nU2 2\n", "U1 1 4\nU2 2 3\n"))
    expect run_command(verify_with_plan) == CommandResult { stdout: "U1: ok\nU2: ok\n" }

    write_file("bad", "U1 none\nU2 0\n")
    expect run_command(verify_with_plan) == different_plan(
      "it has \"0x00000000-0x00000005 piece root 6 bytes\" "
        + "where they give \"0x00000008-0x0000000d piece root 6 bytes\""
    )
  })
}

// The fill differs from an erased byte on four pins.
fn fill_summary(chip: Str, count: Int, blocks: Str) -> Text {
  pins = [1, 3, 4, 6].map(pin => "  D{pin}: 0 read high, {count} read low\n")
  "{chip}: {count} wrong bytes in {blocks}\n{pins.join("")}"
}

test "the fill begins where a partition ends, even in a skipped block" with scenarios {
  plan = """
    0x00000000-0x00000005  piece   root  6 bytes
    partition root at 0x00000000: 4 bytes skipped, 10 bytes left
    6 of 36 usable bytes are taken, with 1 bad block

    """

  change = "wrote 0xff, read 0xa5 (D1 D3 D4 D6), blank address"
  listed = [
    "U1 block 2 page 0 byte 2 (offset 0x0000000a): {change} 0x00000014\n",
    "U1 block 2 page 0 byte 3 (offset 0x0000000b): {change} 0x00000016\n",
    "U1 block 3 page 0 byte 0 (offset 0x0000000c): {change} 0x00000018\n",
  ]

  with_images(samples.filled_partition, () => {
    write_file("bad", "U1 none\nU2 2\n")
    write_file("no-fill", samples.filled_partition.board.replace("fill 0xa5\n", ""))
    write_file("short/sections.txt", "root root.bin partition 20 at 0\n")
    write_file("short/root.bin", "config")
    expect run_command("split board short bad --out out2") == CommandResult { stdout: plan }
    expect read_file_bytes("out2/U1.bin") == bytes_of("cni.......**********")
    expect read_file_bytes("out2/U2.bin") == bytes_of("ofg.........********")
    expect run_command("verify board short bad out2 --plan out2/plan.txt")
      == CommandResult { stdout: "U1: ok\nU2: ok\n" }

    unfilled = "{listed.join("")}(15 faults not listed)\n"
      + fill_summary("U1", 10, "blocks 2-4")
      + fill_summary("U2", 8, "blocks 3-4")
    expect run_command("verify no-fill short bad out2 --limit 3")
      == CommandResult { exit_code: 1, stdout: unfilled }

    longer = "{listed[..2].join("")}(8 faults not listed)\n"
      + fill_summary("U1", 6, "blocks 2-3")
      + fill_summary("U2", 4, "block 3")
    expect run_command("verify board fw bad out2 --limit 2")
      == CommandResult { exit_code: 1, stdout: longer }
  })
}
