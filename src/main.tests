// What the tests in end_to_end/ share. They run the real main on a simulated machine.
import server/scenarios { CommandResult, read_file_bytes, run_command, write_file }
import ./end_to_end/samples { Sample }

pub const split_command = "split board fw bad --out out"
pub const extract_command = "extract board fw bad out kernel --out flat"
pub const verify_with_plan = "verify board fw bad out --plan out/plan.txt"

pub fn with_files(files: [(Str, [u8])], scene: fn()) {
  scenarios.run(main, autostart: false, files: files, scene)
}

// The job's inputs are called board, fw and bad.
pub fn with_inputs(job: Sample, scene: fn()) {
  var files: List<(Str, [u8])> = [("board", job.board), ("bad", job.bad_blocks)]
  for (path, text) in job.files { files.push((path, text)) }
  with_files(files, scene)
}

// The job has also been split into a folder called out.
pub fn with_images(job: Sample, scene: fn()) {
  with_inputs(job, () => {
    expect run_command(split_command) == CommandResult { stdout: job.plan }
    scene()
  })
}

pub fn failure(exit_code: Int, message: Str) -> CommandResult {
  CommandResult { exit_code, stderr: "chipsplit: {message}\n" }
}

pub fn different_plan(details: Str) -> CommandResult {
  failure(2, "out/plan.txt: the inputs give a different plan: {details}")
}

// A dot stands for an erased byte, and a star for a fill of 0xa5.
pub fn bytes_of(picture: Str) -> List<u8> {
  picture.bytes.map(c => if c == '.' { 0xff } else if c == '*' { 0xa5 } else { c })
}

pub fn flip_bits(file: Str, offset: Int, bits: u8) {
  var bytes = read_file_bytes(file) else panic("split wrote the file")
  bytes[offset] ^= bits
  write_file(file, bytes)
}

test "a partition may start in a bad block, and have just its spare left" with scenarios {
  plan = """
    0x00000000-0x00000003  fixed   boot  4 bytes
    0x00000010-0x0000001b  piece   root  12 bytes
    0x00000030-0x00000035  placed  cfg   6 bytes
    partition root at 0x00000008: 16 bytes skipped, 12 bytes left
    22 of 52 usable bytes are taken, with 3 bad blocks

    """

  with_images(samples.partitioned, () => {
    write_file("bad", "U1 1\nU2 1 4\n")
    expect run_command("plan board fw bad") == CommandResult { stdout: plan }
  })
}

test "a partition may cross banks, and blocks that end inside a stripe" with scenarios {
  plan = """
    0x00000002-0x00000006  piece   kernel  5 bytes
    0x00000009-0x00000009  piece   kernel  1 byte
    0x0000000e-0x0000000e  piece   kernel  1 byte
    0x00000011-0x00000017  piece   kernel  7 bytes
    0x0000001c-0x0000001f  piece   kernel  4 bytes
    0x00000022-0x00000022  piece   env     1 byte
    partition kernel at 0x00000002: 12 bytes skipped, 2 bytes left
    partition env at 0x00000022: 0 bytes skipped, 1 byte left
    19 of 28 usable bytes are taken, with 2 bad blocks

    """

  banks = "bank interleave 3\nchip U1\nchip U2\nbank\nchip U3\n"
  with_images(samples.partitioned, () => {
    write_file("board", "page-size 4\npages-per-block 1\nblocks 3\n{banks}")
    write_file("bad", "U1 none\nU2 1\nU3 0\n")
    write_file("fw/sections.txt", "env env partition 2 at 34\nkernel kernel partition 32 at 2\n")
    write_file("fw/env", "E")
    write_file("fw/kernel", "kernel-6.6.52-mips")
    expect run_command("plan board fw bad") == CommandResult { stdout: plan }
  })
}

test "a partition's refusal says why, and names the sections" with scenarios {
  root = "root root.bin partition 40 at 8"
  most = "0x100000000000000"
  past_end = "partition root goes past the board's last address, 0x0000003f"
  overlap = "partition root and fixed section mac overlap"
  (bad, sections, reason) = each(
    ("U1 none", "root root.bin partition 57 at 8", past_end),
    ("U1 none", "root root.bin partition {most} at {most}", past_end),
    ("U1 none", "{root}\nmac boot.bin at 47", overlap),
    ("U1 none", "{root}\nmac boot.bin at 5", overlap),
    ("U1 2", "mac boot.bin at 16\n{root}", overlap),
    ("U1 2", "{root}\nb boot.bin partition 8 at 16", "partition root and partition b overlap"),
    (
      "U1 1 5\nU2 2",
      "{root} spare 12",
      "partition root has 16 good bytes, but needs 24 good bytes",
    ),
    ("U1 2", "{root} spare 21", "partition root has 32 good bytes, but needs 33 good bytes"),
    ("U1 1 2 3 4 5", root, "partition root has 0 good bytes, but needs 12 good bytes"),
    (
      "U1 none",
      "{root} spare {most}",
      "partition root has 40 good bytes, but needs 72,057,594,037,927,948 good bytes",
    ),
    ("U1 none", "root huge partition 65 at 0", "section root is larger than the whole board"),
    (
      "U1 2",
      "root huge partition 64 at 0 spare 1",
      "section root is larger than the whole board: "
        + "partition root has 56 good bytes, but needs 66 good bytes",
    ),
  )

  with_images(samples.partitioned, () => {
    write_file("bad", "{bad}\nU2 none")
    write_file("fw/sections.txt", sections)
    write_file("fw/huge", "x".repeat(65))
    expect run_command("plan board fw bad") == failure(3, "refused: {reason}")
  })
}

test "verify gives a fault's offset in the file, and ignores the partition lines" with scenarios {
  report = "U2 block 3 page 0 byte 0 (offset 0x0000000f): wrote 0x66, read 0x62 (D2), "
    + "root+0x9 at address 0x00000019\n"
    + "U1: ok\nU2: 1 wrong byte in block 3\n  D2: 0 read high, 1 read low\n"

  with_images(samples.partitioned, () => {
    write_file("fw/root.bin", "root-fs-v3.0")
    write_file("bad", "U1 5\nU2 2\n")
    expect run_command(verify_with_plan) == CommandResult { exit_code: 1, stdout: report }
  })
}

test "a skipped byte has to be blank, unless its own block is bad" with scenarios {
  report = "U1 block 2 page 0 byte 0 (offset 0x0000000a): wrote 0xff, read 0xfe (D0), "
    + "blank address 0x00000010\n"
    + "U1: 1 wrong byte in block 2\n  D0: 0 read high, 1 read low\nU2: ok\n"

  with_images(samples.partitioned, () => {
    for file in ["out/U1.bin", "out/U2.bin"] { flip_bits(file, 10, 0x01) }
    expect run_command(verify_with_plan) == CommandResult { exit_code: 1, stdout: report }
  })
}

test "the fill goes through the wiring, but not into bad blocks or reserved bytes" with scenarios {
  with_images(samples.filled, () => {
    expect read_file_bytes("out/U1.bin") == bytes_of("BO**.cni*.****.****.")
    expect read_file_bytes("out/U2.bin")
      == bytes_of("OT**.ofg*......****.").map(byte => byte.rotate_left(1))
    expect run_command(verify_with_plan) == CommandResult { stdout: "U1: ok\nU2: ok\n" }
    expect run_command("join board out --out flat") == CommandResult {}
    expect read_file_bytes("flat") == bytes_of("BOOT****config***.*.*.*.********")
  })
}

test "a changed fill gets past --plan, and shows as faults at blank addresses" with scenarios {
  listed = "U1 block 0 page 0 byte 2 (offset 0x00000002): wrote 0x00, read 0xa5 (D0 D2 D5 D7), "
    + "blank address 0x00000004\n"
    + "U2 block 0 page 0 byte 2 (offset 0x00000002): wrote 0x00, read 0x4b (D0 D1 D3 D6), "
    + "blank address 0x00000005\n"

  summary = """
    (16 faults not listed)
    U1: 11 wrong bytes in blocks 0-3
      D0: 11 read high, 0 read low
      D2: 11 read high, 0 read low
      D5: 11 read high, 0 read low
      D7: 11 read high, 0 read low
    U2: 7 wrong bytes in blocks 0-1 3
      D0: 7 read high, 0 read low
      D1: 7 read high, 0 read low
      D3: 7 read high, 0 read low
      D6: 7 read high, 0 read low

    """

  with_images(samples.filled, () => {
    write_file("board", samples.filled.board.replace("fill 0xa5\n", "") + "\nfill 0\n")
    expect run_command("{verify_with_plan} --limit 2")
      == CommandResult { exit_code: 1, stdout: listed + summary }
  })
}

test "verify expects the fill in a block that's no longer listed as bad" with scenarios {
  listed = "U2 block 2 page 0 byte 0 (offset 0x0000000a): wrote 0x4b, read 0xff (D2 D4 D5 D7), "
    + "blank address 0x00000011\n"

  summary = """
    (3 faults not listed)
    U1: ok
    U2: 4 wrong bytes in block 2
      D2: 4 read high, 0 read low
      D4: 4 read high, 0 read low
      D5: 4 read high, 0 read low
      D7: 4 read high, 0 read low

    """

  with_images(samples.filled, () => {
    write_file("bad", "U1 none\nU2 none\n")
    expect run_command("verify board fw bad out --limit 1")
      == CommandResult { exit_code: 1, stdout: listed + summary }
  })
}

test "a partition stays erased after its file, and so do its skipped bytes" with scenarios {
  with_images(samples.filled, () => {
    write_file("fw/sections.txt", "cfg cfg.bin partition 24 at 4\n")
    expect run_command("split board fw bad --out new").exit_code == 0
    expect run_command("verify board fw bad new") == CommandResult { stdout: "U1: ok\nU2: ok\n" }
    expect run_command("join board new --out flat") == CommandResult {}
    expect read_file_bytes("flat") == bytes_of("****config..................****")
  })
}

test "a new bad block in a partition's room gets no chip blamed" with scenarios {
  with_images(samples.filled_partition, () => {
    write_file("bad", each("U1 none\nU2 2\n", "U1 1 4\nU2 2 3\n"))
    expect run_command(verify_with_plan) == CommandResult { stdout: "U1: ok\nU2: ok\n" }

    write_file("bad", "U1 none\nU2 0\n")
    expect run_command(verify_with_plan) == different_plan(
      "it has \"0x00000000-0x00000005 piece root 6 bytes\" "
        + "where they give \"0x00000008-0x0000000d piece root 6 bytes\""
    )
  })
}

// The fill differs from an erased byte on four pins.
fn fill_summary(chip: Str, count: Int, blocks: Str) -> Text {
  pins = [1, 3, 4, 6].map(pin => "  D{pin}: 0 read high, {count} read low\n")
  "{chip}: {count} wrong bytes in {blocks}\n{pins.join("")}"
}

test "the fill begins where a partition ends, even in a skipped block" with scenarios {
  plan = """
    0x00000000-0x00000005  piece   root  6 bytes
    partition root at 0x00000000: 4 bytes skipped, 10 bytes left
    6 of 36 usable bytes are taken, with 1 bad block

    """

  change = "wrote 0xff, read 0xa5 (D1 D3 D4 D6), blank address"
  listed = [
    "U1 block 2 page 0 byte 2 (offset 0x0000000a): {change} 0x00000014\n",
    "U1 block 2 page 0 byte 3 (offset 0x0000000b): {change} 0x00000016\n",
    "U1 block 3 page 0 byte 0 (offset 0x0000000c): {change} 0x00000018\n",
  ]

  with_images(samples.filled_partition, () => {
    write_file("bad", "U1 none\nU2 2\n")
    write_file("no-fill", samples.filled_partition.board.replace("fill 0xa5\n", ""))
    write_file("short/sections.txt", "root root.bin partition 20 at 0\n")
    write_file("short/root.bin", "config")
    expect run_command("split board short bad --out out2") == CommandResult { stdout: plan }
    expect read_file_bytes("out2/U1.bin") == bytes_of("cni.......**********")
    expect read_file_bytes("out2/U2.bin") == bytes_of("ofg.........********")
    expect run_command("verify board short bad out2 --plan out2/plan.txt")
      == CommandResult { stdout: "U1: ok\nU2: ok\n" }

    unfilled = "{listed.join("")}(15 faults not listed)\n"
      + fill_summary("U1", 10, "blocks 2-4")
      + fill_summary("U2", 8, "blocks 3-4")
    expect run_command("verify no-fill short bad out2 --limit 3")
      == CommandResult { exit_code: 1, stdout: unfilled }

    longer = "{listed[..2].join("")}(8 faults not listed)\n"
      + fill_summary("U1", 6, "blocks 2-3")
      + fill_summary("U2", 4, "block 3")
    expect run_command("verify board fw bad out2 --limit 2")
      == CommandResult { exit_code: 1, stdout: longer }
  })
}
