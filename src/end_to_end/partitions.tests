// How a partition is planned, refused and verified.
import server/scenarios { CommandResult, run_command, write_file }
import ../main { failure, flip_bits, verify_with_plan, with_images }
import ./samples

test "a partition may start in a bad block, and have just its spare left" with scenarios {
  plan = """
    0x00000000-0x00000003  fixed   boot  4 bytes
    0x00000010-0x0000001b  piece   root  12 bytes
    0x00000030-0x00000035  placed  cfg   6 bytes
    partition root at 0x00000008: 16 bytes skipped, 12 bytes left
    22 of 52 usable bytes are taken, with 3 bad blocks

    """

  with_images(samples.partitioned, () => {
    write_file("bad", "U1 1\nU2 1 4\n")
    expect run_command("plan board fw bad") == CommandResult { stdout: plan }
  })
}

test "a partition may cross banks, and blocks that end inside a stripe" with scenarios {
  plan = """
    0x00000002-0x00000006  piece   kernel  5 bytes
    0x00000009-0x00000009  piece   kernel  1 byte
    0x0000000e-0x0000000e  piece   kernel  1 byte
    0x00000011-0x00000017  piece   kernel  7 bytes
    0x0000001c-0x0000001f  piece   kernel  4 bytes
    0x00000022-0x00000022  piece   env     1 byte
    partition kernel at 0x00000002: 12 bytes skipped, 2 bytes left
    partition env at 0x00000022: 0 bytes skipped, 1 byte left
    19 of 28 usable bytes are taken, with 2 bad blocks

    """

  banks = "bank interleave 3\nchip U1\nchip U2\nbank\nchip U3\n"
  with_images(samples.partitioned, () => {
    write_file("board", "page-size 4\npages-per-block 1\nblocks 3\n{banks}")
    write_file("bad", "U1 none\nU2 1\nU3 0\n")
    write_file("fw/sections.txt", "env env partition 2 at 34\nkernel kernel partition 32 at 2\n")
    write_file("fw/env", "E")
    write_file("fw/kernel", "kernel-6.6.52-mips")
    expect run_command("plan board fw bad") == CommandResult { stdout: plan }
  })
}

test "a partition's refusal says why, and names the sections" with scenarios {
  root = "root root.bin partition 40 at 8"
  most = "0x100000000000000"
  past_end = "partition root goes past the board's last address, 0x0000003f"
  overlap = "partition root and fixed section mac overlap"
  (bad, sections, reason) = each(
    ("U1 none", "root root.bin partition 57 at 8", past_end),
    ("U1 none", "root root.bin partition {most} at {most}", past_end),
    ("U1 none", "{root}\nmac boot.bin at 47", overlap),
    ("U1 none", "{root}\nmac boot.bin at 5", overlap),
    ("U1 2", "mac boot.bin at 16\n{root}", overlap),
    ("U1 2", "{root}\nb boot.bin partition 8 at 16", "partition root and partition b overlap"),
    (
      "U1 1 5\nU2 2",
      "{root} spare 12",
      "partition root has 16 good bytes, but needs 24 good bytes",
    ),
    ("U1 2", "{root} spare 21", "partition root has 32 good bytes, but needs 33 good bytes"),
    ("U1 1 2 3 4 5", root, "partition root has 0 good bytes, but needs 12 good bytes"),
    (
      "U1 none",
      "{root} spare {most}",
      "partition root has 40 good bytes, but needs 72,057,594,037,927,948 good bytes",
    ),
    ("U1 none", "root huge partition 65 at 0", "section root is larger than the whole board"),
    (
      "U1 2",
      "root huge partition 64 at 0 spare 1",
      "section root is larger than the whole board: "
        + "partition root has 56 good bytes, but needs 66 good bytes",
    ),
  )

  with_images(samples.partitioned, () => {
    write_file("bad", "{bad}\nU2 none")
    write_file("fw/sections.txt", sections)
    write_file("fw/huge", "x".repeat(65))
    expect run_command("plan board fw bad") == failure(3, "refused: {reason}")
  })
}

test "verify gives a fault's offset in the file, and ignores the partition lines" with scenarios {
  report = "U2 block 3 page 0 byte 0 (offset 0x0000000f): wrote 0x66, read 0x62 (D2), "
    + "root+0x9 at address 0x00000019\n"
    + "U1: ok\nU2: 1 wrong byte in block 3\n  D2: 0 read high, 1 read low\n"

  with_images(samples.partitioned, () => {
    write_file("fw/root.bin", "root-fs-v3.0")
    write_file("bad", "U1 5\nU2 2\n")
    expect run_command(verify_with_plan) == CommandResult { exit_code: 1, stdout: report }
  })
}

test "a skipped byte has to be blank, unless its own block is bad" with scenarios {
  report = "U1 block 2 page 0 byte 0 (offset 0x0000000a): wrote 0xff, read 0xfe (D0), "
    + "blank address 0x00000010\n"
    + "U1: 1 wrong byte in block 2\n  D0: 0 read high, 1 read low\nU2: ok\n"

  with_images(samples.partitioned, () => {
    for file in ["out/U1.bin", "out/U2.bin"] { flip_bits(file, 10, 0x01) }
    expect run_command(verify_with_plan) == CommandResult { exit_code: 1, stdout: report }
  })
}
