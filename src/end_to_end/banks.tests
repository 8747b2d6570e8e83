// Whole runs on boards that have two banks.
import server/scenarios { CommandResult, read_file, read_file_bytes, run_command, write_file }
import ../main { bytes_of, failure, with_files, with_images }
import ./samples

test "what join saves can be verified as one section" with scenarios {
  with_images(samples.two_banks, () => {
    expect read_file("out/plan.txt") == samples.two_banks.plan
    for chip in ["U1", "U2", "U3"] { expect read_file_bytes("out/{chip}.bin")?.size == 10 }

    write_file("whole/sections.txt", "all all.bin at 0\n")
    join = "join board out --out whole/all.bin"
    expect run_command(join) == CommandResult {}
    expect run_command("verify board whole bad out")
      == CommandResult { stdout: "U1: ok\nU2: ok\nU3: ok\n" }
    expect run_command(join) == failure(4, "can't save whole/all.bin: it already exists")
    expect read_file_bytes("whole/all.bin") == bytes_of("BOOT..........config....")

    expect run_command("extract board fw bad out Cfg --out cfg.bin")
      == failure(2, "the firmware has no section named Cfg")
    expect read_file_bytes("cfg.bin") is none
  })
}

test "verify traces a fault in the second bank, and needs all of its readback" with scenarios {
  board = """
    page-size 3
    pages-per-block 2
    blocks 0x1
    reserve 1 at 2
    bank interleave 1
    chip U1 wires 0 1 2 3 4 5 6 7
    bank interleave 1
    chip U2 wires 1 0 2 3 4 5 6 7
    """

  files: List<(Str, [u8])> = [
    ("board", board),
    ("bad", "U1 none\nU2 none\n"),
    ("fw/sections.txt", "boot boot.bin at 0\n"),
    ("fw/boot.bin", "abcdefgh"),
    ("read/U1.bin", "ab-cd-"),
    ("read/U2.bin", "fe-fh-"),
  ]

  report = "U2 block 0 page 1 byte 0 (offset 0x00000003): wrote 0x67, read 0x66 (D0), "
    + "boot+0x6 at address 0x00000006\n"
    + "U1: ok\nU2: 1 wrong byte in block 0\n  D0: 0 read high, 1 read low\n"

  with_files(files, () => {
    command = "verify board fw bad read"
    expect run_command(command) == CommandResult { exit_code: 1, stdout: report }

    write_file("read/U2.bin", "fe-fh")
    expect run_command(command)
      == failure(2, "read/U2.bin: expected the whole chip's 6 bytes, but found 5")
  })
}
