// Where a board's fill goes, and what verify makes of it.
import server/scenarios { CommandResult, read_file_bytes, run_command, write_file }
import ../main { bytes_of, different_plan, verify_with_plan, with_images }
import ./samples

// The fill differs from an erased byte on four pins.
fn fill_summary(chip: Str, count: Int, blocks: Str) -> Text {
  pins = [1, 3, 4, 6].map(pin => "  D{pin}: 0 read high, {count} read low\n")
  "{chip}: {count} wrong bytes in {blocks}\n{pins.join("")}"
}

test "the fill goes through the wiring, but not into bad blocks or reserved bytes" with scenarios {
  with_images(samples.filled, () => {
    expect read_file_bytes("out/U1.bin") == bytes_of("BO**.cni*.****.****.")
    expect read_file_bytes("out/U2.bin")
      == bytes_of("OT**.ofg*......****.").map(byte => byte.rotate_left(1))
    expect run_command(verify_with_plan) == CommandResult { stdout: "U1: ok\nU2: ok\n" }
    expect run_command("join board out --out flat") == CommandResult {}
    expect read_file_bytes("flat") == bytes_of("BOOT****config***.*.*.*.********")
  })
}

test "a changed fill gets past --plan, and shows as faults at blank addresses" with scenarios {
  listed = "U1 block 0 page 0 byte 2 (offset 0x00000002): wrote 0x00, read 0xa5 (D0 D2 D5 D7), "
    + "blank address 0x00000004\n"
    + "U2 block 0 page 0 byte 2 (offset 0x00000002): wrote 0x00, read 0x4b (D0 D1 D3 D6), "
    + "blank address 0x00000005\n"

  summary = """
    (16 faults not listed)
    U1: 11 wrong bytes in blocks 0-3
      D0: 11 read high, 0 read low
      D2: 11 read high, 0 read low
      D5: 11 read high, 0 read low
      D7: 11 read high, 0 read low
    U2: 7 wrong bytes in blocks 0-1 3
      D0: 7 read high, 0 read low
      D1: 7 read high, 0 read low
      D3: 7 read high, 0 read low
      D6: 7 read high, 0 read low

    """

  with_images(samples.filled, () => {
    write_file("board", samples.filled.board.replace("fill 0xa5\n", "") + "\nfill 0\n")
    expect run_command("{verify_with_plan} --limit 2")
      == CommandResult { exit_code: 1, stdout: listed + summary }
  })
}

test "verify expects the fill in a block that's no longer listed as bad" with scenarios {
  listed = "U2 block 2 page 0 byte 0 (offset 0x0000000a): wrote 0x4b, read 0xff (D2 D4 D5 D7), "
    + "blank address 0x00000011\n"

  summary = """
    (3 faults not listed)
    U1: ok
    U2: 4 wrong bytes in block 2
      D2: 4 read high, 0 read low
      D4: 4 read high, 0 read low
      D5: 4 read high, 0 read low
      D7: 4 read high, 0 read low

    """

  with_images(samples.filled, () => {
    write_file("bad", "U1 none\nU2 none\n")
    expect run_command("verify board fw bad out --limit 1")
      == CommandResult { exit_code: 1, stdout: listed + summary }
  })
}

test "a partition stays erased after its file, and so do its skipped bytes" with scenarios {
  with_images(samples.filled, () => {
    write_file("fw/sections.txt", "cfg cfg.bin partition 24 at 4\n")
    expect run_command("split board fw bad --out new").exit_code == 0
    expect run_command("verify board fw bad new") == CommandResult { stdout: "U1: ok\nU2: ok\n" }
    expect run_command("join board new --out flat") == CommandResult {}
    expect read_file_bytes("flat") == bytes_of("****config..................****")
  })
}

test "a new bad block in a partition's room gets no chip blamed" with scenarios {
  with_images(samples.filled_partition, () => {
    write_file("bad", each("U1 none\nU2 2\n", "U1 1 4\nU2 2 3\n"))
    expect run_command(verify_with_plan) == CommandResult { stdout: "U1: ok\nU2: ok\n" }

    write_file("bad", "U1 none\nU2 0\n")
    expect run_command(verify_with_plan) == different_plan(
      "it has \"0x00000000-0x00000005 piece root 6 bytes\" "
        + "where they give \"0x00000008-0x0000000d piece root 6 bytes\""
    )
  })
}

test "the fill begins where a partition ends, even in a skipped block" with scenarios {
  plan = """
    0x00000000-0x00000005  piece   root  6 bytes
    partition root at 0x00000000: 4 bytes skipped, 10 bytes left
    6 of 36 usable bytes are taken, with 1 bad block

    """

  change = "wrote 0xff, read 0xa5 (D1 D3 D4 D6), blank address"
  listed = [
    "U1 block 2 page 0 byte 2 (offset 0x0000000a): {change} 0x00000014\n",
    "U1 block 2 page 0 byte 3 (offset 0x0000000b): {change} 0x00000016\n",
    "U1 block 3 page 0 byte 0 (offset 0x0000000c): {change} 0x00000018\n",
  ]

  with_images(samples.filled_partition, () => {
    write_file("bad", "U1 none\nU2 2\n")
    write_file("no-fill", samples.filled_partition.board.replace("fill 0xa5\n", ""))
    write_file("short/sections.txt", "root root.bin partition 20 at 0\n")
    write_file("short/root.bin", "config")
    expect run_command("split board short bad --out out2") == CommandResult { stdout: plan }
    expect read_file_bytes("out2/U1.bin") == bytes_of("cni.......**********")
    expect read_file_bytes("out2/U2.bin") == bytes_of("ofg.........********")
    expect run_command("verify board short bad out2 --plan out2/plan.txt")
      == CommandResult { stdout: "U1: ok\nU2: ok\n" }

    unfilled = "{listed.join("")}(15 faults not listed)\n"
      + fill_summary("U1", 10, "blocks 2-4")
      + fill_summary("U2", 8, "blocks 3-4")
    expect run_command("verify no-fill short bad out2 --limit 3")
      == CommandResult { exit_code: 1, stdout: unfilled }

    longer = "{listed[..2].join("")}(8 faults not listed)\n"
      + fill_summary("U1", 6, "blocks 2-3")
      + fill_summary("U2", 4, "block 3")
    expect run_command("verify board fw bad out2 --limit 2")
      == CommandResult { exit_code: 1, stdout: longer }
  })
}
