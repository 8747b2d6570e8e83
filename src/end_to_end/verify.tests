// What verify reports, and what it ignores.
import server/scenarios { CommandResult, run_command }
import ../main { flip_bits, with_images }
import ./samples

test "verify ignores what's in bad blocks and reserved bytes" with scenarios {
  with_images(samples.basic, () => {
    flip_bits("out/U1.bin", 1, 0xff)
    for offset in 6..12 { flip_bits("out/U2.bin", offset, 0xff) }
    expect run_command("verify board fw bad out") == CommandResult { stdout: "U1: ok\nU2: ok\n" }
  })
}

test "verify traces a fault to the chip's own pin" with scenarios {
  listed = [
    "U1 block 0 page 0 byte 2 (offset 0x00000002): wrote 0x43, read 0xc2 (D0 D7), "
      + "boot+0x2 at address 0x00000002\n",
    "U1 block 1 page 1 byte 0 (offset 0x00000009): wrote 0xff, read 0xfe (D0), "
      + "blank address 0x0000000c\n",
    "U2 block 2 page 0 byte 2 (offset 0x0000000e): wrote 0x46, read 0x47 (D0), "
      + "kernel+0x3 at address 0x00000013\n",
  ]

  summary = """
    U1: 2 wrong bytes in blocks 0-1
      D0: 0 read high, 2 read low
      D7: 1 read high, 0 read low
    U2: 1 wrong byte in block 2
      D0: 1 read high, 0 read low

    """

  with_images(samples.basic, () => {
    flip_bits("out/U1.bin", 2, 0x81)
    flip_bits("out/U1.bin", 9, 0x01)
    flip_bits("out/U2.bin", 14, 0x01)
    expect run_command("verify board fw bad out")
      == CommandResult { exit_code: 1, stdout: listed.join("") + summary }
    expect run_command("verify board fw bad out --limit 1")
      == CommandResult { exit_code: 1, stdout: "{listed[0]}(2 faults not listed)\n{summary}" }
    expect run_command("verify board fw bad out --limit 0")
      == CommandResult { exit_code: 1, stdout: "(3 faults not listed)\n{summary}" }
  })
}

test "verify gives no verdict if its report is lost" with scenarios {
  with_images(samples.basic, () => {
    flip_bits("out/U1.bin", 0, each(0x00, 0x01))
    process = scenarios.start_command("verify board fw bad out")
    process.close_output()
    expect process.wait_for_exit(1m) == 101
    expect process.stderr().starts_with("chipsplit: couldn't write the report to standard output: ")
  })
}
