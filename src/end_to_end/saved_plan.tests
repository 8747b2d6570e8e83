// The --plan option of verify and extract.
import server/scenarios { CommandResult, read_file, read_file_bytes, run_command, write_file }
import ../main { different_plan, extract_command, failure, verify_with_plan, with_images }
import ./samples

const extract_with_plan = "{extract_command} --plan out/plan.txt"
const boot_line = "0x00000000-0x00000003 fixed boot 4 bytes"
const kernel_line = "0x00000008-0x0000000d placed kernel 6 bytes"

test "verify accepts the saved plan, even with a new bad block that moves nothing" with scenarios {
  with_images(samples.aligned, () => {
    write_file("bad", "U1 none\nU2 {each("none", "3")}\n")
    expect run_command(verify_with_plan) == CommandResult { stdout: "U1: ok\nU2: ok\n" }
  })
}

test "extract accepts the saved plan, even with a new bad block that moves nothing" with scenarios {
  with_images(samples.aligned, () => {
    write_file("bad", "U1 none\nU2 {each("none", "3")}\n")
    expect run_command(extract_with_plan) == CommandResult {}
    expect read_file("flat") == "kernel"
  })
}

// The kernel is gone in one case, which shows that extract checks the plan before the name.
test "a section that has moved, gone or been added stops verify and extract before any readback"
    with scenarios {
  (file, text, details) = each(
    (
      "bad",
      "U1 none\nU2 1\n",
      "it has \"{kernel_line}\" where they give \"0x00000010-0x00000015 placed kernel 6 bytes\"",
    ),
    (
      "fw/sections.txt",
      "boot boot.bin at 0\n",
      "it has \"{kernel_line}\" where they give no section",
    ),
    (
      "fw/sections.txt",
      "boot boot.bin at 0\nkernel kernel.bin align 8\nspare boot.bin at 16\n",
      "it has no section where they give \"0x00000010-0x00000013 fixed spare 4 bytes\"",
    ),
  )

  with_images(samples.aligned, () => {
    write_file(file, text)
    arguments = "board fw bad {each("out", "nowhere")} --plan out/plan.txt"
    expect run_command("verify {arguments}") == different_plan(details)
    expect run_command("extract {arguments} kernel --out flat") == different_plan(details)
    expect read_file_bytes("flat") is none
  })
}

test "a piece that has moved stops verify, and extract of any section" with scenarios {
  command = each(verify_with_plan, "extract board fw bad out boot --out got --plan out/plan.txt")
  with_images(samples.partitioned, () => {
    write_file("bad", "U1 3\nU2 2\n")
    expect run_command(command) == different_plan(
      "it has \"0x00000018-0x0000001b piece root 4 bytes\" "
        + "where they give \"0x00000020-0x00000023 piece root 4 bytes\""
    )
  })
}

test "with --plan, extract doesn't save the fill in place of a section" with scenarios {
  rest = "out cfg --out got --plan out/plan.txt"
  with_images(samples.filled, () => {
    write_file("later", "U1 1\nU2 2\n")
    expect run_command("extract board fw later {rest}") == different_plan(
      "it has \"0x00000008-0x0000000d placed cfg 6 bytes\" "
        + "where they give \"0x00000018-0x0000001d placed cfg 6 bytes\""
    )
    expect read_file_bytes("got") is none

    expect run_command("extract board fw bad {rest}") == CommandResult {}
    expect read_file("got") == "config"
  })
}

test "a plan with no section lines differs" with scenarios {
  with_images(samples.aligned, () => {
    write_file("out/plan.txt", each("", "# {boot_line}\n10 of 32 usable bytes are taken\n"))
    expect run_command(verify_with_plan)
      == different_plan("it has no section where they give \"{boot_line}\"")
  })
}

test "with a plan that matches, verify reports faults as it does without one" with scenarios {
  listed = "U2 block 1 page 0 byte 2 (offset 0x00000007): wrote 0xda, read 0xd8 (D1), "
    + "kernel+0x5 at address 0x0000000d\n"

  summary = "U1: ok\nU2: 1 wrong byte in block 1\n  D1: 0 read high, 1 read low\n"
  with_images(samples.aligned, () => {
    write_file("fw/kernel.bin", "kernem")
    write_file("copied.txt", "# board 17\r\n{boot_line}\r\n\r\n{kernel_line} # checked\r\n")
    command = each("verify board fw bad out", "verify board fw bad out --plan copied.txt")
    expect run_command(command) == CommandResult { exit_code: 1, stdout: listed + summary }
    expect run_command("{command} --limit 0")
      == CommandResult { exit_code: 1, stdout: "(1 fault not listed)\n{summary}" }
  })
}

test "a plan that can't be read is an input error" with scenarios {
  (file, reason) = each(
    ("missing.txt", "no such file or folder"),
    ("out", "it's a folder"),
    ("out/U1.bin", "it isn't UTF-8 text"),
  )

  with_images(samples.aligned, () => {
    expect run_command("verify board fw bad out --plan {file}") == failure(2, "{file}: {reason}")
    expect run_command("{extract_command} --plan {file}") == failure(2, "{file}: {reason}")
    expect read_file_bytes("flat") is none
  })
}

test "a job is refused whatever the plan is" with scenarios {
  file = each("out/plan.txt", "board", "missing.txt", "out", "out/U1.bin")
  with_images(samples.aligned, () => {
    write_file("bad", "U1 none\nU2 0\n")
    expect run_command("{each("verify board fw bad out", extract_command)} --plan {file}")
      == failure(3, "refused: fixed section boot lands in bad block 0 of U2")
  })
}

test "without --plan, verify ignores a plan.txt among the readbacks" with scenarios {
  with_images(samples.aligned, () => {
    write_file("out/plan.txt", boot_line)
    expect run_command("verify board fw bad out") == CommandResult { stdout: "U1: ok\nU2: ok\n" }
  })
}
