// What plan prints, and how it reports a refusal or a mistake in an input.
import server/scenarios { CommandResult, run_command, write_file }
import ../main { failure, with_files, with_inputs }
import ./samples

test "plan moves a section past a bad block" with scenarios {
  with_inputs(samples.basic, () => {
    expect run_command("plan board fw bad") == CommandResult { stdout: samples.basic.plan }
  })
}

test "plan finds an arrangement where largest first leaves a section out" with scenarios {
  files: List<(Str, [u8])> = [
    ("board", "page-size 1\npages-per-block 1\nblocks 0xa\nbank\nchip U1\n"),
    ("bad", "U1 5\n"),
    ("fw/sections.txt", "kernel kernel.bin align 1\ncfg cfg.bin align 1\nmac mac.bin align 8\n"),
    ("fw/kernel.bin", "kern"),
    ("fw/cfg.bin", "cfg"),
    ("fw/mac.bin", "ma"),
  ]

  plan = """
    0x00000000-0x00000001  placed  mac     2 bytes
    0x00000002-0x00000004  placed  cfg     3 bytes
    0x00000006-0x00000009  placed  kernel  4 bytes
    9 of 9 usable bytes are taken, with 1 bad block

    """

  with_files(files, () => {
    expect run_command("plan board fw bad") == CommandResult { stdout: plan }
  })
}

test "a refusal says why" with scenarios {
  (sections, reason) = each(
    ("a boot.bin at 7", "fixed section a lands in bad block 1 of U2"),
    ("a boot.bin at 30", "fixed section a goes past the board's last address, 0x0000001f"),
    ("a boot.bin at 0\nb boot.bin at 2", "fixed sections a and b overlap"),
    ("a ten align 32", "there's no room for section a"),
    ("a ten\nb ten", "there's room for each section, but not for all of them together"),
    ("a huge", "section a is larger than the whole board"),
  )

  with_inputs(samples.basic, () => {
    write_file("fw/sections.txt", sections)
    write_file("fw/ten", "x".repeat(10))
    write_file("fw/huge", "x".repeat(33))
    expect run_command("plan board fw bad") == failure(3, "refused: {reason}")
  })
}

test "a mistake in an input names its file and line" with scenarios {
  (file, text, message) = each(
    ("board", "\nblocks", "board:2: expected blocks COUNT"),
    ("bad", "U1 4", "bad:1: a chip's blocks go from 0 to 3"),
    ("fw/boot.bin", "", "fw/boot.bin: the file is empty"),
    ("fw/sections.txt", "a gone", "fw/gone: no such file or folder"),
    ("fw/sections.txt", "a ../bad", "fw/sections.txt:1: ../bad isn't inside the firmware's folder"),
  )

  with_inputs(samples.basic, () => {
    write_file(file, text)
    expect run_command("plan board fw bad") == failure(2, message)
  })
}

test "a comment that ends in a lone CR doesn't hide a bad block" with scenarios {
  with_inputs(samples.basic, () => {
    write_file("bad", "U1 none\nU2 1  # first scan\rU2 0\n")
    expect run_command("plan board fw bad")
      == failure(3, "refused: fixed section boot lands in bad block 0 of U2")
  })
}

test "a # in a file's name doesn't make a fixed section movable" with scenarios {
  with_inputs(samples.basic, () => {
    write_file("fw/boot.bin#2", "new")
    write_file("fw/sections.txt", "boot boot.bin#2 at 0x10\n")
    message = "a file's name can't have a #, and a comment after one needs a space before it"
    expect run_command("plan board fw bad") == failure(2, "fw/sections.txt:1: {message}")
  })
}
