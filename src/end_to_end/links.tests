// Inputs that are links, which have to stay inside their folders. test/links.sh has more.
import file_details
import io
import system
import server/scenarios { CommandResult, main_host, read_file_bytes, run_command, write_file }
import ../main { failure, with_files, with_images, with_inputs }
import ./meddling { each_pause, link }
import ./samples

const firmware_commands: List<Text> = [
  "plan board FW bad",
  "split board FW bad --out flat",
  "verify board FW bad out",
  "extract board FW bad out kernel --out flat",
]

const unlisted = 0o111  // This is to a folder's owner what mode 711 is to other users.

fn leads_out(link_name: Str) -> CommandResult {
  failure(2, "{link_name}: it's a link that leads out of its folder")
}

// Moves a file or a folder, and leaves a link in its place.
fn move_and_link(from: Path, to: Path, target: Path) {
  main_host().run_function(() => {
    io.make_folders(to)  // This makes the folders above it.
    io.remove(to)
    io.rename(from, to)
  })

  link(from, target)
}

fn set_mode(folder: Path, mode: Int) {
  main_host().run_function(() => file_details.chmod(folder, mode))
}

fn has_saved() -> Bool { main_host().run_function(() => io.exists("flat")) }

// Each kind of file that has to be inside its folder.
fn any_member() -> (Str, Str) {
  each(("fw", "sections.txt"), ("fw", "kernel.bin"), ("out", "U2.bin"))
}

test "a link out of its folder is refused in one line" with scenarios {
  file = each("fw/kernel.bin", "fw/sections.txt", "out/U2.bin")
  with_images(samples.basic, () => {
    write_file("outside", read_file_bytes(file) else panic("it's there"))
    link(system.any_path(file), "../outside")
    expect run_command("verify board fw bad out") == leads_out(file)
  })
}

test "a link may name its folder by the link that the folder was given as" with scenarios {
  file = each("kernel.bin", "sections.txt")
  (folder, real) = each(("releases/fw", "real"), ("release", "fw/real"))
  with_inputs(samples.basic, () => {
    move_and_link("fw", system.any_path(folder), system.any_path(folder))
    move_and_link("fw/{file}", system.any_path("fw/{real}"), system.any_path("/here/fw/{real}"))
    expect run_command("plan board fw bad") == CommandResult { stdout: samples.basic.plan }
  })
}

test "sections.txt isn't read from another folder that has the same name" with scenarios {
  command = firmware_commands[each(0..firmware_commands.size)].replace("FW", "current")
  with_images(samples.basic, () => {
    link("current", "fw")
    write_file("fw/list.txt", "kernel kernel.bin at 0")
    write_file("other/current/list.txt", "kernel kernel.bin at 16")
    link("fw/sections.txt", "/here/other/current/list.txt")
    expect run_command(command) == failure(2, "current/sections.txt: access is denied")
    expect not has_saved()
  })
}

test "sections.txt isn't read from outside a folder that can't be listed" with scenarios {
  command = firmware_commands[each(0..firmware_commands.size)].replace("FW", "fw")
  with_images(samples.basic, () => {
    write_file("outside", "kernel kernel.bin at 16")
    link("fw/sections.txt", "../outside")
    set_mode("fw", unlisted)
    expect run_command(command) == leads_out("fw/sections.txt")
    expect not has_saved()
  })
}

test "a folder's own files are used, and not their namesakes elsewhere" with scenarios {
  files: List<(Str, [u8])> = [
    ("board", "page-size 8\npages-per-block 1\nblocks 4\nbank\nchip U1\n"),
    ("bad", "U1 none\n"),
    ("current/boot.bin", "boot\n"),
    ("current/list.txt", "boot boot.bin at 0\n"),
    ("other/current/boot.bin", "other\n"),
    ("other/current/list.txt", "boot boot.bin at 16\n"),
  ]

  with_files(files, () => {
    plan = "plan board current bad"
    expect run_command(plan) == failure(2, "current/sections.txt: no such file or folder")

    write_file("current/sections.txt", "boot ../other/current/boot.bin at 0\n")
    message = "../other/current/boot.bin isn't inside the firmware's folder"
    expect run_command(plan) == failure(2, "current/sections.txt:1: {message}")

    write_file("current/sections.txt", "boot boot.bin at 8\n")
    one_section = """
      0x00000008-0x0000000c  fixed   boot  5 bytes
      5 of 32 usable bytes are taken, with 0 bad blocks

      """
    expect run_command(plan) == CommandResult { stdout: one_section }
    expect run_command("plan board current/. bad") == CommandResult { stdout: one_section }

    write_file("bad", "U1 1\n")
    write_file("current/sections.txt", "boot boot.bin at 0\ncfg etc/cfg.bin\n")
    write_file("current/etc/cfg.bin", "config")
    two_sections = """
      0x00000000-0x00000004  fixed   boot  5 bytes
      0x00000010-0x00000015  placed  cfg   6 bytes
      11 of 24 usable bytes are taken, with 1 bad block

      """
    expect run_command("split board ./current/ bad --out images")
      == CommandResult { stdout: two_sections }
    expect run_command("verify board current bad images --plan images/plan.txt")
      == CommandResult { stdout: "U1: ok\n" }
  })
}

test "a link is followed just if it stays in its folder, however that's given" with scenarios {
  (folder, file) = any_member()
  given = each("F", "F/", "./F", "F/.", "F/sub/..", "/here/F", "current", "/here/current")
    .replace("F", folder)
  command = "verify board fw bad out".replace(folder, given)
  inside = ["real", "sub/../real", "/here/{folder}/real"]
  outside = [
    "../outside",
    "/here/outside",
    "/here/other/current/real",
    "/here/other/{folder}/real",
    "../{folder}/real",
    "../current/real",
    "/here/alias/{folder}/real",
  ]

  mode = each(0o755, unlisted)
  with_images(samples.basic, () => {
    // These are all sound, so a link that's followed passes.
    contents = read_file_bytes("{folder}/{file}") else panic("it's there")
    for name in ["real", "sub/real"] { write_file("{folder}/{name}", contents) }
    for name in ["current", folder] { write_file("other/{name}/real", contents) }
    write_file("outside", contents)
    link("current", system.any_path(folder))
    link("alias", "/here")

    for target in inside[..] + outside {
      set_mode(system.any_path(folder), 0o755)
      link(system.any_path("{folder}/{file}"), system.any_path(target))
      set_mode(system.any_path(folder), mode)
      answer = run_command(command)
      if inside.has(target) {
        expect answer == CommandResult { stdout: "U1: ok\nU2: ok\n" }
      } else {
        expect answer.exit_code == 2 and answer.stdout == "" and answer.stderr.contains("/{file}: ")
      }
    }
  })
}

// A later look would find the link and stop the job, but by then it would have been followed.
test "nothing outside is opened, whenever a file becomes a link to it" with scenarios {
  (folder, file) = any_member()
  path = "{folder}/{file}"
  command = "verify board fw bad out"
  pause = each_pause(command)
  with_images(samples.basic, () => {
    contents = read_file_bytes(path) else panic("it's there")
    write_file("outside", contents)
    answers = ["../outside", "../nothing"].map(target => {
      main_host().run_function(() => io.remove(system.any_path(path)))
      write_file(path, contents)
      pause.run(
        () => run_command(command),
        () => link(system.any_path(path), system.any_path(target)),
      )
    })

    expect answers[0].0 == answers[1].0
  })
}
