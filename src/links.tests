import system { FakeDisk }

with Fs, Disk, FileInfo, FileControl = FakeDisk.new()

fn link(at: Str, target: Str) {
  file_details.make_symlink(system.any_path(target), system.any_path(at))
}

// These all name one folder. The working folder is /here.
const spellings: List<Text> = [
  "disk/build/fw", "build/fw", "fw", "fw/", "fw/.", "fw/./", "./fw", "current", "../here/current",
  "/here/current", "/here/disk/build/fw",
]

fn make_folder() {
  for file in ["real", "fw/deep", "current/deep", "build/fw/deeper"] {
    Fs.files["disk/build/fw/{file}"] = []
  }

  link("build", "disk/build")
  link("fw", "disk/build/fw")
  link("current", "build/fw")
  link("fw/up", "..")
  link("fw/again", "/here/fw/fw/deep")
}

test "no link that the runtime would follow is said to lead out" {
  make_folder()
  folder = system.any_path(spellings[each(0..spellings.size)])
  for i, spelling in spellings {
    for j, start in [
      "",
      "../{spelling}/",
      "/here/{spelling}/",
      "{spelling}/",
      "/other/{spelling}/",
    ] {
      for k, rest in ["real", "fw/deep", "current/deep", "build/fw/deeper", "up/fw/real", "again"] {
        name = "link-{i}-{j}-{k}"
        link("fw/{name}", "{start}{rest}")
        member = Member(folder, name)
        if member.route() is :leads_out(_) { expect io.open(member.path) fails _ }
      }
    }
  }
}

test "a link that stays inside is told from one that can't be judged" {
  make_folder()
  (target, route) = each(
    ("real", Route.stays_inside),
    ("/here/disk/build/fw/real", Route.stays_inside),
    ("../real", Route.leads_out("link")),
    ("/other/real", Route.leads_out("link")),
    ("/other/current/nothing", Route.leads_out("link")),
    ("/other/current/real", Route.unknown),
    ("nothing", Route.unknown),
    ("link", Route.unknown),
  )

  link("fw/link", target)
  expect Member("current", "link").route() == route
}

test "only the pipe that's inside the folder is opened by its other path" {
  io.make_folders("fw")
  file_details.make_pipe("fw/list", 0o666)
  expect Member("fw", "list", pipe_path: "fw/list").open().stat().kind is :pipe

  // This is what it would find if the pipe were swapped for a link, and then swapped back.
  Fs.files["outside"] = []
  expect Member("fw", "list", pipe_path: "outside").open() fails io.Error { reason: :changed, .. }
}

// A writer that's waiting goes ahead at the first open, and its lines are lost if that's closed.
test "a pipe is opened just once" {
  io.make_folders("fw")
  file_details.make_pipe("fw/list", 0o666)
  before = Disk.open.calls.size
  _ = Member("fw", "list", pipe_path: "fw/list").open()
  expect Disk.open.calls.size == before + 1
}
