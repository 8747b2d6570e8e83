const boot = "0x00-0x03 fixed boot 4 bytes"
const kernel = "0x08-0x0d placed kernel 6 bytes"
const plan = "{boot}\n{kernel}\n10 of 32 usable bytes are taken, with 0 bad blocks\n"

test "spacing, comments, line endings and other lines don't count" {
  end = each("\n", "\r\n", "\r")
  other = each("", "# {boot}", "9 of 28 usable bytes", "board 0x17", "0", "0X10", "x0x")
  spaced = boot.replace(" ", " \t")
  saved = "\u{feff} {spaced} # ok{end}{other}{end}{kernel}#ok{each("", end)}"
  expect first_difference(saved, plan) is none
}

test "a section line has to match word for word" {
  changed = each(
    "0x10-0x15 placed kernel 6 bytes",
    "0x08-0x0D placed kernel 6 bytes",
    "0x8-0xd placed kernel 6 bytes",
    "0x08-0x0d fixed kernel 6 bytes",
    "0x08-0x0d placed Kernel 6 bytes",
    "0x08-0x0d placed kernel 7 bytes",
    "0x08-0x0d placed kernel6 bytes",
    "0x08-0x0d placed kernel 6",
    "0x08-0x0d placed kernel 6 bytes ok",
    "0x",
  )

  expect first_difference("{boot}\n{changed}", plan)
    == Difference { saved: changed, current: kernel }
}

test "the first line that's out of order, missing or extra is the difference" {
  expect first_difference("{kernel}\n{boot}", plan) == Difference { saved: kernel, current: boot }
  expect first_difference(boot, plan) == Difference { saved: none, current: kernel }
  expect first_difference("{plan}{kernel}", plan) == Difference { saved: kernel, current: none }
  expect first_difference(each("", "# {boot}", "10 of 32"), plan)
    == Difference { saved: none, current: boot }
}
