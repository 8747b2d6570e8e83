#!/bin/sh
# Runs the built program, with its real vector instructions, on four 64 MiB NAND chips.
. "$(dirname "$0")/helpers.sh"

root_size=200000001

make_job() {
  cat > board <<END
page-size 2112
pages-per-block 64
blocks 512
reserve 64 at 2048
bank interleave 1
chip U1
chip U2 wires 7 6 5 4 3 2 1 0
chip U3 wires 1 2 3 4 5 6 7 0
chip U4 wires 3 1 2 0 7 6 4 5
END
  printf 'U1 none\nU2 3\nU3 none\nU4 500\n' > bad
  make_firmware $root_size 'align 4K'
}

make_images() {
  make_job
  expect_exit 0 split board firmware bad --out images
  expect_printed '0x00200000-0x0c0bc200  placed  root'
}

images_read_back() {
  make_images

  # U2 gets each b (0x62) of boot.bin, which is F (0x46) when it's reversed.
  head -c 2048 /dev/zero | tr '\0' F > page
  head -c 64 /dev/zero | LC_ALL=C tr '\0' '\377' >> page
  head -c 2112 images/U2.bin | cmp - page

  expect_exit 0 join board images --out memory
  head -c 1048576 memory | cmp - firmware/boot.bin
  tail -c +$((0x200000 + 1)) memory | head -c $root_size | cmp - firmware/root.bin
  expect_exit 0 verify board firmware bad images
  expect_exit 0 verify board firmware bad images --plan images/plan.txt
}

# A bad block that's found after split moves root, which is no fault of the chips.
a_moved_section_stops_verify() {
  make_images
  echo 'U2 30' >> bad
  expect_exit 2 verify board firmware bad images --plan images/plan.txt
  expect_printed 'images/plan.txt: the inputs give a different plan'
  expect_printed '0x00200000-0x0c0bc200 placed root'
  expect_printed '0x00f80000-0x0ce3c200 placed root'
}

# verify waits at the pipe for its plan, with the firmware already read.
changed_firmware_stops_verify() {
  make_images
  mkfifo slow-plan
  { touch firmware/root.bin; cat images/plan.txt; } > slow-plan &
  expect_exit 2 verify board firmware bad images --plan slow-plan
  expect_printed 'firmware/root.bin: it has changed'
}

# Lines that arrive through a pipe are no change.
sections_may_come_through_a_pipe() {
  make_job
  rm firmware/sections.txt
  mkfifo firmware/sections.txt
  { sleep 0.1; echo 'boot boot.bin at 0'; } > firmware/sections.txt &
  expect_exit 0 plan board firmware bad
}

faults_are_traced() {
  make_images
  printf G | dd of=images/U2.bin bs=1 seek=$((65 * 2112 + 9)) conv=notrunc 2> /dev/null
  expect_exit 1 verify board firmware bad images
  expect_printed 'U2 block 1 page 1 byte 9 (offset 0x00021849): wrote 0x46, read 0x47 (D0)'
  expect_printed 'boot+0x82025 at address 0x00082025'
  expect_printed 'U2: 1 wrong byte in block 1'

  # Another chip dies too. It reads as zeros, and the firmware has none.
  head -c $((512 * 64 * 2112)) /dev/zero > images/U4.bin
  expect_exit 1 verify board firmware bad images
  expect_printed 'U4: 66,977,792 wrong bytes in blocks 0-499 501-511'
}

a_fixed_section_in_a_bad_block_is_refused() {
  make_images
  echo 'U3 1' >> bad
  expect_exit 3 split board firmware bad --out refused
  expect_printed 'fixed section boot lands in bad block 1 of U3'
  [ ! -e refused ]

  # The refusal comes first, even if the plan can't be opened or would never arrive.
  mkfifo pipe
  ln -s loop loop
  for plan in missing/plan.txt board/plan.txt loop pipe; do
    expect_exit 3 verify board firmware bad images --plan $plan
  done
}

check images_read_back
check a_moved_section_stops_verify
check changed_firmware_stops_verify
check sections_may_come_through_a_pipe
check faults_are_traced
check a_fixed_section_in_a_bad_block_is_refused
