#!/bin/sh
# Runs the built program with an 80 MiB root, on two 128 MiB chips that have ten bad blocks each.
. "$(dirname "$0")/helpers.sh"

in_partition='partition 96M at 1M spare 4M'

# Takes the rest of root's line in sections.txt.
make_job() {
  cat > board <<END
page-size 2112
pages-per-block 64
blocks 1024
reserve 64 at 2048
bank
chip U1
chip U2 wires 1 2 3 4 5 6 7 0
END
  { echo U1 $(seq 4 100 904); echo U2 $(seq 54 100 954); } > bad
  make_firmware $((80 << 20)) "$1"
}

make_images_with_a_fill() {
  make_job "$in_partition"
  echo 'fill 0xa5' >> board
  expect_exit 0 split board firmware bad --out images
}

no_unbroken_run_has_room() {
  make_job 'align 4K'
  expect_exit 3 plan board firmware bad
  expect_printed "there's no room for section root"
}

a_partition_skips_the_bad_blocks() {
  make_job "$in_partition"
  expect_exit 0 split board firmware bad --out images
  expect_printed '0x00140000-0x00d7ffff  piece   root'
  expect_printed 'partition root at 0x00100000: 2,097,152 bytes skipped, 14,680,064 bytes left'
  expect_exit 0 verify board firmware bad images --plan images/plan.txt
  expect_exit 0 extract board firmware bad images root --out root
  cmp root firmware/root.bin
  expect_exit 4 extract board firmware bad images boot --out root
}

a_fill_changes_only_unused_memory() {
  make_images_with_a_fill
  grep -v '^fill' board > board-without-fill
  expect_exit 0 split board-without-fill firmware bad --out images-without-fill
  cmp images/plan.txt images-without-fill/plan.txt
  expect_exit 0 verify board firmware bad images --plan images/plan.txt

  # It goes in all that's past the partition but 12 bad blocks. The firmware has no 0xa5 of its own.
  expect_exit 0 join board images --out memory
  [ $(LC_ALL=C tr -cd '\245' < memory | wc -c) = $(((159 << 20) - 12 * (128 << 10))) ]
}

a_new_bad_block_matters_only_if_it_moves_root() {
  make_images_with_a_fill

  # Block 380 is in the partition's free room.
  { cat bad; echo 'U2 380'; } > grown
  expect_exit 0 verify board firmware grown images --plan images/plan.txt

  { cat bad; echo 'U2 30'; } > grown
  expect_exit 2 extract board firmware grown images root --out root --plan images/plan.txt
  expect_printed 'images/plan.txt: the inputs give a different plan'
  [ ! -e root ]
  expect_exit 0 extract board firmware bad images root --out root --plan images/plan.txt
  cmp root firmware/root.bin
}

check no_unbroken_run_has_room
check a_partition_skips_the_bad_blocks
check a_fill_changes_only_unused_memory
check a_new_bad_block_matters_only_if_it_moves_root
