#!/bin/sh
# Runs the built program on the longest search for an arrangement that it makes.
. "$(dirname "$0")/helpers.sh"

# Largest first leaves one of these 22 sections out. This takes the number of the one bad block.
make_job() {
  printf 'page-size 1\npages-per-block 1\nblocks 44\nbank\nchip U1\n' > board
  echo "U1 $1" > bad
  mkdir firmware
  printf x > firmware/one
  printf xx > firmware/two
  echo 'first one align 64' > firmware/sections.txt
  for i in $(seq 21); do echo "s$i two"; done >> firmware/sections.txt
}

no_arrangement_fits() {
  make_job 20
  expect_exit 3 plan board firmware bad
  expect_printed 'not for all of them together'
}

an_arrangement_just_fits() {
  make_job 21
  expect_exit 0 plan board firmware bad
  expect_printed '0x00000000-0x00000000  placed  first'
  expect_printed '43 of 43 usable bytes are taken'
}

check no_arrangement_fits
check an_arrangement_just_fits
