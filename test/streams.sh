#!/bin/sh
# Runs the built program with a standard output that can't take verify's report.
set -e

printf 'page-size 2K\npages-per-block 1\nblocks 16\nbank\nchip U1\n' > board
echo 'U1 none' > bad
mkdir firmware faulty
echo 'boot boot.bin at 0' > firmware/sections.txt
echo boot > firmware/boot.bin
"$PROGRAM" split board firmware bad --out sound > /dev/null
head -c 32768 /dev/zero > faulty/U1.bin

# The faulty board's report is 4 MB, and the runtime lets a pipe hold up to 1 MiB.
verify() {
  code=0
  "$PROGRAM" verify board firmware bad "$1" --limit 32768 2> errors || code=$?
  echo $code > code
}

expect_lost() {
  if [ "$(cat code)" != 101 ] || ! grep -q 'standard output' errors; then
    echo "$1: expected exit code 101 and a message, but got $(cat code): $(cat errors)"
    exit 1
  fi
}

for readbacks in sound faulty; do
  verify $readbacks > /dev/full
  expect_lost "$readbacks, on a full disk"
  verify $readbacks >&-
  expect_lost "$readbacks, with no standard output"
done

(ulimit -f 1; verify faulty > report)
expect_lost 'cut off by a limit on its size'
verify faulty | head -1 > /dev/null
expect_lost 'cut off by its reader'

# A reader that's only slow gets all of it.
verify faulty | { sleep 3; cat > report; }
[ "$(cat code)" = 1 ]
[ "$(grep -c '^U1 block' report)" = 32768 ]
