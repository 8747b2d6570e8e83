#!/bin/sh
# Runs the built program, with its real vector instructions, on four 64 MiB NAND chips.
set -e

expect_exit() {
  expected=$1
  shift
  code=0
  "$PROGRAM" "$@" > printed 2>&1 || code=$?
  if [ "$code" != "$expected" ]; then
    echo "$*: expected exit code $expected, but got $code: $(cat printed)"
    exit 1
  fi
}

expect_printed() {
  grep -qF -- "$1" printed || { echo "expected '$1', but got: $(cat printed)"; exit 1; }
}

cat > board <<END
page-size 2112
pages-per-block 64
blocks 512
reserve 64 at 2048
bank interleave 1
chip U1
chip U2 wires 7 6 5 4 3 2 1 0
chip U3 wires 1 2 3 4 5 6 7 0
chip U4 wires 3 1 2 0 7 6 4 5
END
printf 'U1 none\nU2 3\nU3 none\nU4 500\n' > bad
mkdir firmware
printf 'boot boot.bin at 0\nroot root.bin align 4K\n' > firmware/sections.txt
yes abc | head -c 1048576 > firmware/boot.bin
root_size=200000001
seq 30000000 | head -c $root_size > firmware/root.bin

expect_exit 0 split board firmware bad --out images
expect_printed '0x00200000-0x0c0bc200  placed  root'

# U2 gets each b (0x62) of boot.bin, which is F (0x46) when it's reversed.
head -c 2048 /dev/zero | tr '\0' F > page
head -c 64 /dev/zero | LC_ALL=C tr '\0' '\377' >> page
head -c 2112 images/U2.bin | cmp - page

expect_exit 0 join board images --out memory
head -c 1048576 memory | cmp - firmware/boot.bin
tail -c +$((0x200000 + 1)) memory | head -c $root_size | cmp - firmware/root.bin
expect_exit 0 verify board firmware bad images
expect_exit 0 verify board firmware bad images --plan images/plan.txt

# A bad block that's found after split moves root, which is no fault of the chips.
{ cat bad; echo 'U2 30'; } > grown
expect_exit 2 verify board firmware grown images --plan images/plan.txt
expect_printed 'images/plan.txt: the inputs give a different plan'
expect_printed '0x00200000-0x0c0bc200 placed root'
expect_printed '0x00f80000-0x0ce3c200 placed root'

# verify waits at the pipe for its plan, with the firmware already read.
mkfifo slow-plan
{ touch firmware/root.bin; cat images/plan.txt; } > slow-plan &
expect_exit 2 verify board firmware bad images --plan slow-plan
expect_printed 'firmware/root.bin: it has changed'

# Lines that arrive through a pipe are no change.
mkdir piped
cp firmware/boot.bin piped
mkfifo piped/sections.txt
{ sleep 0.1; echo 'boot boot.bin at 0'; } > piped/sections.txt &
expect_exit 0 plan board piped bad

printf G | dd of=images/U2.bin bs=1 seek=$((65 * 2112 + 9)) conv=notrunc 2> /dev/null
expect_exit 1 verify board firmware bad images
expect_printed 'U2 block 1 page 1 byte 9 (offset 0x00021849): wrote 0x46, read 0x47 (D0)'
expect_printed 'boot+0x82025 at address 0x00082025'
expect_printed 'U2: 1 wrong byte in block 1'

# A dead chip reads as zeros, and the firmware has none.
head -c $((512 * 64 * 2112)) /dev/zero > images/U4.bin
expect_exit 1 verify board firmware bad images
expect_printed 'U4: 66,977,792 wrong bytes in blocks 0-499 501-511'

echo 'U3 1' >> bad
expect_exit 3 split board firmware bad --out refused
expect_printed 'fixed section boot lands in bad block 1 of U3'
[ ! -e refused ]

# The refusal comes first, even if the plan can't be opened or would never arrive.
mkfifo pipe
ln -s loop loop
for plan in missing/plan.txt board/plan.txt loop pipe; do
  expect_exit 3 verify board firmware bad images --plan $plan
done

# Two 128 MiB chips with ten bad blocks each have no unbroken run for an 80 MiB root.
rm -r images memory
cat > board <<END
page-size 2112
pages-per-block 64
blocks 1024
reserve 64 at 2048
bank
chip U1
chip U2 wires 1 2 3 4 5 6 7 0
END
{ echo U1 $(seq 4 100 904); echo U2 $(seq 54 100 954); } > bad
seq 30000000 | head -c $((80 << 20)) > firmware/root.bin
expect_exit 3 plan board firmware bad
expect_printed "there's no room for section root"

printf 'boot boot.bin at 0\nroot root.bin partition 96M at 1M spare 4M\n' > firmware/sections.txt
expect_exit 0 split board firmware bad --out images
expect_printed '0x00140000-0x00d7ffff  piece   root'
expect_printed 'partition root at 0x00100000: 2,097,152 bytes skipped, 14,680,064 bytes left'
expect_exit 0 verify board firmware bad images --plan images/plan.txt
expect_exit 0 extract board firmware bad images root --out root
cmp root firmware/root.bin
expect_exit 4 extract board firmware bad images boot --out root

# A fill leaves that plan as it is. It goes in all that's past the partition but 12 bad blocks. The
# firmware has no 0xa5 of its own.
echo 'fill 0xa5' >> board
mv images/plan.txt unfilled.txt
rm -r images root
expect_exit 0 split board firmware bad --out images
cmp images/plan.txt unfilled.txt
expect_exit 0 verify board firmware bad images --plan images/plan.txt
expect_exit 0 join board images --out memory
[ $(LC_ALL=C tr -cd '\245' < memory | wc -c) = $(((159 << 20) - 12 * (128 << 10))) ]

# Block 380 is in the partition's free room.
{ cat bad; echo 'U2 380'; } > grown
expect_exit 0 verify board firmware grown images --plan images/plan.txt

{ cat bad; echo 'U2 30'; } > grown
expect_exit 2 extract board firmware grown images root --out root --plan images/plan.txt
expect_printed 'images/plan.txt: the inputs give a different plan'
[ ! -e root ]
expect_exit 0 extract board firmware bad images root --out root --plan images/plan.txt
cmp root firmware/root.bin

# Largest first leaves one of these 22 sections out, so this is the longest search that's made.
printf 'page-size 1\npages-per-block 1\nblocks 44\nbank\nchip U1\n' > board
echo 'U1 20' > bad
mkdir tight
printf x > tight/one
printf xx > tight/two
echo 'first one align 64' > tight/sections.txt
for i in $(seq 21); do echo "s$i two"; done >> tight/sections.txt
expect_exit 3 plan board tight bad
expect_printed 'not for all of them together'

echo 'U1 21' > bad
expect_exit 0 plan board tight bad
expect_printed '0x00000000-0x00000000  placed  first'
expect_printed '43 of 43 usable bytes are taken'
