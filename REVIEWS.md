# Reviews

## 2027-01-08, at 1225a22
One bug was found.

### Bug: split mixes two firmwares if the folder is replaced while it's read
Make two releases, and switch a link from one to the other in a single step, just after split starts:

    printf 'page-size 2K\npages-per-block 64\nblocks 1024\nbank\nchip U1\n' > board.txt
    echo 'U1 none' > bad.txt
    for v in A B; do
      mkdir $v
      printf 'root root.bin at 1M\nboot boot.bin at 0\n' > $v/sections.txt
      head -c 80M /dev/zero | tr '\0' $v > $v/root.bin
      printf $v$v$v$v > $v/boot.bin
    done
    ln -s A fw; ln -s B next
    (sleep 0.005; mv -T next fw) & chipsplit split board.txt fw bad.txt --out out

**The right answer** is A's images, or B's, or an error and no images. `fw` held one whole release at every moment, and SPEC.md says that the images reproduce the firmware exactly. A readback that's replaced during a run already gives exit code 2.

**The program** exited with 0 and no warning, and out/U1.bin had B's boot with A's root, in 10 runs of 10. Swapping two real folders with `mv` did the same. The switch has to come while the sections are being read, which took 3.7 s for the largest firmware tried, and under 0.1 s here.

verify does it too. It finds faults in that image against A alone and against B alone. But with the same switch during its run, it printed `U1: ok` and exited with 0, even with `--plan`, in 10 runs of 10.

### Gaps for the owner to decide
Each was seen on the built program. Unless it says otherwise, a case splits this job, and then changes one input. The board is `page-size 4`, `pages-per-block 1`, `blocks 4`, `fill 0xa5`, `bank`, `chip U1` and `chip U2`, with no bad blocks. The one section is `root r partition 32 at 0`, and r holds `config`.

1. **With a fill, verify `--plan` can blame a sound chip for another's new bad block.** After `U2 2` is listed, the plan is accepted, and the untouched images give `U1: 4 wrong bytes in block 2`. Shrinking the partition to 24 gets both chips blamed. README.md warns of this, but lists of bad blocks do grow, and `--plan` was added so that sound chips aren't scrapped. Should verify refuse such a job, or pass it?
2. **extract `--plan` saves wrong bytes, and exits with 0, if the board's description has changed.** With `bank interleave 2` it saved `cnofi` and 0xff, and verify `--plan` blamed both chips. Changed wiring garbles the file too. README.md named the wiring, but not the interleave. Should a plan record its board?
3. **A partition's room has no trap.** This board reads `config` and then 26 bytes of 0xff, with no 0xa5 anywhere. That's the open question in NOTES.md.
4. **A write to a readback is missed if its time is put back.** On a 1 GiB board, join exited with 0 though a byte was written during the run, followed by `touch -r`. Without the `touch` it exited with 2. NOTES.md warns only of a write within one tick of the clock.

These could hurt too, but the tickets have accepted them:
- Without `--plan`, after `U1 0` is listed, extract saves six bytes of 0xff and exits with 0.
- A changed fill gets past `--plan`, and both chips are blamed (with root made movable).
- A job is refused though it would fit if it has 23 movable sections that don't fit largest first, or if its only room lies among a bad block's bytes.

### What else was tried
None of this showed a bug.
- About 23,800 generated jobs against a new model, of which 10,900 were rightly refused. They mixed banks, wiring, reserved bytes, fills, bad blocks, line endings and all three kinds of section. Plans, images, fault reports, join and extract matched byte for byte, as did extract `--plan` after a new bad block.
- Edge values of `fill`, addresses and sizes up to 2^56, odd names of files, chips and sections, links in and out of folders, and inputs through pipes.
- Short readbacks and plans, outputs that exist or can't be written, a killed split and join, and two runs at once for one output.
- A 4.5 GiB section on an 8 GiB board (split 29 s, verify 3 s, extract 8 s). Also 10,000 sections, 1,100 chips, an interleave of 256M, and plans with 41,600 bad blocks or a search of 22 sections, each under 4 s.

## 2027-01-08, a second review, at 339e2aa
Three more bugs were found, of which the last two are small. The code hasn't changed, so the first review's bug and gaps still stand. Each case below starts from this job:

    printf 'page-size 2K\npages-per-block 64\nblocks 1024\nbank\nchip U1\n' > board.txt
    echo 'U1 none' > bad.txt
    mkdir fw; echo 'root root.bin at 1M' > fw/sections.txt
    head -c 80M /dev/urandom > fw/root.bin

### Bug 1: split saves part of a section whose file is still being written

    gzip -1 < fw/root.bin > root.gz
    gunzip < root.gz > fw/root.bin &
    sleep 0.2; chipsplit split board.txt fw bad.txt --out out

**The right answer** is the whole root, or an error and no images. Rule 4 says that all of every section is placed, and this file changes size while split reads it. One that's being overwritten at the same size (`1<>` in place of `>`) already gives exit code 2.

**The program** exited with 0 and no warning, and saved only 29 to 32 million of root's 83,886,080 bytes, in 10 runs of 10. The only sign is the size in the plan. Once gunzip had finished, verify blamed U1 for 51,604,167 wrong bytes, and verify `--plan` exited with 2. Unlike the first review's bug, this needs just one section and no change of folder, and split only has to start while the file is being unpacked.

### Bug 2: verify loses its report without a word, if it has found faults

    chipsplit split board.txt fw bad.txt --out out
    printf x | dd of=out/U1.bin conv=notrunc
    chipsplit verify board.txt fw bad.txt out > /dev/full

**The right answer** is a message and exit code 101, which README.md gives for a report that can't be printed. A sound board gets both.

**The program** exited with 1, and printed nothing on standard error. It was as silent with standard output closed, and when a limit on the file's size cut a longer report off in mid-line. The board still fails, but nothing says that the record of which chips to replace is lost.

### Bug 3: another user's interrupted split blocks that output
Run this as root. The `chown` stands in for an earlier operator, since no second account was used.

    timeout -s INT 0.1 chipsplit split board.txt fw bad.txt --out images
    chown -R 1234 .partial-tree-of-images
    chipsplit split board.txt fw bad.txt --out images

**The right answer** is the images, since NOTES.md says that the next run with that output removes the hidden folder. If it can't be removed, the error should name it.

**The program** said `can't save images: it's busy` and exited with 4, on every try, though nothing else was running. With `chmod -R g+rwX` in place of the `chown`, split succeeded, but left the hidden folder with the interrupted run's images in it.

### Gaps for the owner to decide
1. **A list that's cut short can be taken as whole.** Cut to 18 bytes, sections.txt puts the fixed root at address 1. The bad blocks `U1 300` get the job refused, but cut to `U1 3` they let root into block 300. Both times split exited with 0, and verify `--plan` passed with the same inputs. Should a last line with no ending be refused?
2. **A link to a file in its own folder is refused if its path leaves the folder on the way.** With a section's link in fw that points to `../fw/FILE`, the program says that it points outside its folder, and exits with 2. So it does for one made by `ln -s $PWD/fw/FILE`, where `$PWD` goes through a link. Other absolute links within the folder work. Should these?
3. **Exit code 4 doesn't always mean that nothing was saved.** If the last sync fails, split, join and extract exit with 4 and leave their whole output. split says `it may or may not have been done`. Should README.md say so?

### What else was tried
None of this showed another bug.
- 3,344 runs of split, verify, join and extract, each with one of five errors or three signals injected into one real system call. None left a partial output under its name, or passed a faulty board.
- 335 generated boards that span several of the program's 512 KiB windows, against a new model. They had partitions across banks with no byte to spare, interleaves that don't line up with the blocks, sections of zeros, `fill 0` and bursts of faults. join, extract and verify's counts of bytes, blocks and pins all matched. 67 of them ran on valgrind's emulated processor.
- A section's file replaced by `cp`, `dd` or `install` during the read, and bad blocks from a pipe that stalled for 65 s.
- Outputs with a trailing slash, `..`, 255 bytes or invalid UTF-8 in their names, four umasks, a setgid folder, closed standard streams, repeated options, and lists with Latin-1, NULs or a byte-order mark in the middle.
- Pages of 1 and 9 bytes, 16 reserved areas to a page, a bank of 128 chips, an interleave of 2,560M, and a dead chip with a million faults listed, each under 12 s. Planning grows with the square of the bad blocks, but it took an unlikely 160,000 to reach 20 s.
