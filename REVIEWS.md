# Reviews

## 2027-01-08, at 1225a22
One bug was found.

### Bug: split mixes two firmwares if the folder is replaced while it's read
Make two releases, and switch a link from one to the other in a single step, just after split starts:

    printf 'page-size 2K\npages-per-block 64\nblocks 1024\nbank\nchip U1\n' > board.txt
    echo 'U1 none' > bad.txt
    for v in A B; do
      mkdir $v
      printf 'root root.bin at 1M\nboot boot.bin at 0\n' > $v/sections.txt
      head -c 80M /dev/zero | tr '\0' $v > $v/root.bin
      printf $v$v$v$v > $v/boot.bin
    done
    ln -s A fw; ln -s B next
    (sleep 0.005; mv -T next fw) & chipsplit split board.txt fw bad.txt --out out

**The right answer** is A's images, or B's, or an error and no images. `fw` held one whole release at every moment, and SPEC.md says that the images reproduce the firmware exactly. A readback that's replaced during a run already gives exit code 2.

**The program** exited with 0 and no warning, and out/U1.bin had B's boot with A's root, in 10 runs of 10. Swapping two real folders with `mv` did the same. The switch has to come while the sections are being read, which took 3.7 s for the largest firmware tried, and under 0.1 s here.

verify does it too. It finds faults in that image against A alone and against B alone. But with the same switch during its run, it printed `U1: ok` and exited with 0, even with `--plan`, in 10 runs of 10.

### Gaps for the owner to decide
Each was seen on the built program. Unless it says otherwise, a case splits this job, and then changes one input. The board is `page-size 4`, `pages-per-block 1`, `blocks 4`, `fill 0xa5`, `bank`, `chip U1` and `chip U2`, with no bad blocks. The one section is `root r partition 32 at 0`, and r holds `config`.

1. **With a fill, verify `--plan` can blame a sound chip for another's new bad block.** After `U2 2` is listed, the plan is accepted, and the untouched images give `U1: 4 wrong bytes in block 2`. Shrinking the partition to 24 gets both chips blamed. README.md warns of this, but lists of bad blocks do grow, and `--plan` was added so that sound chips aren't scrapped. Should verify refuse such a job, or pass it?
2. **extract `--plan` saves wrong bytes, and exits with 0, if the board's description has changed.** With `bank interleave 2` it saved `cnofi` and 0xff, and verify `--plan` blamed both chips. Changed wiring garbles the file too. README.md named the wiring, but not the interleave. Should a plan record its board?
3. **A partition's room has no trap.** This board reads `config` and then 26 bytes of 0xff, with no 0xa5 anywhere. That's the open question in NOTES.md.
4. **A write to a readback is missed if its time is put back.** On a 1 GiB board, join exited with 0 though a byte was written during the run, followed by `touch -r`. Without the `touch` it exited with 2. NOTES.md warns only of a write within one tick of the clock.

These could hurt too, but the tickets have accepted them:
- Without `--plan`, after `U1 0` is listed, extract saves six bytes of 0xff and exits with 0.
- A changed fill gets past `--plan`, and both chips are blamed (with root made movable).
- A job is refused though it would fit if it has 23 movable sections that don't fit largest first, or if its only room lies among a bad block's bytes.

### What else was tried
None of this showed a bug.
- About 23,800 generated jobs against a new model, of which 10,900 were rightly refused. They mixed banks, wiring, reserved bytes, fills, bad blocks, line endings and all three kinds of section. Plans, images, fault reports, join and extract matched byte for byte, as did extract `--plan` after a new bad block.
- Edge values of `fill`, addresses and sizes up to 2^56, odd names of files, chips and sections, links in and out of folders, and inputs through pipes.
- Short readbacks and plans, outputs that exist or can't be written, a killed split and join, and two runs at once for one output.
- A 4.5 GiB section on an 8 GiB board (split 29 s, verify 3 s, extract 8 s). Also 10,000 sections, 1,100 chips, an interleave of 256M, and plans with 41,600 bad blocks or a search of 22 sections, each under 4 s.
