# chipsplit
chipsplit is for a factory that programs a board's memory chips before it solders them on. It takes a description of the board, the firmware's sections and each chip's bad blocks. It plans where each section goes, avoiding the bad blocks, and writes an image for each chip that makes up for swapped data wires and leaves reserved bytes free. It can also check what's read back from the chips, and trace any fault to its chip, byte and pin.

## An example
The folder example/ has the three inputs of a small job. The first, board.txt, describes two chips that take turns to hold a byte. The second chip's data wires are out of order.

    page-size 2112       # bytes in a page, counting the reserved ones
    pages-per-block 64
    blocks 16            # in each chip
    reserve 64 at 2048   # in every page

    bank interleave 1
    chip U1
    chip U2 wires 1 2 3 4 5 6 7 0

The second input is the folder firmware/. It has a file for each section, and a sections.txt that says where they may go. Here boot has a fixed address, kernel goes wherever there's room, and root goes in a partition, where it can step over bad blocks.

    boot    boot.txt    at 0
    kernel  kernel.txt  align 256K
    root    root.txt    partition 1M at 0x240000 spare 256K

The third input, bad-blocks.txt, says that U1 has no bad blocks, and that blocks 1 and 9 of U2 are bad.

    U1 none
    U2 1 9

Run these commands from the top of the project to build the program and split that firmware. The build prints some advice about `may edit`, which you should ignore (see "Working on the program").

    stet build -o tmp/chipsplit
    cd example
    ../tmp/chipsplit split board.txt firmware bad-blocks.txt --out ../tmp/images

The new folder tmp/images then has U1.bin and U2.bin, which are the images to program, and plan.txt. split prints that plan too:

    0x00000000-0x00000021  fixed   boot    34 bytes
    0x00080000-0x0008001c  placed  kernel  29 bytes
    0x00280000-0x00280026  piece   root    39 bytes
    partition root at 0x00240000: 262,144 bytes skipped, 786,393 bytes left
    102 of 3,932,160 usable bytes are taken, with 2 bad blocks

After programming the chips, you would read each one back into a file and verify those. Here the images stand in for the readbacks, so this prints `U1: ok` and `U2: ok`:

    ../tmp/chipsplit verify board.txt firmware bad-blocks.txt ../tmp/images --plan ../tmp/images/plan.txt

The other three commands print the plan alone, save the board's whole memory, and save one section. No command replaces a file, so remove the outputs from tmp/ before you run the example again.

    ../tmp/chipsplit plan board.txt firmware bad-blocks.txt
    ../tmp/chipsplit join board.txt ../tmp/images --out ../tmp/memory.bin
    ../tmp/chipsplit extract board.txt firmware bad-blocks.txt ../tmp/images root --out ../tmp/root.bin --plan ../tmp/images/plan.txt

## The inputs
The board, sections.txt and the bad blocks are lines of words in UTF-8, which end with LF, CR LF or CR, and `#` begins a comment. A number is written as 2048, 0x800 or 2K (K, M and G are powers of 1,024). Blocks, pages, offsets and pins count from 0.

**The board** has chips that are all alike, with eight data pins each.

| Line | Meaning |
|-|-|
| `page-size BYTES` | The size of a page, counting its reserved bytes |
| `pages-per-block COUNT` | The size of a block |
| `blocks COUNT` | The size of a chip |
| `reserve BYTES at OFFSET` | Keeps this part of every page free. There can be any number of these |
| `fill BYTE` | What the board reads in unused memory, from 0 to 255 (0xff by default). It may be given once, anywhere |
| `bank [interleave BYTES]` | Starts a group of chips that take turns, in the order listed, to hold this many bytes (1 by default). It has to divide a chip's unreserved size |
| `chip NAME [wires PIN...]` | Adds a chip to that bank. The eight pins are those that the bus's bits 0 to 7 go to (in order by default) |

The first bank starts at address 0, and each of the others where the one before it ends. Reserved bytes have no addresses, so a section flows around them. Bad blocks keep theirs, so only a section in a partition can cross one.

The board reads its fill, through its wiring, at each address that has no section's byte. But bad blocks and reserved bytes stay 0xff, and **no address in a partition gets the fill**, whether it's good or skipped. So a partition's free room stays erased, as a file system needs. Older images that have the fill at skipped addresses fail verify, and have to be split again. A fill changes neither the plan nor its totals.

**The firmware** is a folder with a sections.txt, and the raw files that it names.

| Line | Meaning |
|-|-|
| `NAME FILE at ADDRESS` | The section goes exactly there, or the job is refused |
| `NAME FILE [align BYTES]` | It goes wherever there's room, at a multiple of BYTES |
| `NAME FILE partition BYTES at ADDRESS [spare BYTES]` | It takes the partition's good addresses in order, and the rest of the partition stays blank |

Movable sections are placed largest first, each at the lowest address that suits it. If that leaves one out, every arrangement is searched, for up to 22 movable sections. With more, the job is refused even if it would fit.

A partition never moves, and movable sections stay out of it. It may start or end anywhere, and may cross banks. A bank's chips are erased together, so an address in it is *skipped* if its block's number is bad on any chip of that bank, and the others are *good*. The job is refused if a partition goes past the board's end, overlaps another or a fixed section, or has fewer good addresses than the file's size plus `spare` (0 by default).

**The bad blocks** need a line for every chip, such as `U2 1 9` or `U1 none`.

## The commands
**plan** prints where the sections would go. A partition's section gets a `piece` line for each unbroken run. The partition's own line says how many of all its addresses are skipped, and how many good ones are left after the section.

**split** also saves that as plan.txt in a new folder, with an image such as U1.bin for each chip. An image covers its whole chip, and is 0xff wherever there's neither firmware nor the board's fill. Set the chip programmer to leave bad blocks out *without shifting* the blocks after them.

**verify** takes the same three inputs, and a folder of readbacks with the images' names and sizes. It checks every byte, blank and skipped ones too, apart from bad blocks and reserved bytes. An address with no section's byte is called `blank`, even if it should hold the fill. It lists the first 20 faults, or `--limit N`, each with its offset in its section's file, and sums up each chip:

    U2 block 2 page 0 byte 1 (offset 0x00042001): wrote 0xe6, read 0xe7 (D0), kernel+0x3 at address 0x00080003
    U1: ok
    U2: 1 wrong byte in block 2
      D0: 1 read high, 0 read low

verify plans again, so a bad block that's been added to the list since split can move a section, and get sound chips blamed. To prevent that, give it split's plan.txt with `--plan FILE`. The lines of FILE whose first word begins with `0x` have to be those that **plan** would print now, in order and word for word. Other lines don't count, not even a partition's own, so a new bad block that moves nothing is no obstacle. If they differ, verify opens no readback, shows the first difference and exits with 2. Split the job again, or go back to the inputs that it was split with.

**join** saves all that the board's processor would read from those chips, from address 0, in a new file.

**extract** takes verify's inputs and a section's name. It saves what the board would read at that section's addresses, in order and faults included, in a new file. It plans again, so give it the bad blocks that split had, and files of the same sizes. With `--plan FILE` it checks the plan as verify does, before it looks for the section, and if they differ it saves nothing and exits with 2. Put a name such as `-x` last, after `--`.

### Exit codes
| Code | Meaning |
|-|-|
| 0 | The command succeeded. |
| 1 | verify found faults. |
| 2 | An input is wrong or can't be read. |
| 3 | The job is refused. |
| 4 | The output can't be saved. This can leave a whole output, if the last sync fails, but never a part of one. |
| 101 | Some of the plan or the report can't be printed, as on a full disk, and a message says so. verify also exits with this if the reader of its pipe has gone, and whatever it found. |
| 141 | plan or split was printing to a pipe whose reader has gone, as after `\| head`. SIGPIPE ends it with no message, and a shell shows that as 141. |

split has already saved its images by the time it prints the plan, so they're there after 101 or 141.

## Cautions
**`--plan` compares only where the sections are.** So it can't notice changed wiring, a changed fill, or new contents of the same size. Nor can it notice a partition that's been resized. On a board with a fill, that changes where the fill belongs, so verify reports faults at blank addresses.

**A list that's cut off in mid-line can be taken as whole.** That goes for sections and for bad blocks, as when `U1 300` has become `U1 3`.

**If `--out` is an empty folder, split replaces it,** so the folder loses its group and its access list. To share the images, name a new folder inside the shared one.

**A split that's killed or loses power can leave a hidden folder** called `.partial-tree-of-NAME` beside its output. The next split with that output removes it, unless it's another user's, or has been copied or opened up to others. Then it stays until someone removes it. If it's in the way, or another split is using it, split names it and exits with 4. Remove it only if no other split is running. A join or an extract can likewise leave a hidden `.….saving~` file, which the next run with that output removes if it may.

**If the firmware or a readback changes during a run,** the command names the file, exits with 2, prints no plan or report, and saves nothing. That's so if sections.txt, a section's file or a readback is written to, replaced or removed after it's opened, up to a last look just before the output is printed or given its name. The look goes by each file's size, time and identity. So it can miss a writer that's paused throughout, one that puts the file's time back, and a write within one tick of the disk's clock (2 s on FAT).

**A link can't lead out of its folder.** sections.txt, a section's file or a readback may be a link within its folder. One that leads out is refused, with exit code 2 and a line that says so. So is a link that leaves its folder and comes back, such as `../firmware/root.bin`, however the folder is spelled.

Where the program can't see that a link leads out, it's still refused, but with a longer message: a paragraph of advice for programmers, and then the file's name and `access is denied`. That happens if the link is made just as the file is opened. It also happens if the folder is given as a relative path that might go through a link, such as `current`, `build/fw` or `fw/.`, the link points to some other `/…/current/FILE`, and the folder has a FILE too.

## What's proved
The compiler proves that these hold for every board, firmware and list of bad blocks, once they've been read from their files.

- **The plan.** All of each section is on the board and clear of the others, and none of its bytes is in a bad block. A fixed or movable section is one run, at its address or on its alignment. The fill has no say in where a section goes, or in whether the planner refuses the job.
- **Partitions.** Each is where it's listed. Reading it from the images through the wiring, leaving out the skipped addresses, gives exactly its section's file and then only 0xff. No byte of that section lies outside it, and no other section's lies inside it. The planner accepts it only if it has good addresses for the file and the spare.
- **Refusals.** The planner refuses a job only for one of these reasons:
  - A fixed section or a partition runs off the board, or overlaps another.
  - A fixed section has a byte in a bad block, or a partition has too few good addresses.
  - No arrangement of the movable sections fits. They can't use any address between a bad block's first and last, even one on a good chip.
  - There are too many movable sections to try every arrangement.
- **The images.** Reading them through the board's wiring gives back every byte of every section. All of each bad block and every reserved byte is 0xff. Every other address reads as the board's fill, apart from a partition's, which read as 0xff. This covers the vector code.
- **verify**, when it gives a verdict, passes if and only if each readback equals its image, outside bad blocks and reserved bytes. So it finds no fault in a job's own images, whatever the fill. A chip that had no fault still has none once more bad blocks are listed, so long as no section moves. It finds faults on exactly the chips that have them. Each fault that it lists is real, with the right chip, offset, address and two byte values, and none is left out unless the list is at its limit. It gives a verdict only once its whole report has been written.
- **join** puts out what the board would read at each address, from the first to the last.
- **extract** puts out what the board would read for each byte of a section, from the first to the last. Finding the section by its name is only tested.
- **--plan.** Unless the file's section lines are word for word those of the job's plan, verify and extract stop with an error: they open no readback, print no report and save nothing. The comparison accepts lines that do match. That those lines give the sections' true addresses is only tested.
- **Bad blocks.** Every listed block counts as bad, at the right addresses, and no other block does.

The main claims are on `Job`, `Job.new`, `Job.partition_is_exclusive`, `planner.plan`, `image.whole` and the four lemmas above `image.render`, `faults.find`, `faults.images_have_no_faults`, `faults.new_bad_blocks_blame_no_chip`, `verify`, `run`, `saved_plan.check`, `readback.join`, `readback.extract` and `bad_blocks.parse`. Most lemmas are in src/proofs.

### Where the proofs stop
- They're about runs that finish. Overflows and indexes are checked at run time where they aren't proved, and stop the program, as running out of memory does. That a command accepts sound files, and doesn't stop with an error, is only tested.
- They start from the firmware as it was read. That a command stops if one of its files changes meanwhile is only tested.
- A plan has only the board's addresses, and not which chips' bytes those are. If the interleave, the order of the chips or the wiring has changed since split, `--plan` may still match. verify then blames sound chips, and extract saves wrong bytes.
- Those about split, join and extract end at the bytes that are handed over to be saved.
- Those about verify, join and extract suppose that the readbacks don't change while they're read. The commands stop if one is replaced, or if its size or time changes, which is only tested.
- They rely on a formula for the chip and the offset that hold each address. That it matches the layout under "The inputs" is only tested.

## What's only tested
Tests check the following, and no proof covers it.

- The board and the sections are read correctly from their files, any input is cut correctly into lines, words and numbers, and the right readback is read for each chip.
- The layout agrees with a separate model, on generated boards.
- verify's counts of bytes and pins and its list of blocks agree with the same model, and the faults that it lists are the lowest.
- Movable sections go largest first to the lowest address, and the search's limit is 22.
- Each piece is as long as it can be.
- On generated jobs, `--plan` accepts split's plan with the inputs that made it, and refuses it once a section has moved.
- No file is read through a link that leads out of its folder, links that stay inside work, and split names a hidden folder that's in its way.
- The exit codes and all that's printed are right. That includes a partition's counts, the pins and the section's offset that are named for a fault, and the refusal of a section that's larger than the board.
- split saves each image under its chip's name. split, join and extract save all or nothing through kills, power cuts and disk errors, and none replaces a file that a rival makes at any point in the run.
- The processor's real vector instructions do what the code says. The scripts in test/ run the built program on 70 shapes of bank, and on boards of real size.

## Speed
For 900 MiB of firmware on 1 GiB of NAND, in two to eight chips, split took 1.3 to 4 s and verify about 1 s. Copying 1 GiB on the same disk took 1.3 s. An 800 MiB section in a partition with 160 bad blocks took about as long, and 2 s to extract. The firmware is held in memory, and the images are streamed.

## Working on the program
The commands begin in src/main.stet. src/inputs.stet loads a job, src/planner.stet places its sections, src/image.stet makes the images, src/faults.stet compares the readbacks with them, and src/saving.stet writes the outputs. NOTES.md lists the rules that must always hold.

A module's own tests are beside it. Those that run whole commands are in src/end_to_end, with a file for each subject. To run every proof and test, use `stet prove --thorough` and then `stet test --thorough --scripts`.

**Ignore the `over-limits` warning** about src/links.stet, which `stet build` and the other commands print, and don't widen `may edit` in package.stet as it advises. Stet guesses that `link_target` might edit a file, but that call only reads a link. The alternative, `link_target_in`, doesn't work in a folder that can't be listed.
