# chipsplit
Divides firmware among a board's memory chips, before they're soldered on. It plans where each section goes, avoiding bad blocks, and writes an image for each chip that makes up for swapped data wires and leaves reserved bytes free. It also recombines what's read back from the chips, and traces any fault to its chip, byte and pin.

## Running it
    stet build -o tmp/chipsplit
    cd example
    ../tmp/chipsplit plan board.txt firmware bad-blocks.txt
    ../tmp/chipsplit split board.txt firmware bad-blocks.txt --out ../tmp/images
    ../tmp/chipsplit verify board.txt firmware bad-blocks.txt ../tmp/images --plan ../tmp/images/plan.txt
    ../tmp/chipsplit join board.txt ../tmp/images --out ../tmp/memory.bin

**plan** prints where the sections would go:

    0x00000000-0x00000021  fixed   boot    34 bytes
    0x00080000-0x0008001c  placed  kernel  29 bytes
    63 of 3,932,160 usable bytes are taken, with 2 bad blocks

**split** also saves that as plan.txt in a new folder, with an image such as U1.bin for each chip. An image covers its whole chip, and is 0xff wherever there's no firmware. Set the chip programmer to leave bad blocks out *without shifting* the blocks after them.

**Careful:** if `--out` is an empty folder, split replaces it, so the folder loses its group and its access list. To share the images, name a new folder inside the shared one.

**verify** takes the same three inputs, and a folder of readbacks with the images' names and sizes. It checks every byte, blank ones too, apart from bad blocks and reserved bytes. It lists the first 20 faults, or `--limit N`, and sums up each chip:

    U2 block 2 page 0 byte 1 (offset 0x00042001): wrote 0xe6, read 0xe7 (D0), kernel+0x3 at address 0x00080003
    U1: ok
    U2: 1 wrong byte in block 2
      D0: 1 read high, 0 read low

verify plans again, so a bad block that's been added to the list since split can move a section, and get sound chips blamed. To prevent that, give it split's plan.txt with `--plan FILE`. The lines of FILE whose first word begins with `0x` have to be those that **plan** would print now, in order and word for word. Other lines don't count, so a new bad block that moves nothing is no obstacle. If they differ, verify opens no readback, shows the first difference and exits with 2. Split the job again, or go back to the inputs that it was split with.

`--plan` compares only where the sections are, so it can't notice changed wiring, or new contents of the same size.

**join** saves all that the board's processor would read from those chips, from address 0, in a new file.

The exit code is 0 for success, 1 if verify finds faults, 2 for a wrong or unreadable input, 3 if the job is refused, and 4 if the output can't be saved. It's 101 if the report can't be printed, though split has saved its images by then.

## The inputs
These are lines of words in UTF-8, which end with LF, CR LF or CR, and `#` begins a comment. A number is written as 2048, 0x800 or 2K (K, M and G are powers of 1,024). Blocks, pages, offsets and pins count from 0.

**The board** has chips that are all alike, with eight data pins each.

| Line | Meaning |
|-|-|
| `page-size BYTES` | The size of a page, counting its reserved bytes |
| `pages-per-block COUNT` | The size of a block |
| `blocks COUNT` | The size of a chip |
| `reserve BYTES at OFFSET` | Keeps this part of every page free. There can be any number of these |
| `bank [interleave BYTES]` | Starts a group of chips that take turns, in the order listed, to hold this many bytes (1 by default). It has to divide a chip's unreserved size |
| `chip NAME [wires PIN...]` | Adds a chip to that bank. The eight pins are those that the bus's bits 0 to 7 go to (in order by default) |

The first bank starts at address 0, and each of the others where the one before it ends. Reserved bytes have no addresses, so a section flows around them. Bad blocks keep theirs, so a section can't cross one.

**The firmware** is a folder with a sections.txt, and the raw files that it names.

| Line | Meaning |
|-|-|
| `NAME FILE at ADDRESS` | The section goes exactly there, or the job is refused |
| `NAME FILE [align BYTES]` | It goes wherever there's room, at a multiple of BYTES |

**The bad blocks** need a line for every chip, such as `U2 1 9` or `U1 none`.

## What's proved
These hold for every board, firmware and list of bad blocks, once they've been read from their files.

- **The plan.** Each section is whole, on the board, clear of the others, and at its fixed address or else on its alignment. None of its bytes is in a bad block.
- **Refusals.** The planner blames a fixed address only if some fixed section runs off the board, has a byte in a bad block or overlaps another. It blames a lack of room only if no arrangement fits, given that a movable section stays outside a bad block's whole range (NOTES.md). It declines to search only above its limit of movable sections.
- **The images.** Reading them through the board's wiring gives back every byte of every section. Every other byte is 0xff, including all of each bad block and every reserved byte. This covers the vector code.
- **verify** passes if and only if each readback equals its image, outside bad blocks and reserved bytes. It finds faults on exactly the chips that have them. Each fault that it lists is real, with the right chip, offset, address and two byte values, and none is left out unless the list is at its limit.
- **verify --plan** doesn't pass, open a readback or print a report unless the file's section lines are word for word those of the job's plan. The comparison finds no difference when they are. It's only tested that verify then goes on as usual, and that those lines say where the sections are.
- **join** puts out what the board would read at each address, from the first to the last.
- **Bad blocks.** Those that are read are exactly those that the lines give, each at the addresses that its chip and number have on the board.

The main claims are on `Job`, `planner.plan`, `image.whole` and the two lemmas above `image.render`, `faults.find`, `verify`, `run`, `inputs.check_plan`, `readback.join` and `bad_blocks.parse`. Most lemmas are in src/proofs.

### Where the proofs stop
- They're about runs that finish. Overflows and indexes are checked at run time where they aren't proved, and stop the program, as running out of memory does.
- Those about split and join end at the bytes that are handed over to be saved.
- Those about verify and join suppose that the readbacks don't change while they're read. Both commands stop if one does, which is only tested.
- They take a formula for which chip and offset an address has. That it's the layout described above is only tested.

## What's only tested
- Reading the board and the sections from their files, cutting any input into lines, words and numbers, and reading the right readback for each chip.
- The layout, against a separate model on generated boards.
- verify's counts of bytes and pins, its list of blocks, and that the faults it lists are the lowest, by the same model.
- That movable sections go largest first to the lowest address, and that the search's limit is 22.
- That `--plan` accepts split's plan with the inputs that made it, and refuses it once a section has moved, on generated jobs.
- The exit codes and all that's printed, including the pins that are named for a fault, and the refusal of a section that's larger than the board.
- That split saves each image under its chip's name, and that split and join save all or nothing through kills, power cuts and disk errors. Neither replaces a file that a rival makes, at any point in the run.
- That the processor's real vector instructions do what the code says. The scripts in test/ run the built program on 70 shapes of bank, and on a board of real size.

## Speed
For 900 MiB of firmware on 1 GiB of NAND, in two to eight chips, split took 1.3 to 4 s and verify about 1 s. Copying 1 GiB on the same disk took 1.3 s. The firmware is held in memory, and the images are streamed.
