# chipsplit
Divides firmware among a board's memory chips, before they're soldered on. It plans where each section goes, avoiding bad blocks, and writes an image for each chip that makes up for swapped data wires and leaves reserved bytes free. It also recombines what's read back from the chips, and traces any fault to its chip, byte and pin.

## Running it
    stet build -o tmp/chipsplit
    cd example
    ../tmp/chipsplit plan board.txt firmware bad-blocks.txt
    ../tmp/chipsplit split board.txt firmware bad-blocks.txt --out ../tmp/images
    ../tmp/chipsplit verify board.txt firmware bad-blocks.txt ../tmp/images
    ../tmp/chipsplit join board.txt ../tmp/images --out ../tmp/memory.bin

**plan** prints where the sections would go:

    0x00000000-0x00000021  fixed   boot    34 bytes
    0x00080000-0x0008001c  placed  kernel  29 bytes
    63 of 3,932,160 usable bytes are taken, with 2 bad blocks

**split** also saves that as plan.txt in a new or empty folder, with an image such as U1.bin for each chip. An image covers its whole chip, and is 0xff wherever there's no firmware. Set the chip programmer to leave bad blocks out *without shifting* the blocks after them.

**verify** takes the same three inputs, and a folder of readbacks with the images' names and sizes. It checks every byte, blank ones too, apart from bad blocks and reserved bytes. It lists the first 20 faults, or `--limit N`, and sums up each chip:

    U2 block 2 page 0 byte 1 (offset 0x00042001): wrote 0xe6, read 0xe7 (D0), kernel+0x3 at address 0x00080003
    U1: ok
    U2: 1 wrong byte in block 2
      D0: 1 read high, 0 read low

**join** saves all that the board's processor would read from those chips, from address 0, in a new file.

The exit code is 0 for success, 1 if verify finds faults, 2 for a wrong or unreadable input, 3 if the job is refused, and 4 if the output can't be saved.

## The inputs
These are lines of words, and `#` begins a comment. A number is written as 2048, 0x800 or 2K (K, M and G are powers of 1,024). Blocks, pages, offsets and pins count from 0.

**The board** has chips that are all alike, with eight data pins each.

| Line | Meaning |
|-|-|
| `page-size BYTES` | The size of a page, counting its reserved bytes |
| `pages-per-block COUNT` | The size of a block |
| `blocks COUNT` | The size of a chip |
| `reserve BYTES at OFFSET` | Keeps this part of every page free. There can be any number of these |
| `bank [interleave BYTES]` | Starts a group of chips that take turns, in the order listed, to hold this many bytes (1 by default). It has to divide a chip's unreserved size |
| `chip NAME [wires PIN...]` | Adds a chip to that bank. The eight pins are those that the bus's bits 0 to 7 go to (in order by default) |

The first bank starts at address 0, and each of the others where the one before it ends. Reserved bytes have no addresses, so a section flows around them. Bad blocks keep theirs, so a section can't cross one.

**The firmware** is a folder with a sections.txt, and the raw files that it names.

| Line | Meaning |
|-|-|
| `NAME FILE at ADDRESS` | The section goes exactly there, or the job is refused |
| `NAME FILE [align BYTES]` | It goes wherever there's room, at a multiple of BYTES |

**The bad blocks** need a line for every chip, such as `U2 1 9` or `U1 none`.

## What's proved
- In every plan, each section is whole, on the board, on its alignment and clear of the others, and none of its bytes is in a bad block. Reading the board and the bad blocks from their files is only tested.
- A fixed section is at its address. A refusal blames a fixed address only if some fixed section runs off the board, has a byte in a bad block or overlaps another.
- A byte that's prepared for a chip's wiring reads back unchanged through that wiring, and the vector code moves bits just as the plain code does.
- Laying out a page leaves its reserved bytes erased.

## What's only tested
- That whole images read back as the firmware, with every other byte erased. This covers the shuffles that split and join bytes, and the code that puts the proved parts together. It's compared with a plain model on generated boards.
- That verify finds every fault and puts it in the right place, by the same model.
- That a job of up to 22 movable sections is refused for lack of room only if no arrangement fits (NOTES.md has the details).
- That split saves all of its images or none, through kills, power cuts, disk errors and a rival run.

Overflows and indexes are checked at run time where they aren't proved.

## Speed
For 900 MiB of firmware on 1 GiB of NAND, in two to eight chips, split took 1.3 to 4 s and verify about 1 s. Copying 1 GiB on the same disk took 1.3 s. The firmware is held in memory, and the images are streamed.
