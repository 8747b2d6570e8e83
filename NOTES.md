# Notes

## Open questions
- **Do reserved bytes have addresses?** The spec doesn't say. Here they don't, as with a NAND chip's spare area: a section flows around them. Otherwise no section could be longer than a page.
- **Does the board skip a bad block as it reads?** Here it doesn't. A bad block keeps its addresses, and a section is one unbroken run of good ones. So the chip programmer has to leave bad blocks out without shifting what follows them.
- **Are there chips wider than 8 bits, or of several sizes on one board?** Here every chip has eight data pins, and a board's chips are all alike.
- **May a movable section lie among a bad block's bytes, on the other chips?** Here it can't, so a job can be told that there's no room though a fixed address there would work. That room is a few bytes with a small interleave, but a whole interleave with a large one. The planner could use the large pieces, at the cost of changing some plans.
- **Is it enough to search up to 22 movable sections?** With more, a job that fits is refused if largest first fails, as when a large section takes the only address that suits an aligned one. The message says what to do. The planner could try a few other orders first.
- **Should verify check its inputs against plan.txt?** Here it plans again. If a bad block has been added to the list since split, sections may move, and sound chips are then reported as faulty. It could refuse instead, if it were given the plan.
- **Should split fill an empty folder, and not replace it?** Here it's replaced, so that the images appear all at once. A shared folder thus loses its group and its access list, and `--out` can't be `.` or a link. Filling it would let a crash leave some of the images.
- **Do real boards have huge interleaves, or ones that don't line up with their pages?** Here those take memory in proportion (see the last rule below). verify took 6 GiB for eight 256 MiB chips with an interleave of `256M`, against 13 MiB with 1. Chips that simply follow each other can each be given a bank, which avoids that.

## Rules that must always hold
1. Reading the images through the board's wiring gives back the firmware exactly.
2. No firmware lands in a bad block or in a reserved byte.
3. A section with a fixed address is never moved. If that address is unusable, the job is refused.
4. Every section is placed whole, and never on top of another.
5. A job that's refused or interrupted leaves no partial or mixed set of images.
6. A readback that differs from its image, outside bad blocks and reserved bytes, never passes, and the fault is blamed on the right chip, byte and pin.

## Other rules
- Movable sections are placed largest first, with ties in the order listed, each at the lowest address that suits it. The same inputs always give the same plan, which verify relies on.
- If that leaves one out, every arrangement is searched, for up to 22 movable sections. With more, the job is refused, and the message says that the search wasn't made.
- A movable section stays out of the whole range from a bad block's first address to its last, even where another chip's good bytes lie within it. A fixed section may use those bytes.
- An empty section, and a firmware with no sections, are input errors.
- A section's file has to be inside the firmware's folder, and its name can't have a space or a `#`. A `#` that touches the name is an input error, and not a comment. Two sections may share a file.
- Names of chips and sections are made of letters, digits, `_` and `-`, and are unique. Two chips' names can't differ only in case.
- A chip's bad blocks may be repeated, in any order and on several lines, which add up.
- Neither split nor join replaces a file, even one that another program makes while they run. On a disk that has neither an exclusive rename nor hard links, join can only look just before it renames.
- If a readback is written to, replaced or removed while verify or join runs, the command exits with 2, and gives no report or file. It goes by the file's size, time and identity, so it can miss a write within one tick of the disk's clock (2 s on FAT).
- A split that's killed may leave a hidden `.partial-tree-of-…` folder beside its output, and a join a hidden `.….saving~` file. The next run with that output removes it.
- A section's file or a readback may be a link, but not one that leads out of its folder.
- A bank's smallest run of whole pages and whole interleaves has to fit in memory, about three times over for verify. If it doesn't, the program stops with exit code 102, or the system kills it.
