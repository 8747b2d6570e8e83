# Notes

## Open questions
- **Do reserved bytes have addresses?** The spec doesn't say. Here they don't, as with a NAND chip's spare area: a section flows around them. Otherwise no section could be longer than a page.
- **Does the board skip a bad block as it reads?** Here it doesn't. A bad block keeps its addresses, and a section is one unbroken run of good ones. So the chip programmer has to leave bad blocks out without shifting what follows them.
- **Are there chips wider than 8 bits, or of several sizes on one board?** Here every chip has eight data pins, and a board's chips are all alike.

## Rules that must always hold
1. Reading the images through the board's wiring gives back the firmware exactly.
2. No firmware lands in a bad block or in a reserved byte.
3. A section with a fixed address is never moved. If that address is unusable, the job is refused.
4. Every section is placed whole, and never on top of another.
5. A job that's refused or interrupted leaves no partial or mixed set of images.
6. A readback that differs from its image, outside bad blocks and reserved bytes, never passes, and the fault is blamed on the right chip, byte and pin.
