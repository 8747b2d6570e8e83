page-size 2112       # bytes in a page, counting the reserved ones
pages-per-block 64
blocks 16            # in each chip
reserve 64 at 2048   # in every page

bank interleave 1
chip U1
chip U2 wires 1 2 3 4 5 6 7 0
