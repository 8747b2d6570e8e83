// The small jobs that the end-to-end tests start from.

pub data Sample {
  board: Text,
  bad_blocks: Text,
  files: List<(Text, Text)>,  // The path and the contents of each file of the firmware.
  plan: Text,                 // What plan and split print for it.
}

// A chip has 4 blocks of 2 pages, and a page has 2 bytes of data with a reserved one between them.
pub const basic = Sample {
  board: """
    page-size 3
    pages-per-block 2
    blocks 4
    reserve 1 at 1
    bank interleave 1
    chip U1
    chip U2 wires 4 5 6 7 0 1 2 3
    """,
  bad_blocks: "U1 none\nU2 1\n",
  files: [
    ("fw/sections.txt", "kernel kernel.bin align 2\nboot boot.bin at 0x0\n"),
    ("fw/boot.bin", "ABC"),
    ("fw/kernel.bin", "abcdef"),
  ],
  plan: """
    0x00000000-0x00000002  fixed   boot    3 bytes
    0x00000010-0x00000015  placed  kernel  6 bytes
    9 of 28 usable bytes are taken, with 1 bad block

    """,
}

// Each block of these two chips has 8 addresses.
const two_chips = """
  page-size 5
  pages-per-block 1
  reserve 1 at 4
  bank
  chip U1
  chip U2 wires 1 2 3 4 5 6 7 0

  """

// The kernel starts a block, so a new bad block can move it.
pub const aligned = Sample {
  board: "blocks 4\n{two_chips}",
  bad_blocks: "U1 none\nU2 none\n",
  files: [
    ("fw/sections.txt", "boot boot.bin at 0\nkernel kernel.bin align 8\n"),
    ("fw/boot.bin", "BOOT"),
    ("fw/kernel.bin", "kernel"),
  ],
  plan: """
    0x00000000-0x00000003  fixed   boot    4 bytes
    0x00000008-0x0000000d  placed  kernel  6 bytes
    10 of 32 usable bytes are taken, with 0 bad blocks

    """,
}

// It has each kind of section, and the partition's skips a bad block.
pub const partitioned = Sample {
  board: "blocks 8\n{two_chips}",
  bad_blocks: "U1 none\nU2 2\n",
  files: [
    (
      "fw/sections.txt",
      "boot boot.bin at 0\nroot root.bin partition 40 at 8 spare 12\ncfg cfg.bin",
    ),
    ("fw/boot.bin", "BOOT"),
    ("fw/cfg.bin", "config"),
    ("fw/root.bin", "root-fs-v1.0"),
  ],
  plan: """
    0x00000000-0x00000003  fixed   boot  4 bytes
    0x00000008-0x0000000f  piece   root  8 bytes
    0x00000018-0x0000001b  piece   root  4 bytes
    0x00000030-0x00000035  placed  cfg   6 bytes
    partition root at 0x00000008: 8 bytes skipped, 20 bytes left
    22 of 60 usable bytes are taken, with 1 bad block

    """,
}

// The board has a fill, and a bad block in its unused memory.
pub const filled = Sample {
  board: "blocks 4\nfill 0xa5\n{two_chips}",
  bad_blocks: "U1 none\nU2 2\n",
  files: [
    ("fw/sections.txt", "boot boot.bin at 0\ncfg cfg.bin align 8\n"),
    ("fw/boot.bin", "BOOT"),
    ("fw/cfg.bin", "config"),
  ],
  plan: """
    0x00000000-0x00000003  fixed   boot  4 bytes
    0x00000008-0x0000000d  placed  cfg   6 bytes
    10 of 28 usable bytes are taken, with 1 bad block

    """,
}

// The board has a fill, and a partition covers the first 4 of its two chips' 5 blocks.
pub const filled_partition = Sample {
  board: "fill 0xa5\npage-size 4\npages-per-block 1\nblocks 5\nbank\nchip U1\nchip U2\n",
  bad_blocks: "U1 none\nU2 none\n",
  files: [("fw/sections.txt", "root root.bin partition 32 at 0\n"), ("fw/root.bin", "config")],
  plan: """
    0x00000000-0x00000005  piece   root  6 bytes
    partition root at 0x00000000: 0 bytes skipped, 26 bytes left
    6 of 40 usable bytes are taken, with 0 bad blocks

    """,
}

// The second section begins in a bank of two chips, and ends in a bank of one.
pub const two_banks = Sample {
  board: """
    page-size 5
    pages-per-block 1
    blocks 0x2
    reserve 1 at 2
    bank interleave 2
    chip U1 wires 0 1 2 3 4 5 6 7
    chip U2 wires 7 6 5 4 3 2 1 0
    bank interleave 1
    chip U3 wires 1 2 3 4 5 6 7 0
    """,
  bad_blocks: "U1 none\nU2 none\nU3 none\n",
  files: [
    ("fw/sections.txt", "boot boot.bin at 0\ncfg cfg.bin at 14\n"),
    ("fw/boot.bin", "BOOT"),
    ("fw/cfg.bin", "config"),
  ],
  plan: """
    0x00000000-0x00000003  fixed   boot  4 bytes
    0x0000000e-0x00000013  fixed   cfg   6 bytes
    10 of 24 usable bytes are taken, with 0 bad blocks

    """,
}
