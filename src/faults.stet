// Compares the recombined readbacks with the firmware, and traces each difference to its chip.
import ./board { Board, usual_window_size }
import ./job { Job }
import ./readback
import ./span { Count, Span }
import ./wiring { has_bit }

// Most stretches of this size match, and a vector comparison passes over them.
const stretch_size = 1024

// `written` and `found` are the bytes in the chip, so their bits are its pins.
pub data Fault { address: Size, chip: Size, offset: Size, written: u8, found: u8 }

// All of one chip's faults.
pub data Tally {
  bytes: Size = 0,
  blocks: List<Span> = [],        // The numbers of the blocks that they're in, as runs.
  read_high: [Size; 8] = [0; 8],  // How often each pin gave a 1 for a 0.
  read_low: [Size; 8] = [0; 8],
}

pub data Findings { first_faults: List<Fault>, by_chip: List<Tally> }

pub fn Findings.count(self) -> Size { @by_chip.sum(tally => tally.bytes) }

// Counts every fault, and lists the `limit` that have the lowest addresses.
pub fn find<E>(
  job: Job,
  limit: Size,
  window_size: Count = usual_window_size,
  fetch: fn(Size, Size, edit [u8]) fails E,
) -> Findings {
  var findings = Findings { first_faults: [], by_chip: List.filled(job.board.chips.size, Tally {}) }
  var scratch = List<u8>()
  readback.recombine(job.board, job.bad_blocks, window_size, fetch, (addresses, seen) => {
    job.with_contents(addresses, edit scratch, expected => {
      each_difference(expected, seen, at => {
        findings.add(job.board, addresses.start + at, expected[at], seen[at], limit)
      })
    })
  })

  findings
}

fn each_difference(a: [u8], b: [u8], visit: fn(Size)) {
  require a.size == b.size

  for start in 0..a.size by stretch_size {
    end = min(start + stretch_size, a.size)
    if a[start..end] == b[start..end] { continue }
    for at in start..end {
      if a[at] != b[at] { visit(at) }
    }
  }
}

fn Findings.add(edit self, board: Board, address: Size, expected: u8, seen: u8, limit: Size) {
  (chip, index) = board.locate(address)
  wiring = board.chips[chip].wiring
  written = wiring.to_chip(expected)
  found = wiring.to_chip(seen)
  @by_chip[chip].add(index / board.block_capacity(), written, found)
  if @first_faults.size < limit {
    @first_faults.push(Fault { address, chip, offset: board.page.offset_of(index), written, found })
  }
}

// A chip's faults arrive in order.
fn Tally.add(edit self, block: Size, written: u8, found: u8) {
  @bytes += 1
  if @blocks.last() is some(run) and block <= run.end {
    @blocks[@blocks.size - 1].end = block + 1
  } else {
    @blocks.push(Span { start: block, end: block + 1 })
  }

  for pin in 0..8 {
    @read_high[pin] += Int(has_bit(found & ~written, pin))
    @read_low[pin] += Int(has_bit(written & ~found, pin))
  }
}
