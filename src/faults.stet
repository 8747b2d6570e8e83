// Compares the recombined readbacks with the firmware, and traces each difference to its chip.
import ./board { Board, Window, usual_window_size }
import ./job { Job }
import ./readback
import ./span { Count, Span }

// `written` and `found` are the bytes in the chip, so their bits are its pins.
pub data Fault { address: Size, chip: Size, offset: Size, written: u8, found: u8 }

// All of one chip's faults.
pub data Tally {
  bytes: Size = 0,
  blocks: List<Span> = [],        // The numbers of the blocks that they're in, as runs.
  read_high: [Size; 8] = [0; 8],  // How often each pin gave a 1 for a 0.
  read_low: [Size; 8] = [0; 8],
}

pub data Findings { first_faults: List<Fault>, by_chip: List<Tally> }

pub fn Findings.count(self) -> Size { @by_chip.sum(tally => tally.bytes) }

// Counts every fault, and lists the `limit` that have the lowest addresses.
pub fn find<E>(
  job: Job,
  limit: Size,
  window_size: Count = usual_window_size,
  fetch: fn(Size, Size, edit [u8]) fails E,
) -> Findings {
  var findings = Findings { first_faults: [], by_chip: List.filled(job.board.chips.size, Tally {}) }
  var recombiner = readback.Recombiner(), scratch = List<u8>(), address: Size = 0
  while address < job.board.capacity() {
    invariant job.board.is_window_edge(address)

    window = job.board.window_at(address, window_size)
    recombiner.read(job.board, job.bad_blocks, window, fetch)
    seen = recombiner.stripes
    job.with_contents(window.addresses, edit scratch, expected => {
      if expected == seen { return }
      findings.list_faults(job.board, window, expected, seen, limit)
      findings.tally_faults(job.board, window, expected, seen)
    })

    address = window.addresses.end
  }

  findings
}

fn Findings.list_faults(
  edit self,
  board: Board,
  window: Window,
  expected: [u8],
  seen: [u8],
  limit: Size,
) {
  for at in 0..expected.size {
    if expected[at] == seen[at] { continue }
    if @first_faults.size == limit { return }

    address = window.addresses.start + at
    (chip, index) = board.locate(address)
    wiring = board.chips[chip].wiring
    (written, found) = (wiring.to_chip(expected[at]), wiring.to_chip(seen[at]))
    @first_faults.push(Fault { address, chip, offset: board.page.offset_of(index), written, found })
  }
}

// A dead chip has a fault in nearly every byte. So this doesn't locate them one by one, but splits
// both versions of the window among its chips, and counts with vectors.
fn Findings.tally_faults(edit self, board: Board, window: Window, expected: [u8], seen: [u8]) {
  var written = List<u8>(), found = List<u8>()
  indexes = window.indexes
  block_size = board.block_capacity()
  for i, chip in board.chips {
    if chip.bank != window.bank { continue }
    chip.take_share(expected, edit written)
    chip.take_share(seen, edit found)
    for block in indexes.start / block_size..indexes.end.ceil_div(block_size) {
      start = max(block * block_size, indexes.start) - indexes.start
      end = min((block + 1) * block_size, indexes.end) - indexes.start
      @by_chip[i].add(block, written[start..end], found[start..end])
    }
  }
}

// A chip's blocks arrive in order, though one may come in several parts.
fn Tally.add(edit self, block: Size, written: [u8], found: [u8]) {
  if written == found { return }

  if @blocks.last() is some(run) and block <= run.end {
    @blocks[@blocks.size - 1].end = block + 1
  } else {
    @blocks.push(Span { start: block, end: block + 1 })
  }

  for start in 0..written.size by batch_size {
    end = min(start + batch_size, written.size)
    @count_batch(written[start..end], found[start..end])
  }
}

// A batch is small enough to count in bytes, which fit the most counts in a vector.
const batch_size = 128

simd fn Tally.count_batch(edit self, written: [u8], found: [u8]) {
  require written.size == found.size, written.size <= batch_size

  var wrong = u8(0)
  for at in 0..written.size { wrong += u8(written[at] != found[at]) }
  @bytes += wrong

  for pin in 0..8 {
    var high = u8(0), low = u8(0)
    for at in 0..written.size {
      high += ((found[at] & ~written[at]) >> pin) & 1
      low += ((written[at] & ~found[at]) >> pin) & 1
    }

    @read_high[pin] += high
    @read_low[pin] += low
  }
}
