// Compares the recombined readbacks with the firmware, and traces each difference to its chip.
import ./bad_blocks { is_listed }
import ./board { Board, Window, usual_window_size }
import ./image
import ./job { Job }
import ./page
import ./readback { Ignored, Source, came_from }
import ./span { Count, Span }
import ./wiring

part proofs/faults

// `written` and `found` are the bytes in the chip, so their bits are its pins.
pub data Fault { address: Size, chip: Size, offset: Size, written: u8, found: u8 }

// All of one chip's faults.
pub data Tally {
  bytes: Size = 0,
  blocks: List<Span> = [],        // The numbers of the blocks that they're in, as runs.
  read_high: [Size; 8] = [0; 8],  // How often each pin gave a 1 for a 0.
  read_low: [Size; 8] = [0; 8],
}

pub data Findings { first_faults: List<Fault>, by_chip: List<Tally> }

pub fn Findings.count(self) -> Size { @by_chip.sum(tally => tally.bytes) }

// This byte of a readback isn't the image's, and it's neither reserved nor in a bad block.
pub spec fn is_faulty(job: Job, readbacks: [List<u8>], chip: Int, offset: Int) -> Bool {
  job.is_usable(chip, offset)
    and stored_at(readbacks, chip, offset) != image.byte_at(job, chip, offset)
}

pub spec fn has_fault(job: Job, readbacks: [List<u8>], chip: Int) -> Bool {
  any offset in 0..job.board.offsets_per_chip() { is_faulty(job, readbacks, chip, offset) }
}

// So verify passes a job's own images, whatever its fill.
pub proof fn images_have_no_faults(job: Job, images: [List<u8>], chip: Int) {
  require image.are_images(job, images)
  claim not has_fault(job, images, chip)
}

// If more bad blocks are listed, and no section moves, a chip that had no fault still has none.
pub proof fn new_bad_blocks_blame_no_chip(job: Job, later: Job, readbacks: [List<u8>], chip: Int) {
  require later.board == job.board, later.sections == job.sections, later.pieces == job.pieces
  require every block in job.bad_blocks { is_listed(later.bad_blocks, block.chip, block.number) }
  claim if has_fault(later, readbacks, chip) { has_fault(job, readbacks, chip) }
}

spec fn stored_at(readbacks: [List<u8>], chip: Int, offset: Int) -> u8? {
  (try readbacks.get(chip)).get(offset)
}

// The fault is real, and all that it says is right.
spec fn Fault.is_true(self, job: Job, readbacks: [List<u8>]) -> Bool {
  is_faulty(job, readbacks, @chip, @offset)
    and stored_at(readbacks, @chip, @offset) == @found
    and image.byte_at(job, @chip, @offset) == @written
    and job.board.chips[@chip].address_of(job.board.page.index_at(@offset)) == @address
}

pub spec fn Findings.are_true(self, job: Job, readbacks: [List<u8>], limit: Int) -> Bool {
  @by_chip.size == job.board.chips.size
    and (every chip, tally in @by_chip { (tally.bytes > 0) == has_fault(job, readbacks, chip) })
    and (every fault in @first_faults { fault.is_true(job, readbacks) })
    and (@first_faults.size == limit or @lists_all(job, readbacks))
}

spec fn Findings.lists_all(self, job: Job, readbacks: [List<u8>]) -> Bool {
  every chip in 0..job.board.chips.size {
    every offset in 0..job.board.offsets_per_chip() {
      if is_faulty(job, readbacks, chip, offset) {
        any fault in @first_faults { fault.chip == chip and fault.offset == offset }
      }
    }
  }
}

// Counts every fault, and lists the `limit` that have the lowest addresses.
pub fn find(
  job: Job,
  limit: Size,
  source: any Source,
  window_size: Count = usual_window_size,
) -> Findings {
  claim every readbacks: List<List<u8>> {
    if succeeds and came_from(readbacks) { result.are_true(job, readbacks, limit) }
  }

  ignored = ignored_in(job)
  var findings = Findings { first_faults: [], by_chip: List.filled(job.board.chips.size, Tally {}) }
  var recombiner = readback.Recombiner(), scratch = List<u8>(), address: Size = 0
  spec var memory: [u8] = []
  while address < job.board.capacity() {
    invariant job.board.is_window_edge(address)
      and address == memory.size <= job.board.address_count()

    // The findings are right for all that has been read so far.
    invariant are_listed(findings.first_faults, job, memory, limit)
      and are_tallied(findings.by_chip, job, memory)
    invariant every readbacks: List<List<u8>> {
      if came_from(readbacks) {
        readback.are_read(job.board, ignored_in(job), readbacks, 0, memory)
      }
    }

    window = job.board.window_at(address, window_size)
    recombiner.read(job.board, ignored, window, source)
    findings.compare(job, window, recombiner.stripes, limit, edit scratch, proof_only(memory))
    spec memory += recombiner.stripes
    address = window.addresses.end
  }

  prove every readbacks: List<List<u8>> {
    if readback.are_read(job.board, ignored_in(job), readbacks, 0, memory) {
      findings.are_true(job, readbacks, limit)
    }
  } by {
    findings_are_true(findings, job, readbacks, memory, limit)
  }

  findings
}

// A bad block counts as just what the job expects there, so it never has a fault.
fn ignored_in(job: Job) -> Ignored { Ignored { blocks: job.bad_blocks, blanks: job.blanks } }

// Adds the faults in a window. `earlier` is what was seen at the addresses below it.
fn Findings.compare(
  edit self,
  job: Job,
  window: Window,
  seen: [u8],
  limit: Size,
  edit scratch: List<u8>,
  earlier: ProofOnly<List<u8>>,
) {
  proved require job.board.is_window(window) and job.board.has_bank(window.bank)
  proved require earlier.size == window.addresses.start and seen.size == window.addresses.size()
  proved require are_listed(@first_faults, job, earlier, limit)
    and are_tallied(@by_chip, job, earlier)
  claim are_listed(@first_faults, job, earlier + seen, limit)
  claim are_tallied(@by_chip, job, earlier + seen)

  job.with_contents(window.addresses, edit scratch, expected => {
    if expected == seen { return }
    list_faults(edit @first_faults, job.board, window, expected, seen, limit)
    tally_faults(edit @by_chip, job.board, window, expected, seen)
  })
}

fn list_faults(
  edit faults: List<Fault>,
  board: Board,
  window: Window,
  expected: [u8],
  seen: [u8],
  limit: Size,
) {
  require expected.size == seen.size
  spec start = window.addresses.start
  claim (old faults).is_prefix_of(faults)
  claim every i in (old faults).size..faults.size {
    at = faults[i].address - start
    0 <= at < seen.size
      and expected[at] != seen[at]
      and faults[i].describes(board, expected[at], seen[at])
  }

  claim if (old faults).size == limit { faults.size == limit }
  claim faults.size == limit
    or every at in 0..seen.size { expected[at] == seen[at] or has_address(faults, start + at) }

  for at in 0..expected.size {
    if expected[at] == seen[at] { continue }
    if faults.size == limit { return }

    address = window.addresses.start + at
    (chip, index) = board.locate(address)
    wires = board.chips[chip].wiring
    (written, found) = (wires.to_chip(expected[at]), wires.to_chip(seen[at]))
    faults.push(Fault { address, chip, offset: board.page.offset_of(index), written, found })
  }
}

// A dead chip has a fault in nearly every byte. So this doesn't locate them one by one, but splits
// both versions of the window among its chips, and counts with vectors.
fn tally_faults(edit tallies: [Tally], board: Board, window: Window, expected: [u8], seen: [u8]) {
  proved require board.is_window(window)
    and board.has_bank(window.bank)
    and tallies.size == board.chips.size
  proved require expected.size == seen.size == window.addresses.size()
  claim every i, tally in tallies {
    (tally.bytes > 0)
      == ((old tallies)[i].bytes > 0
        or differs_on(board, i, window.addresses.start, expected, seen))
  }

  var written = List<u8>(), found = List<u8>()
  for i, chip in board.chips {
    invariant every j, tally in tallies {
      (tally.bytes > 0)
        == ((old tallies)[j].bytes > 0
          or (j < i and differs_on(board, j, window.addresses.start, expected, seen)))
    }

    proof if chip.bank != window.bank { other_banks_agree(board, window, i, expected, seen) }
    if chip.bank != window.bank { continue }
    chip.take_share(expected, edit written)
    chip.take_share(seen, edit found)
    proof shares_show_differences(board, window, i, expected, seen, written, found)
    tallies[i].add_blocks(window.indexes, board.block_capacity(), written, found)
  }
}

// Adds the faults in the chip's bytes at these indexes.
fn Tally.add_blocks(edit self, indexes: Span, block_size: Count, written: [u8], found: [u8]) {
  require written.size == indexes.size(), found.size == indexes.size()
  claim (@bytes > 0) == (old @bytes > 0 or written != found)

  var start: Size = 0
  while start < written.size {
    block = (indexes.start + start) / block_size
    end = min((block + 1) * block_size, indexes.end) - indexes.start
    @add(block, written[start..end], found[start..end])
    start = end
  }
}

// A chip's blocks arrive in order, though one may come in several parts.
fn Tally.add(edit self, block: Size, written: [u8], found: [u8]) {
  require written.size == found.size
  claim (@bytes > 0) == (old @bytes > 0 or written != found)

  if written == found { return }

  if @blocks.last() is some(run) and block <= run.end {
    @blocks[@blocks.size - 1].end = block + 1
  } else {
    @blocks.push(Span { start: block, end: block + 1 })
  }

  for start in 0..written.size by batch_size {
    end = min(start + batch_size, written.size)
    @count_batch(written[start..end], found[start..end])
  }
}

// A batch is small enough to count in bytes, which fit the most counts in a vector.
const batch_size = 128

simd fn Tally.count_batch(edit self, written: [u8], found: [u8]) {
  require written.size == found.size, written.size <= batch_size
  claim (@bytes > 0) == (old @bytes > 0 or written != found)

  var wrong = u8(0)
  for at in 0..written.size { wrong += u8(written[at] != found[at]) }
  @bytes += wrong

  for pin in 0..8 {
    var high = u8(0), low = u8(0)
    for at in 0..written.size {
      high += ((found[at] & ~written[at]) >> pin) & 1
      low += ((written[at] & ~found[at]) >> pin) & 1
    }

    @read_high[pin] += high
    @read_low[pin] += low
  }
}
