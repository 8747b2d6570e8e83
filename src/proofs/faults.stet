part of faults

// The search goes by address, so these say what it has found in `memory`, which is what the board
// has read so far. `findings_are_true` then puts that in terms of chips and offsets.
spec fn is_wrong(job: Job, memory: [u8], address: Int) -> Bool {
  0 <= address < memory.size and memory[address] != job.byte_at(address)
}

spec fn are_listed(faults: [Fault], job: Job, memory: [u8], limit: Int) -> Bool {
  (every fault in faults {
    is_wrong(job, memory, fault.address)
      and fault.describes(job.board, job.byte_at(fault.address), memory[fault.address])
  })
    and (faults.size == limit or every address in 0..memory.size {
      if is_wrong(job, memory, address) { has_address(faults, address) }
    })
}

spec fn are_tallied(tallies: [Tally], job: Job, memory: [u8]) -> Bool {
  tallies.size == job.board.chips.size
    and every chip, tally in tallies { (tally.bytes > 0) == is_wrong_on(job, memory, chip) }
}

spec fn is_wrong_on(job: Job, memory: [u8], chip: Int) -> Bool {
  any address in 0..memory.size {
    is_wrong(job, memory, address) and job.board.chip_at(address) == chip
  }
}

spec fn has_address(faults: [Fault], address: Int) -> Bool {
  any fault in faults { fault.address == address }
}

// This is the fault of the board reading `seen` at its address, in place of `expected`.
spec fn Fault.describes(self, board: Board, expected: u8, seen: u8) -> Bool {
  @chip == board.chip_at(@address)
    and @chip < board.chips.size
    and @offset == board.page.offset_at(board.index_at(@address))
    and @written == board.chips[@chip].wiring.to_chip(expected)
    and @found == board.chips[@chip].wiring.to_chip(seen)
}

// These are the bytes from address `start` on, and they differ at one that this chip holds.
spec fn differs_on(board: Board, chip: Int, start: Int, expected: [u8], seen: [u8]) -> Bool {
  any at in 0..min(expected.size, seen.size) {
    expected[at] != seen[at] and board.chip_at(start + at) == chip
  }
}

proof fn other_banks_agree(board: Board, window: Window, chip: Int, expected: [u8], seen: [u8]) {
  require board.is_window(window), board.has_bank(window.bank), seen.size == window.addresses.size()
  require 0 <= chip < board.chips.size, board.chips[chip].bank != window.bank
  claim not differs_on(board, chip, window.addresses.start, expected, seen)

  prove every at in 0..seen.size { board.chip_at(window.addresses.start + at) != chip } by {
    board.window_has_bytes(window, at)
  }
}

proof fn shares_show_differences(
  board: Board,
  window: Window,
  i: Int,
  expected: [u8],
  seen: [u8],
  written: [u8],
  found: [u8],
) {
  require board.is_window(window), board.has_bank(window.bank)
  require expected.size == seen.size == window.addresses.size()
  require 0 <= i < board.chips.size, board.chips[i].bank == window.bank
  require board.chips[i].is_share(expected, written), board.chips[i].is_share(seen, found)
  claim written.size == found.size == window.indexes.size()
  claim (written != found) == differs_on(board, i, window.addresses.start, expected, seen)

  chip = board.chips[i]
  prove written.size == found.size == window.indexes.size()
  prove every index in 0..written.size {
    if written[index] != found[index] {
      differs_on(board, i, window.addresses.start, expected, seen)
    }
  } by {
    board.window_has_addresses(window, chip, index)
    board.byte_has_an_address(i, window.indexes.start + index)
  }

  prove every at in 0..seen.size {
    if expected[at] != seen[at] and board.chip_at(window.addresses.start + at) == i {
      written != found
    }
  } by {
    board.window_has_bytes(window, at)
    wiring.wiring_loses_nothing(chip.wiring, expected[at])
    wiring.wiring_loses_nothing(chip.wiring, seen[at])
  }
}

// The board reads a wrong byte at an address just if its chip is faulty there.
proof fn wrong_is_faulty(job: Job, readbacks: [List<u8>], memory: [u8], address: Int) {
  require readback.are_read(job.board, ignored_in(job), readbacks, 0, memory)
  require 0 <= address < memory.size == job.board.address_count()

  spec chip = job.board.chip_at(address)
  spec offset = job.board.page.offset_at(job.board.index_at(address))
  claim is_wrong(job, memory, address) == is_faulty(job, readbacks, chip, offset)
  claim every fault: Fault {
    if fault.address == address
        and is_wrong(job, memory, address)
        and fault.describes(job.board, job.byte_at(address), memory[address]) {
      fault.is_true(job, readbacks)
    }
  }

  job.board.address_has_a_byte(address)
  page.index_has_an_offset(job.board.page, job.board.index_at(address))
  job.board.blocks_agree(offset)
  job.bad_blocks_are_blank(chip, offset)
  prove readback.byte_at(job.board, ignored_in(job), readbacks, address) == memory[address]
  wiring.wiring_loses_nothing(job.board.chips[chip].wiring, job.byte_at(address))
  wiring.wiring_loses_nothing(
    job.board.chips[chip].wiring,
    stored_at(readbacks, chip, offset) else 0,
  )
}

proof fn faulty_is_wrong(job: Job, readbacks: [List<u8>], memory: [u8], chip: Int, offset: Int) {
  require readback.are_read(job.board, ignored_in(job), readbacks, 0, memory)
  require memory.size == job.board.address_count(), is_faulty(job, readbacks, chip, offset)

  spec address = job.board.chips[chip].address_of(job.board.page.index_at(offset))
  claim is_wrong(job, memory, address) and job.board.chip_at(address) == chip
  claim job.board.page.offset_at(job.board.index_at(address)) == offset

  page.offset_has_an_index(job.board.page, offset)
  job.board.blocks_agree(offset)
  job.board.byte_has_an_address(chip, job.board.page.index_at(offset))
  wrong_is_faulty(job, readbacks, memory, address)
}

proof fn findings_are_true(
  findings: Findings,
  job: Job,
  readbacks: [List<u8>],
  memory: [u8],
  limit: Int,
) {
  require readback.are_read(job.board, ignored_in(job), readbacks, 0, memory)
  require memory.size == job.board.address_count()
  require are_listed(findings.first_faults, job, memory, limit),
    are_tallied(findings.by_chip, job, memory)
  claim findings.are_true(job, readbacks, limit)

  prove every address in 0..memory.size {
    if is_wrong(job, memory, address) { has_fault(job, readbacks, job.board.chip_at(address)) }
  } by {
    wrong_is_faulty(job, readbacks, memory, address)
  }

  prove every chip in 0..job.board.chips.size {
    every offset in 0..job.board.offsets_per_chip() {
      if is_faulty(job, readbacks, chip, offset) {
        is_wrong_on(job, memory, chip)
          and (findings.first_faults.size == limit
            or any fault in findings.first_faults { fault.chip == chip and fault.offset == offset })
      }
    }
  } by {
    faulty_is_wrong(job, readbacks, memory, chip, offset)
  }

  prove every fault in findings.first_faults { fault.is_true(job, readbacks) } by {
    wrong_is_faulty(job, readbacks, memory, fault.address)
  }
}
