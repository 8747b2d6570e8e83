part of partition

// An address is skipped just if its byte's block number is bad on some chip of its bank.
pub proof fn skipping_goes_by_block_number(board: Board, bad: [BadBlock], address: Int) {
  require 0 <= address < board.address_count(), every block in bad { block.is_on(board) }

  spec number = board.index_at(address) / board.indexes_per_block()
  claim board.chips.get(board.chip_at(address)) is some(chip)
    and is_skipped(address, bad) == any block in bad {
      board.chips[block.chip].bank == chip.bank and block.number == number
    }

  prove every block in bad {
    block.bank.is_address_of(block.indexes, address)
      == (block.bank == board.chips[board.chip_at(address)].bank and block.number == number)
  } by {
    board.bank_has_its_addresses(block.chip, address)
    quotient_bound(board.index_at(address), board.indexes_per_block(), block.number)
    quotient_bound(board.index_at(address), board.indexes_per_block(), block.number + 1)
  }
}

pub proof fn bad_blocks_are_skipped(board: Board, bad: [BadBlock]) {
  require every block in bad { block.is_on(board) }
  claim every block in bad {
    every index in block.indexes.start..block.indexes.end {
      is_skipped(exact_address(block.lane, index), bad)
    }
  } by {
    bank.byte_has_a_place(block.bank, board.chips[block.chip].position, index)
  }
}

// The runs have each of the span's good addresses, in order, and no other.
spec fn are_good_runs(runs: [Span], span: Span, bad: [BadBlock]) -> Bool {
  are_in_order(runs)
    and (every run in runs { span.covers(run) })
    and every address in span.start..span.end { is_in(runs, address) != is_skipped(address, bad) }
}

// The runs before number `n` have all the good addresses that come before it.
proof fn runs_add_up(runs: [Span], span: Span, bad: [BadBlock], n: Int) {
  require are_good_runs(runs, span, bad), 0 <= n <= runs.size
  decreases n

  spec end = if n < runs.size { runs[n].start } else { span.end }
  claim size_of(runs[..n]) == good_between(span.start, end, bad)

  if n > 0 {
    runs_add_up(runs, span, bad, n - 1)
    count_over(span.start, runs[n - 1].start, runs[n - 1].end, bad)

    // The addresses between two runs are all skipped, so they add nothing.
    count_over(span.start, runs[n - 1].end, end, bad)
  }
}

// How the count of good addresses from `first` grows between `start` and `end`.
proof fn count_over(first: Int, start: Int, end: Int, bad: [BadBlock]) {
  require first <= start <= end
  decreases end - start

  spec added = good_between(first, end, bad) - good_between(first, start, bad)
  claim added >= 0
  claim if every address in start..end { is_skipped(address, bad) } { added == 0 }
  claim if every address in start..end { not is_skipped(address, bad) } { added == end - start }

  if start < end { count_over(first, start, end - 1, bad) }
}

proof fn cut_runs_are_laid_out(
  span: Span,
  runs: [Span],
  pieces: [Piece],
  size: Int,
  bad: [BadBlock],
) {
  require are_good_runs(runs, span, bad), piece.follow_runs(pieces, runs, size)
  claim is_laid_out(span, pieces, size, bad)

  prove every n, each in pieces {
    every address in each.span.start..each.span.end {
      not is_skipped(address, bad)
        and good_between(span.start, address, bad) == each.offset + address - each.span.start
    }
  } by {
    runs_add_up(runs, span, bad, n)
  }
}
