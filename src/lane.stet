// Which of the board's addresses a chip answers to.
//
// An *address* counts the bytes that the board's processor sees. An *index* counts the bytes of one
// chip that aren't reserved.
import ./span { Count, Span }

// The chip holds `run` bytes from address `first`, and as many again after every `period`.
pub data Lane { first: Size, run: Count, period: Count } where run <= period

pub fn Lane.address_of(self, index: Size) -> Size { @first + index / @run * @period + index % @run }

// Returns how many of the chip's bytes have a lower address than this one.
pub fn Lane.count_before(self, address: Size) -> Size {
  claim every index: Size { (index < result) == (exact_address(self, index) < address) }

  if address <= @first { return 0 }
  distance = address - @first
  distance / @period * @run + min(distance % @period, @run)
}

// Returns the indexes of the chip's bytes that have these addresses.
pub fn Lane.indexes_at(self, addresses: Span) -> Span {
  claim every index: Size {
    result.has(index) == (addresses.start <= exact_address(self, index) < addresses.end)
  }

  Span { start: @count_before(addresses.start), end: @count_before(addresses.end) }
}

// Returns whether any of the chip's bytes at these indexes has one of these addresses.
pub fn Lane.meets(self, indexes: Span, addresses: Span) -> Bool {
  claim result == any index in indexes.start..indexes.end {
    addresses.start <= exact_address(self, index) < addresses.end
  }

  first = max(indexes.start, @count_before(addresses.start))
  first < indexes.end and @address_of(first) < addresses.end
}

// Returns the addresses from that of the first index to that of the last.
pub fn Lane.extent(self, indexes: Span) -> Span {
  require indexes.size() > 0
  claim result.start == exact_address(self, indexes.start)
  claim result.end == exact_address(self, indexes.end - 1) + 1
  claim every index in indexes.start..indexes.end {
    result.start <= exact_address(self, index) < result.end
  }

  Span { start: @address_of(indexes.start), end: @address_of(indexes.end - 1) + 1 }
}

// What claims mean by the address of a chip's byte.
pub spec fn exact_address(lane: Lane, index: Int) -> Int {
  lane.first + index / lane.run * lane.period + index % lane.run
}
