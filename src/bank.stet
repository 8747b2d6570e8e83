// A bank is a group of chips that take turns to hold a range of addresses.
import ./lane { Lane }
import ./shuffle { Shuffle, vector_size }
import ./span { Count, Span, is_in }

part proofs/bank

// Runs this long are quicker to copy than to shuffle.
const long_run = 64

// From address `start`, each of `width` chips in turn holds `run` bytes. One round is a *stripe*.
pub data Bank { start: Size, width: Count, run: Count }

// How far into the bank byte number `index` of the chip at `position` is.
pub spec fn Bank.place_of(self, position: Int, index: Int) -> Int {
  (index / @run * @width + position) * @run + index % @run
}

// The chip that holds the byte at this place in the bank, and the index of that byte in the chip.
pub spec fn Bank.position_at(self, place: Int) -> Int { place / @run % @width }
pub spec fn Bank.index_at(self, place: Int) -> Int { place / @run / @width * @run + place % @run }

// The address is that of one of these indexes, on any of the bank's chips.
pub spec fn Bank.is_address_of(self, indexes: Span, address: Int) -> Bool {
  @start <= address and indexes.start <= @index_at(address - @start) < indexes.end
}

pub fn Bank.lane(self, position: Size) -> Lane {
  require position < @width
  claim result.first == @start + position * @run
  claim result.run == @run and result.period == @width * @run

  Lane { first: @start + position * @run, run: @run, period: @stripe_size() }
}

fn Bank.stripe_size(self) -> Count { @width * @run }

// Returns the addresses that these indexes have on all of the chips. The whole stripes among them
// make one span, however many there are.
pub fn Bank.addresses_of(self, indexes: Span) -> List<Span> {
  claim every address: Size { is_in(result, address) == @is_address_of(indexes, address) }

  start = min(indexes.start.round_up(@run), indexes.end)
  end = max(indexes.end / @run * @run, start)
  @part_of_stripe(Span { start: indexes.start, end: start })
    + [@whole_stripes(Span { start, end })]
    + @part_of_stripe(Span { start: end, end: indexes.end })
}

fn Bank.whole_stripes(self, indexes: Span) -> Span {
  proved require indexes.size() == 0 or indexes.start % @run == indexes.end % @run == 0
  claim every address: Size { result.has(address) == @is_address_of(indexes, address) } by {
    if address >= @start and indexes.size() > 0 {
      place = address - @start
      places_are_in_order(self, indexes.start, @position_at(place), @index_at(place))
      places_are_in_order(self, indexes.end, @position_at(place), @index_at(place))
    }
  }

  Span { start: @start + indexes.start * @width, end: @start + indexes.end * @width }
}

// Returns each chip's addresses for some indexes of one run.
fn Bank.part_of_stripe(self, indexes: Span) -> List<Span> {
  proved require indexes.start % @run + indexes.size() <= @run
  claim every position, span in result {
    every address in span.start..span.end { @is_address_of(indexes, address) }
  } by {
    run_is_unbroken(self, position, indexes.start, address - span.start)
  }

  claim every address: Size {
    if @is_address_of(indexes, address) { is_in(result, address) }
  } by {
    place = address - @start
    place_has_a_byte(self, place)
    run_is_unbroken(self, @position_at(place), indexes.start, @index_at(place) - indexes.start)
    prove result[@position_at(place)].has(address)
  }

  if indexes.size() == 0 { return [] }

  List.filled_by(@width, position => {
    start = @lane(position).address_of(indexes.start)
    Span { start, end: start + indexes.size() }
  })
}

// Takes one chip's share out of some whole stripes.
pub fn Bank.split(self, stripes: [u8], position: Size, edit share: [u8]) {
  require position < @width, share.size % @run == 0, stripes.size == share.size * @width
  claim every index in 0..share.size { stripes.get(@place_of(position, index)) == share[index] }

  if @width == 1 or share.is_empty() {
    share.copy_from(stripes)
  } else if @run >= long_run {
    for n in 0..share.size / @run {
      share[n * @run..][..@run].copy_from(stripes[(n * @width + position) * @run..][..@run])
    }
  } else {
    tile = @tile_share()
    sources: List<Size> = List.filled_by(tile, i => i / @run * @stripe_size() + i % @run)
    shuffle = Shuffle(sources, tile * @width)
    prove every index in 0..share.size {
      position * @run + shuffle.source_of(index) == @place_of(position, index)
    } by {
      places_repeat(self, index / tile * tile, position, index % tile)
    }

    shuffle.apply(stripes[position * @run..], edit share)
  }
}

// Rebuilds whole stripes. `shares` has all of the first chip's bytes, then the second's, and so on.
pub fn Bank.join(self, shares: [u8], edit stripes: [u8]) {
  require shares.size == stripes.size, stripes.size % @stripe_size() == 0
  claim every place in 0..stripes.size {
    shares.get(@position_at(place) * (shares.size / @width) + @index_at(place)) == stripes[place]
  }

  share_size = shares.size / @width
  if @width == 1 {
    stripes.copy_from(shares)
  } else if @run >= long_run {
    for n in 0..stripes.size / @run {
      at = n * @run
      stripes[at..][..@run].copy_from(shares[@place_in_shares(at, share_size)..][..@run])
    }
  } else {
    tile = @tile_share()
    sources = List.filled_by(tile * @width, at => @place_in_shares(at, share_size))
    shuffle = Shuffle(sources, tile)
    prove every place in 0..stripes.size {
      shuffle.source_of(place) == @position_at(place) * share_size + @index_at(place)
    } by {
      bytes_repeat(self, place / (tile * @width) * tile, place % (tile * @width))
    }

    shuffle.apply(shares, edit stripes)
  }
}

fn Bank.place_in_shares(self, at: Size, share_size: Size) -> Size {
  claim result == @position_at(at) * share_size + @index_at(at)

  (position, index) = @locate(@start + at)
  position * share_size + index
}

// Returns the position of the chip that holds an address, and the index of its byte there.
pub fn Bank.locate(self, address: Size) -> (Size, Size) {
  require address >= @start
  claim result.0 == @position_at(address - @start) and result.1 == @index_at(address - @start)
  claim result.0 < @width and @start + @place_of(result.0, result.1) == address

  at = address - @start
  turn = at / @run
  (turn % @width, turn / @width * @run + at % @run)
}

// The fewest bytes of one chip that make both whole runs and whole vectors.
fn Bank.tile_share(self) -> Count { least_common_multiple(@run, vector_size) }

pub fn least_common_multiple(a: Count, b: Count) -> Count {
  claim result % a == 0 and result % b == 0

  a / a.gcd(b) * b
}
