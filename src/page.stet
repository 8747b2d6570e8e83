// Which bytes of a page can hold firmware, and which are reserved.
//
// An *offset* counts all the bytes of a chip's image, and an *index* just the unreserved ones.
import ./span { Count, Span, are_in_order, is_in, is_within, size_of, without }
import ./wiring { erased }

part proofs/page

pub type Page {
  pub readonly size: Count,
  pub readonly data_size: Count,  // How many of its bytes aren't reserved.
  pub readonly reserved: List<Span>,
  data: List<Span>,
}
  claim @data_size == unreserved_below(@reserved, @size)
  claim are_the_rest(@data, @reserved, @size)

pub spec fn Page.is_reserved(self, offset: Int) -> Bool { is_in(@reserved, offset % @size) }

// The index of the unreserved byte at this offset, which is how many others come before it.
pub spec fn Page.index_at(self, offset: Int) -> Int {
  offset / @size * @data_size + unreserved_below(@reserved, offset % @size)
}

// The offset of the byte that has this index. `index_has_an_offset` shows that it undoes
// `index_at`.
pub spec fn Page.offset_at(self, index: Int) -> Int {
  index / @data_size * @size + nth_unreserved(@reserved, index % @data_size, @size)
}

spec fn unreserved_below(reserved: [Span], end: Int) -> Int {
  claim 0 <= result <= max(end, 0)

  if end <= 0 { return 0 }
  unreserved_below(reserved, end - 1) + if is_in(reserved, end - 1) { 0 } else { 1 }
}

spec fn nth_unreserved(reserved: [Span], n: Int, end: Int) -> Int {
  claim if 0 <= n < unreserved_below(reserved, end) {
    0 <= result < end and not is_in(reserved, result) and unreserved_below(reserved, result) == n
  }

  if end <= 0 or unreserved_below(reserved, end - 1) <= n { return end - 1 }
  nth_unreserved(reserved, n, end - 1)
}

// The spans have each byte of the page that isn't reserved, in order, and no other.
spec fn are_the_rest(data: [Span], reserved: [Span], size: Int) -> Bool {
  are_in_order(data)
    and (every span in data { span.end <= size })
    and every at in 0..size { is_in(data, at) != is_in(reserved, at) }
}

// Returns none if every byte is reserved. The reserved spans may overlap, and come in any order.
pub fn Page.with_reserved(size: Count, reserved: [Span]) -> Page? {
  claim if result is some(page) { page.size == size and page.reserved == reserved }
  claim (result is none) == (unreserved_below(reserved, size) == 0)

  var data: List<Span> = [Span { start: 0, end: size }]
  for hole in reserved {
    spec before = data
    data = without(data, hole)
    prove every at in 0..size {
      if is_in(before, at) and not hole.has(at) { is_in(data, at) }
    } by {
      prove is_within(Span { start: at, end: at + 1 }, before)
    }
  }

  proof spans_add_up(data, reserved, size, data.size)
  Page { size, data_size: try Count.of(data.sum(span => span.size())), reserved, data }
}

// Returns the size of the whole pages that this many bytes of data fill.
pub fn Page.padded_size(self, data_size: Size) -> Size { data_size / @data_size * @size }

// Returns where a chip's data byte number `index` is in its image.
pub fn Page.offset_of(self, index: Size) -> Size {
  claim result == @offset_at(index)

  var rest = index % @data_size
  for done, span in @data {
    proof if rest < span.size() { span_has_indexes(self, done, span.start + rest) }
    if rest < span.size() { return @padded_size(index) + span.start + rest }
    rest -= span.size()
  }

  panic("a page's spans add up to its data size")
}

// Lays data out as whole pages, whose reserved bytes are erased.
pub fn Page.spread(self, data: [u8], edit pages: [u8]) {
  require data.size % @data_size == 0, pages.size == @padded_size(data.size)
  claim every offset in 0..pages.size { @is_laid_out(data, offset, pages[offset]) }

  for n in 0..pages.size / @size {
    @spread_one(data[n * @data_size..][..@data_size], edit pages[n * @size..][..@size])
  }
}

// This is the byte that belongs at this offset.
pub spec fn Page.is_laid_out(self, data: [u8], offset: Int, byte: u8) -> Bool {
  if @is_reserved(offset) { byte == erased } else { data.get(@index_at(offset)) == byte }
}

fn Page.spread_one(self, data: [u8], edit page: [u8]) {
  require page.size == @size
  claim every at in 0..page.size {
    if is_in(@reserved, at) {
      page[at] == erased
    } else {
      data.get(unreserved_below(@reserved, at)) == page[at]
    }
  }

  page.fill(erased)
  var from: Size = 0
  for done, span in @data {
    invariant every at in 0..page.size {
      if is_in(@data[..done], at) {
        data.get(unreserved_below(@reserved, at)) == page[at]
      } else {
        page[at] == erased
      }
    }

    prove every at in span.start..span.end {
      unreserved_below(@reserved, at) == from + at - span.start
    } by {
      span_has_indexes(self, done, at)
    }

    page[span.start..span.end].copy_from(data[from..][..span.size()])
    from += span.size()
  }
}

// Collects the data from whole pages, and drops their reserved bytes.
pub fn Page.gather(self, pages: [u8], edit data: [u8]) {
  require data.size % @data_size == 0, pages.size == @padded_size(data.size)
  claim every index in 0..data.size { pages.get(@offset_at(index)) == data[index] }

  for n in 0..data.size / @data_size {
    @gather_one(pages[n * @size..][..@size], edit data[n * @data_size..][..@data_size])
  }
}

fn Page.gather_one(self, page: [u8], edit data: [u8]) {
  require data.size == @data_size
  claim every n in 0..data.size { page.get(nth_unreserved(@reserved, n, @size)) == data[n] }

  var to: Size = 0
  for done, span in @data {
    invariant to == size_of(@data[..done]) and to <= data.size
    invariant every n in 0..to { page.get(nth_unreserved(@reserved, n, @size)) == data[n] }

    prove every n in to..to + span.size() {
      nth_unreserved(@reserved, n, @size) == span.start + n - to
    } by {
      span_has_indexes(self, done, span.start + n - to)
    }

    data[to..][..span.size()].copy_from(page[span.start..span.end])
    to += span.size()
  }

  proof spans_add_up(@data, @reserved, @size, @data.size)
}
