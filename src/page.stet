// Which bytes of a page can hold firmware, and which are reserved.
import ./span { Count, Span, without }
import ./wiring { erased }

pub type Page {
  pub readonly size: Count,
  pub readonly data_size: Count,  // How many of its bytes aren't reserved.
  reserved: List<Span>,
  data: List<Span>,
}
  claim every span in @data {
    span.end <= @size and not @reserved.any(hole => hole.overlaps(span))
  }

// Returns none if every byte is reserved. The reserved spans may overlap, and come in any order.
pub fn Page.with_reserved(size: Count, reserved: [Span]) -> Page? {
  claim if result is some(page) { page.size == size and page.reserved == reserved }

  var data: List<Span> = [Span { start: 0, end: size }]
  for hole in reserved { data = without(data, hole) }

  Page { size, data_size: try Count.of(data.sum(span => span.size())), reserved, data }
}

// Returns the size of the whole pages that this many bytes of data fill.
pub fn Page.padded_size(self, data_size: Size) -> Size { data_size / @data_size * @size }

// Returns where a chip's data byte number `index` is in its image.
pub fn Page.offset_of(self, index: Size) -> Size {
  var rest = index % @data_size
  for span in @data {
    if rest < span.size() { return @padded_size(index) + span.start + rest }
    rest -= span.size()
  }

  panic("a page's spans add up to its data size")
}

// Lays data out as whole pages, whose reserved bytes are erased.
pub fn Page.spread(self, data: [u8], edit pages: [u8]) {
  require data.size % @data_size == 0, pages.size == @padded_size(data.size)

  for n in 0..pages.size / @size {
    @spread_one(data[n * @data_size..][..@data_size], edit pages[n * @size..][..@size])
  }
}

fn Page.spread_one(self, data: [u8], edit page: [u8]) {
  claim every at in 0..page.size {
    if @reserved.any(hole => hole.has(at)) { page[at] == erased }
  }

  page.fill(erased)
  var from: Size = 0
  for span in @data {
    page[span.start..span.end].copy_from(data[from..][..span.size()])
    from += span.size()
  }
}

// Collects the data from whole pages, and drops their reserved bytes.
pub fn Page.gather(self, pages: [u8], edit data: [u8]) {
  require data.size % @data_size == 0, pages.size == @padded_size(data.size)

  var to: Size = 0
  for page in pages.chunks(@size) {
    for span in @data {
      data[to..][..span.size()].copy_from(page[span.start..span.end])
      to += span.size()
    }
  }
}
