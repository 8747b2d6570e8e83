part of page

// Each index belongs to an unreserved byte.
pub proof fn index_has_an_offset(page: Page, index: Int) {
  require index >= 0

  spec offset = page.offset_at(index)
  claim offset >= 0 and not page.is_reserved(offset) and page.index_at(offset) == index
  claim offset / page.size == index / page.data_size
}

// Each unreserved byte has an index of its own.
pub proof fn offset_has_an_index(page: Page, offset: Int) {
  require offset >= 0, not page.is_reserved(offset)

  spec index = page.index_at(offset)
  claim index >= 0 and page.offset_at(index) == offset
  claim index / page.data_size == offset / page.size
}

// After some whole pages, the pattern starts again.
pub proof fn offsets_repeat(page: Page, pages: Int, offset: Int) {
  require pages >= 0, offset >= 0
  claim page.is_reserved(pages * page.size + offset) == page.is_reserved(offset)
  claim page.index_at(pages * page.size + offset) == pages * page.data_size + page.index_at(offset)
}

pub proof fn indexes_repeat(page: Page, pages: Int, index: Int) {
  require pages >= 0, index >= 0
  claim page.offset_at(pages * page.data_size + index) == pages * page.size + page.offset_at(index)

  index_splits(pages + index / page.data_size, index % page.data_size, page.data_size)
}

// An unreserved byte is in the first few pages by its offset just if it is by its index.
pub proof fn offsets_are_in_order(page: Page, pages: Int, offset: Int) {
  require pages >= 0, offset >= 0, not page.is_reserved(offset)
  claim page.index_at(offset) >= 0
  claim (offset < pages * page.size) == (page.index_at(offset) < pages * page.data_size)
}

// The spans before number `n` have all the unreserved bytes that come before it.
proof fn spans_add_up(data: [Span], reserved: [Span], size: Int, n: Int) {
  require are_the_rest(data, reserved, size), 0 <= n <= data.size, size >= 0
  decreases n

  spec end = if n < data.size { data[n].start } else { size }
  claim size_of(data[..n]) == unreserved_below(reserved, end)

  if n > 0 {
    spans_add_up(data, reserved, size, n - 1)
    unreserved_run(reserved, data[n - 1].start, data[n - 1].end)
    reserved_run(reserved, data[n - 1].end, end)
  }
}

proof fn span_has_indexes(page: Page, n: Int, at: Int) {
  require 0 <= n < page.data.size, page.data[n].start <= at < page.data[n].end

  spec index = size_of(page.data[..n]) + at - page.data[n].start
  claim unreserved_below(page.reserved, at) == index
  claim nth_unreserved(page.reserved, index, page.size) == at

  spans_add_up(page.data, page.reserved, page.size, n)
  nth_undoes_count(page.reserved, at, page.size)
}

proof fn nth_undoes_count(reserved: [Span], at: Int, end: Int) {
  require 0 <= at < end, not is_in(reserved, at)
  decreases end
  claim unreserved_below(reserved, at) < unreserved_below(reserved, end)
  claim nth_unreserved(reserved, unreserved_below(reserved, at), end) == at

  if at < end - 1 { nth_undoes_count(reserved, at, end - 1) }
}

proof fn reserved_run(reserved: [Span], start: Int, end: Int) {
  require 0 <= start <= end, every at in start..end { is_in(reserved, at) }
  claim unreserved_below(reserved, end) == unreserved_below(reserved, start)
}

proof fn unreserved_run(reserved: [Span], start: Int, end: Int) {
  require 0 <= start <= end, every at in start..end { not is_in(reserved, at) }
  claim unreserved_below(reserved, end) == unreserved_below(reserved, start) + end - start
}
