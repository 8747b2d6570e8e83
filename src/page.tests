import ./helpers { noise }

type Offset = Size where it <= 12

test "data flows around the reserved bytes" {
  reserved = [Span { start: 4, end: 6 }, Span { start: 1, end: 2 }]
  page = Page.with_reserved(6, reserved) else panic("three bytes are left")
  var pages = [u8(0); 12]
  page.spread([1, 2, 3, 4, 5, 6], edit pages)
  expect pages == [1, 0xff, 2, 3, 0xff, 0xff, 4, 0xff, 5, 6, 0xff, 0xff]
}

expect Page.with_reserved(4, [Span { start: 2, end: 4 }, Span { start: 0, end: 3 }]) is none

test "any reserved spans agree with a test of each byte" (ends: List<(Offset, Offset)>) {
  reserved = ends.first_items(4).map(((a, b)) => Span { start: min(a, b), end: max(a, b) })
  offsets = List.filled_by(36, at => at).filter(at => not reserved.any(hole => hole.has(at % 12)))
  page = Page.with_reserved(12, reserved) else {
    expect offsets.is_empty()
    return
  }

  expect List.filled_by(3 * page.data_size, index => Int(page.offset_of(index))) == offsets

  data = noise(offsets.size)
  var expected = [u8(0xff); 36], pages = [u8(0); 36]
  for index, offset in offsets { expected[offset] = data[index] }
  page.spread(data, edit pages)
  expect pages == expected

  var gathered = List.filled(data.size, u8(0))
  page.gather(pages, edit gathered)
  expect gathered == data
}
