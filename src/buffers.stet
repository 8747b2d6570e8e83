// Gives a reused buffer its next size. Whatever it held stays in it, to be overwritten.
pub fn resize(edit buffer: List<u8>, size: Size) {
  buffer.truncate(size)
  buffer.grow_to(size, 0)
}
