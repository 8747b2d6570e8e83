import random

// Returns bytes with no pattern, so that one in the wrong place shows.
pub fn noise(size: Size, seed: u32 = 1) -> List<u8> {
  var rng = random.new(seed), bytes = List<u8>()
  for _ in 0..size { bytes.push(u8(rng.below(256))) }
  bytes
}
