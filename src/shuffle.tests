import sim
import ./helpers { noise }

test "taking every fourth byte needs four shuffles for a vector" {
  shuffle = Shuffle(List.filled_by(16, i => 4 * i), 64)
  expect shuffle.picks.map(picks => picks.size) == [4]

  input = noise(4 * 300)
  var output = List.filled(300, u8(0))
  expect shuffle.apply_vectors(input, edit output) == 16
  shuffle.apply(input, edit output)
  expect output == List.filled_by(300, i => input[4 * i])
}

test "any pattern is followed, with no input to spare" (seed: u32) {
  tile_size = vector_size * (1 + Sim.below(3))
  spread = 1 + Sim.below(100)
  stride = Sim.below(100)
  var sources = List<Size>()
  for _ in 0..tile_size { sources.push(Sim.below(spread)) }

  var places = List<Int>()
  for tile in 0..20 {
    for source in sources { places.push(tile * stride + source) }
  }

  places.truncate(Sim.below(places.size + 1))
  input = noise((places.max() else -1) + 1, seed)
  var output = List.filled(places.size, u8(0xaa))
  Shuffle(sources, stride).apply(input, edit output)
  expect output == places.map(place => input[place])
}
