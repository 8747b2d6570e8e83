// Rearranges bytes by a repeating pattern that's only known at run time.
//
// The output is a series of tiles. Byte i of tile t comes from `input[t * stride + sources[i]]`.
// The pattern is compiled to a short list of vector shuffles for each 16 bytes of a tile.

pub const vector_size = 16

// Working on several tiles at once shares the cost of fetching a mask and checking bounds.
const tiles_at_once = 8

// A mask's entry with this bit set selects zero, as it does in the processor's own instruction.
const unused: u8 = 0x80

type Vector = [u8; vector_size]

// Loads the 16 bytes at `from`, and moves byte `mask[k]` of them to place k.
type Pick { from: Size, mask: Vector }

pub type Shuffle {
  sources: List<Size>,
  stride: Size,
  picks: List<List<Pick>>,  // Each vector of a tile is the union of its picks.
  reach: Size,              // How far past the start of its input a tile's loads go.
}

pub fn Shuffle.new(take sources: List<Size>, stride: Size) -> Shuffle {
  require sources.size > 0, sources.size % vector_size == 0

  picks = sources.chunks(vector_size).map(wanted => picks_for(wanted))
  var reach: Size = 0
  for vector in picks {
    for pick in vector { reach = max(reach, pick.from + vector_size) }
  }

  Shuffle { sources, stride, picks, reach }
}

// Starting each load at the lowest byte that's still missing takes the fewest loads.
fn picks_for(wanted: [Size]) -> List<Pick> {
  var picks = List<Pick>(), covered = 0
  for from in wanted.sorted() {
    if from < covered { continue }
    covered = from + vector_size

    var mask = [unused; vector_size]
    for k, source in wanted {
      if from <= source < covered { mask[k] = u8(source - from) }
    }

    picks.push(Pick { from, mask })
  }

  picks
}

// Fills `output`, which may end partway through a tile. `input` must have every byte it needs.
pub fn Shuffle.apply(self, input: [u8], edit output: [u8]) {
  tiles_done = @apply_vectors(input, edit output)
  for at in tiles_done * @sources.size..output.size {
    output[at] = input[at / @sources.size * @stride + @sources[at % @sources.size]]
  }
}

// Fills as many tiles as it can without a load or a store running off the end, and counts them.
simd fn Shuffle.apply_vectors(self, input: [u8], edit output: [u8]) -> Size {
  tile_size = @sources.size
  stride = @stride
  last_input = (tiles_at_once - 1) * stride
  last_output = (tiles_at_once - 1) * tile_size

  var tile: Size = 0
  while (tile + tiles_at_once) * tile_size <= output.size
      and tile * stride + last_input + @reach <= input.size {
    for position, picks in @picks {
      var vectors = [[u8(0); vector_size]; tiles_at_once]
      for pick in picks {
        mask = load(pick.mask, 0)
        from = input[tile * stride + pick.from..][..last_input + vector_size]
        for t in 0..tiles_at_once {
          loaded = load(from, t * stride)
          for k in 0..vector_size {
            vectors[t][k] |= if mask[k] < unused { loaded[Int(mask[k] & 15)] } else { 0 }
          }
        }
      }

      edit to = output[tile * tile_size + position * vector_size..][..last_output + vector_size]
      for t in 0..tiles_at_once {
        for k in 0..vector_size { to[t * tile_size + k] = vectors[t][k] }
      }
    }

    tile += tiles_at_once
  }

  tile
}

inline fn load(bytes: [u8], at: Size) -> Vector {
  require at + vector_size <= bytes.size

  var vector = [u8(0); vector_size]
  for k in 0..vector_size { vector[k] = bytes[at + k] }
  vector
}
