// Rearranges bytes by a repeating pattern that's only known at run time.
//
// The output is a series of tiles. Byte i of tile t comes from `input[t * stride + sources[i]]`.
// The pattern is compiled to a short list of vector shuffles for each 16 bytes of a tile.

pub const vector_size = 16

// Working on several tiles at once shares the cost of fetching a mask and checking bounds.
const tiles_at_once = 8

// A mask's entry with this bit set selects zero, as it does in the processor's own instruction.
const unused: u8 = 0x80

type Vector = [u8; vector_size]

// Loads the 16 bytes at `from`, and moves byte `mask[k]` of them to place k.
type Pick { from: Size, mask: Vector }

pub type Shuffle {
  pub readonly sources: List<Size>,
  pub readonly stride: Size,
  picks: List<List<Pick>>,  // Each vector of a tile is the union of its picks.
  reach: Size,              // How far past the start of its input a tile's loads go.
}
  claim @sources.size > 0 and @sources.size == @picks.size * vector_size
  claim every position, picks in @picks { are_picks_for(picks, @sources, position * vector_size) }

// Where the output's byte `at` comes from in the input.
pub spec fn Shuffle.source_of(self, at: Int) -> Int {
  require at >= 0

  at / @sources.size * @stride + @sources[at % @sources.size]
}

// Together the picks select each of the 16 sources from `first` on, and select nothing else.
spec fn are_picks_for(picks: [Pick], sources: [Size], first: Int) -> Bool {
  0 <= first and first + vector_size <= sources.size and every k in 0..vector_size {
    (any pick in picks { pick.mask[k] < unused }) and every pick in picks {
      if pick.mask[k] < unused { pick.from + (pick.mask[k] & 15) == sources[first + k] }
    }
  }
}

pub fn Shuffle.new(take sources: List<Size>, stride: Size) -> Shuffle {
  require sources.size > 0, sources.size % vector_size == 0
  claim result.sources == sources and result.stride == stride

  picks = sources.chunks(vector_size).map(wanted => picks_for(wanted))
  var reach: Size = 0
  for vector in picks {
    for pick in vector { reach = max(reach, pick.from + vector_size) }
  }

  Shuffle { sources, stride, picks, reach }
}

// Starting each load at the lowest byte that's still missing takes the fewest loads.
fn picks_for(wanted: [Size]) -> List<Pick> {
  require wanted.size == vector_size
  claim are_picks_for(result, wanted, 0)

  var picks = List<Pick>(), covered = 0
  in_order = wanted.sorted()
  for done, from in in_order {
    invariant every pick in picks {
      every k, source in wanted {
        if pick.mask[k] < unused { pick.from + (pick.mask[k] & 15) == source }
      }
    }

    invariant every i in 0..done { in_order[i] < covered }
    invariant every k, source in wanted {
      if source < covered {
        any pick in picks { pick.mask[k] < unused }
      }
    }

    if from < covered { continue }
    covered = from + vector_size

    var mask = [unused; vector_size]
    for k, source in wanted {
      if from <= source < covered { mask[k] = u8(source - from) }
    }

    picks.push(Pick { from, mask })
  }

  picks
}

// Fills `output`, which may end partway through a tile. `input` must have every byte it needs.
pub fn Shuffle.apply(self, input: [u8], edit output: [u8]) {
  claim every at in 0..output.size { input.get(@source_of(at)) == output[at] }

  tiles_done = @apply_vectors(input, edit output)
  for at in tiles_done * @sources.size..output.size {
    output[at] = input[at / @sources.size * @stride + @sources[at % @sources.size]]
  }
}

// Fills as many tiles as it can without a load or a store running off the end, and counts them.
simd fn Shuffle.apply_vectors(self, input: [u8], edit output: [u8]) -> Size {
  claim result * @sources.size <= output.size
  claim every at in 0..result * @sources.size { input.get(@source_of(at)) == output[at] }

  tile_size = @sources.size
  last_input = (tiles_at_once - 1) * @stride

  var tile: Size = 0
  while (tile + tiles_at_once) * tile_size <= output.size
      and tile * @stride + last_input + @reach <= input.size {
    for position in 0..@picks.size {
      invariant every at in 0..(tile + tiles_at_once) * tile_size {
        if at < tile * tile_size or at % tile_size < position * vector_size {
          input.get(@source_of(at)) == output[at]
        }
      }

      vectors = @pick_vectors(input, tile, position)
      store_vectors(vectors, edit output, tile, tile_size, position * vector_size)
    }

    tile += tiles_at_once
  }

  tile
}

// Makes vector number `position` of each of the tiles from `tile` on.
inline fn Shuffle.pick_vectors(
  self,
  input: [u8],
  tile: Size,
  position: Size,
) -> [Vector; tiles_at_once] {
  require position < @picks.size
  spec first = position * vector_size
  claim every t in 0..tiles_at_once {
    every k in 0..vector_size {
      input.get(tile * @stride + t * @stride + @sources[first + k]) == result[t][k]
    }
  }

  var vectors = [[u8(0); vector_size]; tiles_at_once]
  for done, pick in @picks[position] {
    invariant every t in 0..tiles_at_once {
      every k in 0..vector_size {
        if @picks[position][..done].any(each => each.mask[k] < unused) {
          input.get(tile * @stride + t * @stride + @sources[first + k]) == vectors[t][k]
        } else {
          vectors[t][k] == 0
        }
      }
    }

    add_pick(edit vectors, pick.mask, input[tile * @stride + pick.from..], @stride)
  }

  vectors
}

inline fn add_pick(edit vectors: [Vector; tiles_at_once], pick: Vector, input: [u8], stride: Size) {
  claim (tiles_at_once - 1) * stride + vector_size <= input.size
  claim every t in 0..tiles_at_once {
    every k in 0..vector_size {
      vectors[t][k]
        == (old vectors)[t][k]
          | if pick[k] < unused { input[t * stride + (pick[k] & 15)] } else { 0 }
    }
  }

  mask = load(pick, 0)
  from = input[..(tiles_at_once - 1) * stride + vector_size]
  for t in 0..tiles_at_once {
    loaded = load(from, t * stride)
    for k in 0..vector_size {
      vectors[t][k] |= if mask[k] < unused { loaded[Int(mask[k] & 15)] } else { 0 }
    }
  }
}

// Stores a vector at byte `first` of each of the tiles from `tile` on.
inline fn store_vectors(
  vectors: [Vector; tiles_at_once],
  edit output: [u8],
  tile: Size,
  tile_size: Size,
  first: Size,
) {
  proved require first + vector_size <= tile_size
  claim every at in 0..output.size {
    (t, k) = (at / tile_size - tile, at % tile_size - first)
    output[at]
      == if 0 <= t < tiles_at_once and 0 <= k < vector_size {
        vectors[t][k]
      } else {
        (old output)[at]
      }
  }

  edit to = output[tile * tile_size + first..][..(tiles_at_once - 1) * tile_size + vector_size]
  for t in 0..tiles_at_once {
    for k in 0..vector_size { to[t * tile_size + k] = vectors[t][k] }
  }
}

inline fn load(bytes: [u8], at: Size) -> Vector {
  require at + vector_size <= bytes.size

  var vector = [u8(0); vector_size]
  for k in 0..vector_size { vector[k] = bytes[at + k] }
  vector
}
