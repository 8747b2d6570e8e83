// What the board should read at a blank address, which is one that has no section's byte.
import ./bad_blocks { BadBlock, have_index }
import ./lane { Lane, exact_address }
import ./span { Span, is_in }
import ./wiring { erased }

// A partition stays erased, and any other blank address has the board's fill. The fill stays out of
// a partition's skipped addresses too, so that where it goes doesn't depend on which blocks are
// bad.
pub data Blanks { fill: u8, partitions: List<Span> }

pub spec fn Blanks.at(self, address: Int) -> u8 {
  if is_in(@partitions, address) { erased } else { @fill }
}

// Sets `bytes` to what these addresses would read if they were all blank.
pub fn Blanks.lay(self, addresses: Span, edit bytes: List<u8>) {
  claim bytes.size == addresses.size()
  claim every i, byte in bytes { byte == @at(addresses.start + i) }

  bytes.clear()
  bytes.grow_to(addresses.size(), @fill)
  if @fill == erased { return }  // This only saves erasing the partitions a second time.

  for span in @partitions {
    overlap = span.overlap(addresses) else continue
    bytes[overlap.start - addresses.start..][..overlap.size()].fill(erased)
  }
}

// `share` has the bytes at these indexes of a chip, whose addresses are `lane`. Makes those that
// are in one of the blocks blank.
pub fn Blanks.lay_over(
  self,
  blocks: [BadBlock],
  chip: Size,
  lane: Lane,
  indexes: Span,
  edit share: [u8],
) {
  require share.size == indexes.size() > 0
  claim every i in 0..share.size {
    share[i]
      == if have_index(blocks, chip, indexes.start + i) {
        @at(exact_address(lane, indexes.start + i))
      } else {
        (old share)[i]
      }
  }

  bad_blocks.overwrite(blocks, chip, indexes, edit share, @fill)
  if @fill == erased { return }  // As in `lay`, the partitions are erased already.

  extent = lane.extent(indexes)
  for done, span in @partitions {
    invariant every i in 0..share.size {
      address = exact_address(lane, indexes.start + i)
      blank = if is_in(@partitions[..done], address) { erased } else { @fill }
      share[i] == if have_index(blocks, chip, indexes.start + i) { blank } else { (old share)[i] }
    }

    if not span.overlaps(extent) { continue }
    part = lane.indexes_at(span).overlap(indexes) else continue
    edit bytes = share[part.start - indexes.start..][..part.size()]
    bad_blocks.overwrite(blocks, chip, part, edit bytes, erased)
  }
}
