// Makes the image that a chip is programmed with. A chip goes by its place in the board's list.
import ./bad_blocks
import ./board { Window, usual_window_size }
import ./buffers { resize }
import ./job { Job }
import ./page
import ./partition { good_between, is_skipped }
import ./span { Count, is_in }
import ./wiring { erased }

part proofs/image

// The byte that belongs at this offset of a chip's image.
pub spec fn byte_at(job: Job, chip: Int, offset: Int) -> u8 {
  if not job.is_usable(chip, offset) { return erased }
  address = job.board.chips[chip].address_of(job.board.page.index_at(offset))
  job.board.chips[chip].wiring.to_chip(job.byte_at(address))
}

// These are the bytes of the chip's image from offset `start` on.
spec fn is_part(job: Job, chip: Int, start: Int, bytes: [u8]) -> Bool {
  every at in 0..bytes.size { bytes[at] == byte_at(job, chip, start + at) }
}

pub spec fn is_image(job: Job, chip: Int, bytes: [u8]) -> Bool {
  bytes.size == job.board.offsets_per_chip() and is_part(job, chip, 0, bytes)
}

pub spec fn are_images(job: Job, images: [List<u8>]) -> Bool {
  images.size == job.board.chips.size and every chip, bytes in images { is_image(job, chip, bytes) }
}

// Reading the images through the board's wiring gives back every byte of every section.
pub proof fn images_read_back_as_firmware(job: Job, images: [List<u8>], section: Size, at: Size) {
  require are_images(job, images)
  require section < job.sections.size, at < job.sections[section].bytes.size

  spec address = job.address_of(section, at)
  claim job.board.read(images, address) == job.sections[section].bytes[at]
  claim job.sections[section].position is :partition(_) or address == job.spans[section].start + at

  job.section_has_its_bytes(section, at)
  images_read_back(job, images, address)
}

// Reading a partition from its start, leaving out the skipped addresses, gives the section's file
// and then only erased bytes. The skipped ones are erased too.
pub proof fn partition_reads_back(job: Job, images: [List<u8>], section: Size, address: Size) {
  require are_images(job, images), section < job.sections.size
  require job.sections[section].position is :partition(_), job.spans[section].has(address)

  spec offset = good_between(job.spans[section].start, address, job.bad_blocks)
  spec byte = job.sections[section].bytes.get(offset) else erased
  claim job.board.read(images, address)
    == if is_skipped(address, job.bad_blocks) { erased } else { byte }

  job.partition_has_its_bytes(section, address)
  images_read_back(job, images, address)
}

// Outside the sections and the partitions, the board reads its fill wherever there's no bad block.
pub proof fn unused_memory_has_the_fill(job: Job, images: [List<u8>], address: Size) {
  require are_images(job, images), address < job.board.address_count()
  require not is_in(job.spans, address), not job.is_bad(address)
  claim job.board.read(images, address) == job.board.fill

  images_read_back(job, images, address)
}

// An image has nothing in a bad block or in a reserved byte.
pub proof fn unusable_bytes_are_erased(job: Job, images: [List<u8>], chip: Size, offset: Size) {
  require are_images(job, images), chip < images.size, offset < images[chip].size
  claim job.is_usable(chip, offset) or images[chip][offset] == erased
}

// Passes the image to `add` a piece at a time, in order, each with its offset.
pub fn render<E>(
  job: Job,
  chip: Size,
  window_size: Count = usual_window_size,
  add: fn(Int, [u8]) fails E,
) {
  proved require chip < job.board.chips.size

  bank = job.board.chips[chip].bank
  var buffers = Buffers {}, start: Size = 0, offset = 0
  while start < job.board.chip_capacity() {
    invariant job.board.is_boundary(bank, start)
    invariant offset == start / job.board.page.data_size * job.board.page.size

    window = job.board.window_from(bank, start, window_size)
    buffers.render(job, chip, window)
    add(offset, buffers.pages)
    offset = window.offsets.end
    start = window.indexes.end
  }
}

// Joins the pieces that `render` makes, so that a claim and the tests can speak of all of them.
pub fn whole(job: Job, chip: Size, window_size: Count) -> List<u8> {
  proved require chip < job.board.chips.size
  claim is_image(job, chip, result)

  var bytes = List<u8>()
  render(job, chip, window_size, (offset, piece) => {
    invariant bytes.size == offset and is_part(job, chip, 0, bytes)

    bytes.extend(piece)
  })

  bytes
}

type Buffers { scratch: List<u8> = [], share: List<u8> = [], pages: List<u8> = [] }

fn Buffers.render(edit self, job: Job, chip: Size, window: Window) {
  proved require chip < job.board.chips.size
  proved require job.board.is_window(window) and window.bank == job.board.chips[chip].bank
  claim @pages.size == window.offsets.size() and is_part(job, chip, window.offsets.start, @pages)

  resize(edit @pages, window.offsets.size())
  if job.is_erased(window.addresses) {
    @pages.fill(erased)
    proof blank_window_is_erased(job, chip, window)
  } else {
    job.with_contents(window.addresses, edit @scratch, bytes => {
      job.board.chips[chip].take_share(bytes, edit @share)
    })

    bad_blocks.overwrite(job.bad_blocks, chip, window.indexes, edit @share, erased)
    job.board.page.spread(@share, edit @pages)
    proof laid_out_share_is_part(job, chip, window, @share, @pages)
  }
}
