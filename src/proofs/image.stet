part of image

proof fn images_read_back(job: Job, images: [List<u8>], address: Int) {
  require are_images(job, images), 0 <= address < job.board.address_count()
  claim job.board.read(images, address)
    == if job.is_bad(address) { erased } else { job.byte_at(address) }

  index = job.board.index_at(address)
  job.board.address_has_a_byte(address)
  page.index_has_an_offset(job.board.page, index)
  job.board.blocks_agree(job.board.page.offset_at(index))
  job.bad_blocks_are_blank(job.board.chip_at(address), job.board.page.offset_at(index))
  wiring.wiring_loses_nothing(
    job.board.chips[job.board.chip_at(address)].wiring,
    job.byte_at(address),
  )
}

proof fn blank_window_is_erased(job: Job, chip: Size, window: Window) {
  require chip < job.board.chips.size
  require job.board.is_window(window), window.bank == job.board.chips[chip].bank
  require every address in window.addresses.start..window.addresses.end {
    job.byte_at(address) == erased
  }

  claim every at in 0..window.offsets.size() {
    byte_at(job, chip, window.offsets.start + at) == erased
  } by {
    job.board.window_has_indexes(window, at)
    if not job.board.page.is_reserved(at) {
      job.board.window_has_addresses(window, job.board.chips[chip], job.board.page.index_at(at))
    }
  }
}

proof fn laid_out_share_is_part(job: Job, chip: Size, window: Window, share: [u8], pages: [u8]) {
  require chip < job.board.chips.size
  require job.board.is_window(window), window.bank == job.board.chips[chip].bank
  require pages.size == window.offsets.size()
  require every index in 0..share.size {
    place = window.bank.place_of(job.board.chips[chip].position, index)
    share[index]
      == if bad_blocks.have_index(job.bad_blocks, chip, window.indexes.start + index) {
        erased
      } else {
        job.board.chips[chip].wiring.to_chip(job.byte_at(window.addresses.start + place))
      }
  }

  require every at in 0..pages.size { job.board.page.is_laid_out(share, at, pages[at]) }
  claim every at in 0..pages.size {
    pages[at] == byte_at(job, chip, window.offsets.start + at)
  } by {
    job.board.window_has_indexes(window, at)
    if not job.board.page.is_reserved(at) {
      job.board.window_has_addresses(window, job.board.chips[chip], job.board.page.index_at(at))
      job.board.blocks_agree(window.offsets.start + at)
      job.bad_blocks_are_blank(chip, window.offsets.start + at)
    }
  }
}
