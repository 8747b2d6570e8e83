// Makes the image that a chip is programmed with.
import ./board { Chip, usual_window_size }
import ./buffers { resize }
import ./job { Job }
import ./span { Count }
import ./wiring { erased }

// Passes the image to `add` a piece at a time.
pub fn render<E>(
  job: Job,
  chip: Chip,
  window_size: Count = usual_window_size,
  add: fn([u8]) fails E,
) {
  var scratch = List<u8>(), share = List<u8>(), pages = List<u8>()
  job.board.each_window(chip.bank, window_size, window => {
    resize(edit pages, window.offsets.size())
    if job.is_blank(window.addresses) {
      pages.fill(erased)
    } else {
      job.with_contents(window.addresses, edit scratch, bytes => chip.take_share(bytes, edit share))
      job.board.page.spread(share, edit pages)
    }

    add(pages)
  })
}
