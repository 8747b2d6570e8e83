// Runs the built program on banks of many shapes, and compares it with a plain model. The other
// tests run vector code a lane at a time, so only scripts try the processor's real instructions.
import exec
import io
import random
import system

const widths = [1, 2, 3, 4, 5, 8, 17]
const interleaves = [1, 2, 3, 4, 8, 16, 24, 63, 64, 65]

// A page has 125 bytes of data, in two parts that aren't whole vectors.
const page_size = 132
const data_size = 125
const reservations = "reserve 3 at 37\nreserve 4 at 128\n"

fn is_reserved(offset: Int) -> Bool { offset % page_size is 37..=39 | 128..=131 }

// This is more than the program works on at once, so each bank has a full window and a short one.
const least_capacity = 600_000

data Chip { name: Text, pins: [Int; 8], image: List<u8> = [] }

// Stores a byte a wire at a time, after any reserved bytes that come next.
fn Chip.store(edit self, byte: u8) {
  var stored = u8(0)
  for bit, pin in @pins { stored |= ((byte >> bit) & 1) << pin }
  @image.push(stored)
  while is_reserved(@image.size) { @image.push(0xff) }
}

// Flips bits at random, and returns what verify should say about the chip.
fn Chip.damage(edit self, blocks: Int, edit rng: random.Rng) -> Text {
  var wrong = 0, high = [0; 8], low = [0; 8]
  for offset in 0..@image.size {
    flips = u8(rng.below(256))
    @image[offset] ^= flips
    if flips == 0 or is_reserved(offset) { continue }

    wrong += 1
    for pin in 0..8 {
      if (flips >> pin) & 1 == 0 { continue }
      if (@image[offset] >> pin) & 1 == 1 { high[pin] += 1 } else { low[pin] += 1 }
    }
  }

  var summary = "{@name}: {wrong.with_commas()} wrong bytes in blocks 0-{blocks - 1}\n"
  for pin in 0..8 {
    summary.add(
      "  D{pin}: {high[pin].with_commas()} read high, {low[pin].with_commas()} read low\n"
    )
  }

  summary
}

fn check_shape(program: system.Setting, width: Int, interleave: Int) {
  var rng = random.new(width * 100 + interleave), chips = List<Chip>()
  blocks = least_capacity.ceil_div(width * interleave * data_size)
  var board = "page-size {page_size}\npages-per-block {interleave}\nblocks {blocks}\n"
  board.add("{reservations}bank interleave {interleave}\n")
  for position in 0..width {
    var pins = [0, 1, 2, 3, 4, 5, 6, 7]
    rng.shuffle(edit pins)
    board.add("chip U{position} wires {pins.map(pin => "{pin}").join(" ")}\n")
    chips.push(Chip { name: "U{position}", pins })
  }

  var firmware = List<u8>()
  for address in 0..width * blocks * interleave * data_size {
    firmware.push(u8(rng.below(256)))
    chips[address / interleave % width].store(firmware[address])
  }

  io.save("board", board, durable: false)
  io.save("bad", chips.map(chip => "{chip.name} none\n").join(""), durable: false)
  io.save("firmware/all.bin", firmware, durable: false)

  _ = exec.output("{program} split board firmware bad --out images")
  for chip in chips {
    check(io.read("images/{chip.name}.bin") == chip.image, "{chip.name}'s image is wrong")
  }

  _ = exec.output("{program} join board images --out memory")
  check(io.read("memory") == firmware, "join didn't give back the firmware")
  _ = exec.output("{program} verify board firmware bad images")

  edit victim = chips[rng.below(width)]
  summary = victim.damage(blocks, edit rng)
  io.save("images/{victim.name}.bin", victim.image, durable: false)
  verified = exec.run("{program} verify board firmware bad images --limit 0")
  report = verified.unchecked_output.utf8_lossy()
  check(verified.status is :exited(1), "verify didn't exit with 1")
  check(report.contains(summary) and report.count(": ok\n") == width - 1, "verify said {report}")

  io.remove_tree("images", durable: false)
  io.remove("memory", durable: false)
}

data Mismatch { message: Text }

fn check(is_right: Bool, message: Str) {
  if not is_right { fail Mismatch { message } }
}

fn main() -> u8 {
  program = Env.get("PROGRAM") else panic("stet test sets PROGRAM")
  io.make_folders("firmware")
  io.save("firmware/sections.txt", "all all.bin at 0\n")
  for width in widths {
    for interleave in interleaves {
      check_shape(program, width, interleave) catch e {
        return io.report(1, "{width} chips with an interleave of {interleave}: {e}")
      }
    }
  }

  0
}
