// How a chip's eight data pins are connected to the eight bits of the board's bus.

pub type Bit = Int where 0 <= it < 8

// The value of a byte that hasn't been programmed.
pub const erased: u8 = 0xff

const in_order: [Bit; 8] = [0, 1, 2, 3, 4, 5, 6, 7]

// Bit i of the bus is wired to the chip's pin `pins[i]`, and pin i to the bus's bit `bus_bits[i]`.
pub type Wiring { pub readonly pins: [Bit; 8], bus_bits: [Bit; 8] }
  claim are_inverses(@pins, @bus_bits)

fn are_inverses(a: [Bit; 8], b: [Bit; 8]) -> Bool {
  every i in 0..8 { a[b[i]] == i and b[a[i]] == i }
}

pub fn Wiring.straight() -> Wiring { Wiring { pins: in_order, bus_bits: in_order } }

// Returns none unless every pin has a wire.
pub fn Wiring.from_pins(pins: [Bit; 8]) -> Wiring? {
  claim if result is some(wiring) { wiring.pins == pins }

  var bus_bits = in_order
  for bit in 0..8 { bus_bits[pins[bit]] = bit }
  if are_inverses(pins, bus_bits) { Wiring { pins, bus_bits } } else { none }
}

// Returns what the board reads when the chip holds `stored`.
pub fn Wiring.to_bus(self, stored: u8) -> u8 {
  claim every bit in 0..8 { has_bit(result, bit) == has_bit(stored, @pins[bit]) }

  pick_bits(stored, @pins)
}

// Returns what the chip has to hold for the board to read `byte`.
pub fn Wiring.to_chip(self, byte: u8) -> u8 { pick_bits(byte, @bus_bits) }

pub proof fn wiring_loses_nothing(wiring: Wiring, byte: u8) {
  claim wiring.to_bus(wiring.to_chip(byte)) == byte
  claim wiring.to_chip(wiring.to_bus(byte)) == byte
  claim wiring.to_chip(erased) == erased

  equal_by_bits(wiring.to_bus(wiring.to_chip(byte)), byte)
  equal_by_bits(wiring.to_chip(wiring.to_bus(byte)), byte)
  equal_by_bits(wiring.to_chip(erased), erased)
}

proof fn equal_by_bits(a: u8, b: u8) {
  claim if (every bit in 0..8 { has_bit(a, bit) == has_bit(b, bit) }) { a == b }
}

pub fn has_bit(byte: u8, bit: Bit) -> Bool { (byte >> bit) & 1 == 1 }

fn pick_bits(byte: u8, sources: [Bit; 8]) -> u8 {
  claim every bit in 0..8 { has_bit(result, bit) == has_bit(byte, sources[bit]) }

  var picked = u8(0)
  for bit in 0..8 { picked |= ((byte >> sources[bit]) & 1) << bit }
  picked
}

pub fn Wiring.all_to_bus(self, edit bytes: [u8]) {
  claim every i in 0..bytes.size { bytes[i] == @to_bus((old bytes)[i]) }

  pick_bits_of_all(edit bytes, @pins)
}

pub fn Wiring.all_to_chip(self, edit bytes: [u8]) {
  claim every i in 0..bytes.size { bytes[i] == @to_chip((old bytes)[i]) }

  pick_bits_of_all(edit bytes, @bus_bits)
}

// Each bit moves by itself, so the two halves of a byte can be looked up separately. A table for
// half a byte has 16 entries, which makes each lookup a single vector shuffle.
fn pick_bits_of_all(edit bytes: [u8], sources: [Bit; 8]) {
  claim every i in 0..bytes.size { bytes[i] == pick_bits((old bytes)[i], sources) }

  var low = [u8(0); 16], high = [u8(0); 16]
  for nibble in 0..16 {
    low[nibble] = pick_bits(u8(nibble), sources)
    high[nibble] = pick_bits(u8(nibble << 4), sources)
  }

  prove every byte: u8 {
    pick_bits(byte, sources) == low[Int(byte & 15)] | high[Int(byte >> 4)]
  } by {
    halves_are_independent(byte, sources)
  }

  look_up_nibbles(edit bytes, low, high)
}

proof fn halves_are_independent(byte: u8, sources: [Bit; 8]) {
  spec low = pick_bits(byte & 15, sources)
  spec high = pick_bits((byte >> 4) << 4, sources)
  claim pick_bits(byte, sources) == low | high
}

simd fn look_up_nibbles(edit bytes: [u8], low: [u8; 16], high: [u8; 16]) {
  for edit byte in bytes { byte = low[Int(byte & 15)] | high[Int(byte >> 4)] }
}
