import random

test "bit i of the bus goes to the pin that's listed in place i" {
  wiring = Wiring.from_pins([1, 2, 3, 4, 5, 6, 7, 0]) else panic("every pin has a wire")
  expect wiring.to_chip(0b1000_0010) == 0b0000_0101
  expect wiring.to_bus(0b0000_0101) == 0b1000_0010
}

test "two wires can't share a pin" {
  expect Wiring.from_pins([0, 1, 2, 3, 4, 5, 6, 0]) is none
  expect Wiring.from_pins([0, 1, 2, 3, 4, 5, 6, 7]) == Wiring.straight()
}

test "the vector code agrees with the plain code on every byte" (seed: u32, extra: u8) {
  var pins: [Bit; 8] = [0, 1, 2, 3, 4, 5, 6, 7], rng = random.new(seed)
  rng.shuffle(edit pins)
  wiring = Wiring.from_pins(pins) else panic("every pin has a wire")

  original = List.filled_by(256 + Int(extra), i => u8.wrap(i))
  var bytes = copy original
  wiring.all_to_chip(edit bytes)
  expect bytes == original.map(byte => wiring.to_chip(byte))
  wiring.all_to_bus(edit bytes)
  expect bytes == original
}
