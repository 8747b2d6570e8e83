import ./helpers { noise }

test "three chips take two bytes each in turn" {
  bank = Bank { start: 100, width: 3, run: 2 }
  var share = [u8(0); 4], stripes = [u8(0); 12]
  bank.split("abcdefghijkl", 1, edit share)
  expect share[..] == "cdij".bytes
  bank.join("abghcdijefkl", edit stripes)
  expect stripes[..] == "abcdefghijkl".bytes
}

test "splitting and joining agree with dealing the bytes out like cards" {
  width = each(1, 2, 3, 4, 8, 17)
  run = each(1, 2, 3, 4, 8, 16, 24, 64, 65)
  bank = Bank { start: 7, width, run }

  // These give the vector loop nothing, exactly one pass, and a pass with some left over.
  share_size = each(0, run, 8 * bank.tile_share(), 9 * bank.tile_share() + run)
  stripes = noise(share_size * width)
  var hands = List.filled(width, List<u8>()), player = 0
  for cards in stripes.chunks(run) {
    hands[player].extend(cards)
    player = (player + 1) % width
  }

  for position, hand in hands {
    var share = List.filled(share_size, u8(0))
    bank.split(stripes, position, edit share)
    expect share == hand
    for index, byte in hand.first_items(2 * run + 1) {
      address = bank.lane(position).address_of(index)
      expect stripes[address - 7] == byte and bank.locate(address) == (position, index)
    }
  }

  var joined = List.filled(stripes.size, u8(0))
  bank.join(hands.flat_map(hand => hand), edit joined)
  expect joined == stripes
}
