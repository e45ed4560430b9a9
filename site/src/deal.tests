import ./helpers { plain_lean, pot_of }

test "a hand has twelve playable words, and at least three that help" {
  pot = pot_of(:vase, each("", "CLAY", "CLAY KILN WHEEL"))
  hand = deal(pot, each(0..4))
  expect Set.of(hand).size == 12 and hand.size == 12
  expect hand.all(word => pot.refusal(word) is none)
  expect hand.count(word => plain_lean(pot.clay.letters + word.bytes) < 7.5) >= 3
}
