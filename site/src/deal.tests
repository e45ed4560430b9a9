import ./examples { example }
import ./forms { Form }
import ./helpers { plain_lean, pot_of }

test "a hand has twelve playable words, and at least three that help" {
  pot = pot_of(:vase, each("", "CLAY", "CLAY KILN WHEEL"))
  hand = deal(pot, each(0..4))
  expect Set.of(hand).size == 12 and hand.size == 12
  expect hand.all(word => pot.refusal(word) is none)
  expect hand.count(word => plain_lean(pot.clay.letters + word.bytes) < 7.5) >= 3
}

test "half of an odd limit isn't rounded down" {
  // Only ARCHITECTURE leaves this bottle within 5.5, and it doesn't leave it within 5.
  expect deal(pot_of(:bottle, "STRAWBERRIES"), 0).has("ARCHITECTURE")
}

test "at every height of every form, a hand has three words that help, or all that there are" {
  form = each(Form.bowl, :jar, :vase, :bottle)
  var pot = Pot(form)
  for seed, next in example(form).words {
    hand = deal(pot, seed)
    expect Set.of(hand).size == 12 and hand.size == 12
    helpful = words.all.filter(word => not pot.has_used(word) and is_helpful(pot, word))
    expect hand.count(word => helpful.has(word)) >= min(helpful.size, 3)
    expect has_its_ways_on(pot, hand)
    pot.add(next)
  }
}

// Few words can help a bottle that leans toward its next positions, so each of those counts.
test "after any first word, a bottle's hand has three words that help, or all that there are" {
  set_time_limit(2m)
  for seed, first in words.all {
    pot = pot_of(:bottle, first)
    if pot.stage() != :growing { continue }
    hand = deal(pot, seed)
    dealt = hand.count(word => is_helpful(pot, word))
    expect dealt >= 3 or dealt == words.all.count(word => word != first and is_helpful(pot, word))
    expect has_its_ways_on(pot, hand)
  }
}

test "when no word helps, three of those that stand are dealt, and by chance" {
  pot = pot_of(:vase, "HAS SCULPT YOUR DANDELION")
  standing = unused_that_stand(pot)
  expect standing.join(" ")
    == "ARCHITECTURE BUTTERSCOTCH CHEESEBURGER ENCYCLOPEDIA HIPPOPOTAMUS KALEIDOSCOPE "
      + "NEIGHBORHOOD REFRIGERATOR THUNDERSTORM WHEELBARROW"
  expect not standing.any(word => is_helpful(pot, word))

  hands = List.filled_by(100, seed => deal(pot, seed))
  for hand in hands {
    expect Set.of(hand).size == 12 and hand.size == 12
    expect hand.count(word => standing.has(word)) >= 3
  }

  // Each should be in about 30 hands, and that includes HIPPOPOTAMUS, which is the hint.
  for word in standing { expect 15 <= hands.count(hand => hand.has(word)) <= 45 }
}

test "when one word helps, it's always dealt, with two more that stand" {
  pot = pot_of(:bottle, "STRAWBERRIES")
  standing = unused_that_stand(pot)
  expect standing.size == 31 and standing.filter(word => is_helpful(pot, word)) == ["ARCHITECTURE"]
  for seed in 0..100 {
    hand = deal(pot, seed)
    expect Set.of(hand).size == 12 and hand.size == 12
    expect hand.has("ARCHITECTURE") and hand.count(word => standing.has(word)) >= 3
  }
}

test "a word that lands exactly on the limit is a way on" {
  pot = pot_of(:vase, "GIN")
  expect (plain_lean("GINTONIC") - 15.0).abs() < 0.000000001
  expect ways_on(pot, ["BELL", "TONIC"]) == ["TONIC"]
  expect ways_on(pot, ["BELL"]).is_empty()
}

// Three words that leave the pot standing, or all that there are.
fn has_its_ways_on(pot: Pot, hand: [Text]) -> Bool {
  dealt = hand.count(word => is_standing_after(pot, word))
  dealt >= 3 or dealt == unused_that_stand(pot).size
}

fn unused_that_stand(pot: Pot) -> List<Text> {
  words.all.filter(word => not pot.has_used(word) and is_standing_after(pot, word))
}

fn is_standing_after(pot: Pot, word: Str) -> Bool {
  plain_lean(pot.clay.letters + word.bytes) < F64(pot.form.limit) + 0.000000001
}

fn is_helpful(pot: Pot, word: Str) -> Bool {
  plain_lean(pot.clay.letters + word.bytes) < F64(pot.form.limit) / 2.0 + 0.000000001
}
