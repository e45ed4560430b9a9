import ./examples { example }
import ./forms { Form }
import ./helpers { plain_lean, pot_of }

test "a hand has twelve playable words, and at least three that help" {
  pot = pot_of(:vase, each("", "CLAY", "CLAY KILN WHEEL"))
  hand = deal(pot, each(0..4))
  expect Set.of(hand).size == 12 and hand.size == 12
  expect hand.all(word => pot.refusal(word) is none)
  expect hand.count(word => plain_lean(pot.clay.letters + word.bytes) < 7.5) >= 3
}

test "half of an odd limit isn't rounded down" {
  // Only ARCHITECTURE leaves this bottle within 5.5, and it doesn't leave it within 5.
  expect deal(pot_of(:bottle, "STRAWBERRIES"), 0).has("ARCHITECTURE")
}

test "at every height of every form, a hand has three words that help, or all that there are" {
  form = each(Form.bowl, :jar, :vase, :bottle)
  var pot = Pot(form)
  for seed, next in example(form).words {
    hand = deal(pot, seed)
    expect Set.of(hand).size == 12 and hand.size == 12
    helpful = words.all.filter(word => not pot.has_used(word) and is_helpful(pot, word))
    expect hand.count(word => helpful.has(word)) >= min(helpful.size, 3)
    pot.add(next)
  }
}

// Few words can help a bottle that leans toward its next positions, so each of those counts.
test "after any first word, a bottle's hand has three words that help, or all that there are" {
  set_time_limit(2m)
  for seed, first in words.all {
    pot = pot_of(:bottle, first)
    if pot.stage() != :growing { continue }
    dealt = deal(pot, seed).count(word => is_helpful(pot, word))
    expect dealt >= 3 or dealt == words.all.count(word => word != first and is_helpful(pot, word))
  }
}

fn is_helpful(pot: Pot, word: Str) -> Bool {
  plain_lean(pot.clay.letters + word.bytes) < F64(pot.form.limit) / 2.0 + 0.000000001
}
