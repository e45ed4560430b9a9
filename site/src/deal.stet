// A handful of words to try, for a player who has none in mind.
import random
import ./pot { Pot }
import ./words

const hand_size = 12
const helpful_count = 3

// Most are drawn blindly, but a few always leave the pot within half its limit, if any word can.
pub fn deal(pot: Pot, seed: Int) -> List<Text> {
  claim every word in result { words.all.has(word) and not pot.has_used(word) }

  var rng = random.stream(seed, pot.coils.size)
  var deck = words.all.filter(word => not pot.has_used(word))
  rng.shuffle(edit deck)

  var hand = List<Text>()
  for word in deck {
    if hand.size == helpful_count { break }

    // The lean is doubled, since half of an odd limit isn't a whole number.
    lean = pot.clay.lean_with(word)
    if not lean.plus(lean, 1).passes(pot.form.limit) { hand.push(word) }
  }

  for word in reverse deck {
    if hand.size == hand_size { break }
    if not hand.has(word) { hand.push(word) }
  }

  hand.sorted_by(word => (word.size, word[..]))
}
