// A handful of words to try, for a player who has none in mind.
import random
import ./pot { Pot }
import ./words

const hand_size = 12
const helpful_count = 3

// Most are drawn blindly, but a few leave the pot within half its limit. If too few words can, the
// rest of those few at least leave it standing.
pub fn deal(pot: Pot, seed: Int) -> List<Text> {
  claim every word in result { words.all.has(word) and not pot.has_used(word) }

  // A player who goes by the tray never takes a pot for lost when it isn't.
  claim result.any(word => would_stand(pot, word))
    or every word in words.all { pot.has_used(word) or not would_stand(pot, word) }

  var rng = random.stream(seed, pot.coils.size)
  var deck = words.all.filter(word => not pot.has_used(word))
  rng.shuffle(edit deck)
  prove every word in words.all { pot.has_used(word) or deck.has(word) }

  var hand = ways_on(pot, deck)
  spec ways = hand
  for word in reverse deck {
    invariant hand.starts_with(ways)

    if hand.size == hand_size { break }
    if not hand.has(word) { hand.push(word) }
  }

  hand.sort_by(word => (word.size, word[..]))
  prove if not ways.is_empty() { hand.has(ways[0]) and would_stand(pot, ways[0]) }
  hand
}

// The first few words in the deck that help, made up with the first of the others that stand.
fn ways_on(pot: Pot, deck: [Text]) -> List<Text> {
  claim every word in result { deck.has(word) and would_stand(pot, word) }
  claim result.size == min(deck.count(word => would_stand(pot, word)), helpful_count)
  claim if result.is_empty() {
    every word in deck { not would_stand(pot, word) }
  }

  var helpful = List<Text>(), standing = List<Text>()
  for at, word in deck {
    invariant every kept in helpful + standing { deck.has(kept) and would_stand(pot, kept) }
    invariant helpful.size <= helpful_count
    invariant helpful.size + standing.size == deck[..at].count(seen => would_stand(pot, seen))
    invariant if helpful.size + standing.size == 0 {
      every seen in deck[..at] { not would_stand(pot, seen) }
    }

    if helpful.size == helpful_count { break }
    lean = pot.clay.lean_with(word)
    if lean.passes(pot.form.limit) { continue }

    // The lean is doubled, since half of an odd limit isn't a whole number.
    if lean.plus(lean, 1).passes(pot.form.limit) { standing.push(word) } else { helpful.push(word) }
  }

  standing.truncate(helpful_count - helpful.size)
  helpful + standing
}

spec fn would_stand(pot: Pot, word: Str) -> Bool {
  not pot.clay.lean_with(word).passes(pot.form.limit)
}
