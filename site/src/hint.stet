// Finding the best word to play.
import ./pot { Pot }
import ./surd
import ./words

// The unused word that leaves the smallest lean. A tie goes to the first in the alphabet.
pub fn best_word(pot: Pot, list: [Text] = words.all) -> Text? {
  claim (result is none) == every word in list { pot.has_used(word) }
  claim if result is some(best) { list.has(best) and not pot.has_used(best) }
  claim if result is some(best) {
    every word in list {
      pot.has_used(word) or pot.clay.lean_with(best).is_at_most(pot.clay.lean_with(word))
    }
  }

  // No word before it in the list does as well.
  claim if result is some(best) {
    every index, word in list {
      pot.has_used(word)
        or list[..index + 1].has(best)
        or not pot.clay.lean_with(word).is_at_most(pot.clay.lean_with(best))
    }
  }

  unused = list.filter(word => not pot.has_used(word))
  index = try surd.find_smallest(unused.map(word => pot.clay.lean_with(word).squared()))
  unused[index]
}
