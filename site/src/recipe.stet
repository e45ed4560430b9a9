// What's saved of a pot. The pot itself is always built again from its words, by the rules.
import ./forms { Form }
import ./glazes { Glaze }
import ./pot { Coil, Pot, builds_again }

pub data Recipe {
  form: Form = :vase,
  words: List<Text> = [],
  glaze: Glaze = :celadon,
  is_by_eye: Bool = false,
  // These hold how many letters the pot had at each hint, and after each mend.
  hints: List<Int> = [],
  mends: List<Int> = [],
}

// Saved words may have been changed by hand, so this stops at the first that the rules refuse.
pub fn Recipe.pot(self) -> Pot {
  spec count = result.coils.size
  claim result.form == @form
  claim count <= @words.size and every index, coil in result.coils { coil.word == @words[index] }
  claim if count < @words.size { result.refusal(@words[count]) is not none }

  var pot = Pot(@form)
  for at, word in @words {
    invariant pot.form == @form and pot.coils.size == at

    pot.add(word) catch _ { break }
  }

  pot
}

// Returns false if the rules refuse the word.
pub fn Recipe.add(edit self, word: Str) -> Bool {
  spec before = (old self).pot()
  claim result == (before.refusal(word) is none)
  claim if not result { identical(self, old self) }
  claim if result { @words == before.words() + [word] }
  claim if result {
    @pot().coils == before.coils + [Coil { word, lean: before.clay.lean_with(word) }]
  }

  claim identical(self, Recipe { ..old self, words: @words })

  var pot = @pot()
  pot.add(word) catch _ { return false }
  @words = pot.words()
  proof builds_again(@pot(), pot)
  true
}

// Asking again at the same place gives the same word, so it only counts once.
pub fn Recipe.count_hint(edit self) {
  spec here = (old self).pot().clay.letters.size
  claim @hints == if (old @hints).has(here) { old @hints } else { old @hints + [here] }
  claim identical(self, Recipe { ..old self, hints: @hints })

  place = @pot().clay.letters.size
  if not @hints.has(place) { @hints.push(place) }
}

// Takes off the word that toppled the pot. A pot that's standing keeps all its words.
pub fn Recipe.mend(edit self) {
  spec before = (old self).pot()
  claim if before.stage() != :collapsed { identical(self, old self) }
  claim if before.stage() == :collapsed { @pot().coils == before.coils[..before.coils.size - 1] }
  claim if before.stage() == :collapsed { @words == @pot().words() and @pot().stage() == :growing }
  claim if before.stage() == :collapsed { @mends == old @mends + [@pot().clay.letters.size] }
  claim identical(self, Recipe { ..old self, words: @words, mends: @mends })

  pot = @pot()
  if pot.stage() != :collapsed { return }
  @words.truncate(pot.coils.size - 1)
  proof builds_again(@pot(), pot)
  @mends.push(@pot().clay.letters.size)
  proof builds_again(@pot(), pot)
}
