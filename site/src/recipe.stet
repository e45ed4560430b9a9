// What's saved of a pot. The pot itself is always built again from its words, by the rules.
import ./forms { Form }
import ./glazes { Glaze }
import ./pot { Pot }

pub data Recipe {
  form: Form = :vase,
  words: List<Text> = [],
  glaze: Glaze = :celadon,
  is_by_eye: Bool = false,
  // These hold how many letters the pot had at each hint, and after each mend.
  hints: List<Int> = [],
  mends: List<Int> = [],
}

// Saved words may have been changed by hand, so this stops at the first that the rules refuse.
pub fn Recipe.pot(self) -> Pot {
  var pot = Pot(@form)
  for word in @words {
    pot.add(word) catch _ { break }
  }

  pot
}

// Returns false if the rules refuse the word.
pub fn Recipe.add(edit self, word: Str) -> Bool {
  var pot = @pot()
  pot.add(word) catch _ { return false }
  @words = pot.coils.map(coil => coil.word)
  true
}

// Asking again at the same place gives the same word, so it only counts once.
pub fn Recipe.count_hint(edit self) {
  place = @pot().clay.letters.size
  if not @hints.has(place) { @hints.push(place) }
}

// Takes off the word that toppled the pot. A pot that's standing keeps all its words.
pub fn Recipe.mend(edit self) {
  pot = @pot()
  if pot.stage() != :collapsed { return }
  @words.truncate(pot.coils.size - 1)
  @mends.push(@pot().clay.letters.size)
}
