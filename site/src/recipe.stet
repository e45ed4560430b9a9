// What's saved of a pot. The pot itself is always built again from its words, by the rules.
import json { Json }
import ./forms { Form }
import ./pot { Pot }

pub data Recipe { form: Form = :vase, words: List<Text> = [] }
Recipe is Json

// Saved words may have been changed by hand, so this stops at the first that the rules refuse.
pub fn Recipe.pot(self) -> Pot {
  var pot = Pot(@form)
  for word in @words {
    pot.add(word) catch _ { break }
  }

  pot
}

// Returns false if the rules refuse the word.
pub fn Recipe.add(edit self, word: Str) -> Bool {
  var pot = @pot()
  pot.add(word) catch _ { return false }
  @words = pot.coils.map(coil => coil.word)
  true
}
