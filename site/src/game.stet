// The page's state: the pot on the wheel, and the word in the player's hand.
import storage
import ./phrases
import ./recipe { Recipe }
import ./words

live saved = storage.slot("wheel", Recipe {})

pub live pot = @saved.value.pot()

pub var typed = ""
pub live word = words.tidy(@typed)
pub live is_playable = @pot.refusal(@word) is none

// Why the word that was last entered was refused. It stays until the word changes.
pub var complaint: Text? = none

pub fn hold(text: Str) {
  @typed = text
  @complaint = none
}

pub fn play() {
  held = copy @word
  @complaint = phrases.objection(@pot, held)
  if @complaint is none and @saved.change(it => it.add(held)) { hold("") }
}
