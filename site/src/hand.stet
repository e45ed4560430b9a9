// The word in the player's hand, which isn't saved.
import ./device
import ./game
import ./lean { Lean, position_count }
import ./phrases
import ./words

pub var typed = ""
pub live word = words.tidy(@typed)
pub live is_playable = game.pot.refusal(@word) is none

// The letters to sketch on the pot and the dial, even before they make a word.
pub live letters: Text = if game.pot.stage() == :growing and words.is_all_letters(@word) {
  @word.first_bytes(position_count)
} else {
  ""
}

pub live forecast: Lean? = if @is_playable and not game.recipe.is_by_eye {
  game.pot.clay.lean_with(@word)
} else {
  none
}

// Whether the word has been entered. Until then, it may just be unfinished.
var was_entered = false
pub live complaint = if @was_entered { phrases.objection(game.pot, @word) } else { none }

pub fn hold(text: Str) {
  @typed = text
  @was_entered = false
}

pub fn enter() { @was_entered = true }

// A phone's keyboard would cover the dial, so there the field never takes the focus by itself.
pub fn invite_typing() {
  if not device.has_touch_screen { Window.focus("word") }
}

// After a click of the mouse, Enter plays the word. Someone who is tabbing through the buttons
// keeps their place.
pub fn offer_to_play(click: PointerEvent) {
  if click.click_count > 0 { invite_typing() }
}
