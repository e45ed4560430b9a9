// The pot on the wheel, and the player's moves.
import widgets/toasts
import ./commissions { Job }
import ./glazes { Glaze }
import ./hand
import ./hint
import ./saves
import ./scrap
import ./sound
import ./studio { Studio }

pub live recipe = saves.wheel
pub live pot = @recipe.pot()

// A tab can miss another's save. The player chose by the pot that this one shows, so if that's no
// longer the pot on the wheel, this only catches up, and returns false.
fn change_shown_pot(make_change: pure fn(edit Studio)) -> ignorable Bool {
  shown = copy @recipe
  is_current = saves.change_studio(it => {
    if it.wheel != shown { return false }
    make_change(edit it)
    true
  })

  if not is_current { say_pot_has_changed() }
  is_current
}

pub fn say_pot_has_changed() {
  toasts.show("The pot has changed in another tab. Here it is now.")
}

pub fn hold_hint() {
  if not @recipe.allows_hint() { return }
  best = hint.best_word(@pot) else return
  if change_shown_pot(it => it.wheel.count_hint()) { hand.hold(best) }
}

pub fn play() {
  held = copy hand.word
  hand.enter()
  if not hand.is_playable { return }

  // A commission has few mends, and words to leave out, so it takes no word that was chosen blind.
  shown = copy @recipe
  if not saves.change_studio(
    it => (it.wheel.commission is none or it.wheel == shown) and it.wheel.add(held)
  ) {
    if @recipe.commission is not none { say_pot_has_changed() }
    return
  }

  saves.let_filling_replace_unreadable_book()
  hand.hold("")
  sound.play_word(held, @pot.stage())
}

pub fn mend() { change_shown_pot(it => it.wheel.mend()) }

pub fn take_back() {
  if not @recipe.allows_take_back() { return }
  last_word = copy @pot.coils[@pot.coils.size - 1].word
  if change_shown_pot(it => it.wheel.take_back()) { hand.hold(last_word) }
}

pub fn glaze_with(glaze: Glaze) { change_shown_pot(it => it.wheel.glaze = glaze) }

pub fn start(job: Job, is_by_eye: Bool) {
  if @pot.needs_yes_to_scrap() {
    scrap.ask(job, is_by_eye)
    return
  }

  saves.let_filling_replace_unreadable_book()
  if change_shown_pot(it => it.start(job, is_by_eye)) { hand.hold("") }
  hand.invite_typing()
}

pub fn start_again() { start(@recipe.job(), @recipe.is_by_eye) }

pub fn discard(number: Int) { saves.change_studio(it => it.discard(number)) }
