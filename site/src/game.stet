// The pot on the wheel, and the player's moves.
import widgets/toasts
import ./commissions { Job }
import ./glazes { Glaze }
import ./hand
import ./hint
import ./saves
import ./scrap
import ./sound
import ./studio { Studio }

pub live recipe = saves.wheel
pub live pot = @recipe.pot()

// A tab can miss another's save. The player chose by the pot that this one shows, so if that's no
// longer the pot on the wheel, this only catches up. It returns false then, or if the change does.
fn try_on_shown_pot(
  try_change: pure fn(edit Studio) -> Bool,
  or_any_free_pot: Bool = false,
) -> Bool {
  shown = copy @recipe
  is_changed = saves.change_studio(it => {
    may_change = it.wheel == shown or (or_any_free_pot and it.wheel.commission is none)
    if may_change { some(try_change(edit it)) } else { none }
  })

  if is_changed is none { say_pot_has_changed() }
  is_changed else false
}

fn change_shown_pot(make_change: pure fn(edit Studio)) -> ignorable Bool {
  try_on_shown_pot(it => {
    make_change(edit it)
    true
  })
}

pub fn say_pot_has_changed() {
  toasts.show("The pot has changed in another tab. Here it is now.")
}

pub fn hold_hint() {
  if not @recipe.allows_hint() { return }
  best = hint.best_word(@pot) else return
  if change_shown_pot(it => it.wheel.count_hint()) { hand.hold(best) }
}

pub fn play() {
  held = copy hand.word
  hand.enter()
  if not hand.is_playable { return }

  // A word that was chosen blind can come off a free pot again. A commission has few mends, and
  // words to leave out, so it takes no such word.
  if not try_on_shown_pot(it => it.wheel.add(held), or_any_free_pot: true) { return }

  saves.let_filling_replace_unreadable_book()
  hand.hold("")
  sound.play_word(held, @pot.stage())
}

pub fn mend() { change_shown_pot(it => it.wheel.mend()) }

pub fn take_back() {
  if not @recipe.allows_take_back() { return }
  last_word = copy @pot.coils[@pot.coils.size - 1].word
  if change_shown_pot(it => it.wheel.take_back()) { hand.hold(last_word) }
}

pub fn glaze_with(glaze: Glaze) { change_shown_pot(it => it.wheel.glaze = glaze) }

pub fn start(job: Job, is_by_eye: Bool) {
  if @pot.needs_yes_to_scrap() {
    scrap.ask(job, is_by_eye)
    return
  }

  saves.let_filling_replace_unreadable_book()
  if change_shown_pot(it => it.start(job, is_by_eye)) { hand.hold("") }
  hand.invite_typing()
}

pub fn start_again() { start(@recipe.job(), @recipe.is_by_eye) }

pub fn discard(number: Int) { saves.change_studio(it => it.discard(number)) }
