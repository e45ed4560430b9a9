// The question that's asked before an unfinished pot is scrapped.
import widgets/dialog
import ./commissions { Job }
import ./game
import ./hand
import ./recipe { Recipe }
import ./saves

// The pot that the latest question was about, until another tab changes the wheel. Even if that tab
// goes on to play the same words, they make another pot.
var asked_about: Recipe? = none

pub fn forget_changed_pot() {
  if @asked_about != game.recipe { @asked_about = none }
}

// This is an action so that the question stays, even if the button that asked it has gone.
pub action ask(job: Job, is_by_eye: Bool) {
  skip if running

  @asked_about = game.recipe
  is_agreed = await dialog.confirm(
    "Scrap this {game.recipe.form.name}?",
    detail: "It can’t be brought back.",
    accept: "Scrap it",
    decline: "Keep it",
    is_destructive: true,
  )

  if not is_agreed { return }
  agreed_to = copy @asked_about
  if agreed_to is some(old_pot) and saves.change_studio(it => it.scrap(old_pot, job, is_by_eye)) {
    hand.hold("")
  } else {
    game.say_pot_has_changed()
  }

  hand.invite_typing()
}
