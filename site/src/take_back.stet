// The bench and a collapse each have this button in the same spot, so it can be pressed again.
// style.css has the five things that keep it there.
import icons { Icon }
import ./game
import ./hand

// Stet drops the rest of a double click whose first half has put another control in its place. That
// should stay so for Keep it and Mend it, so it's only waived while this runs.
action await_next_press() {
  restart if running

  await sleep(1s)
}

pub view TakeBack() {
  <button
    id="take-back"
    type="button"
    class="take-back"
    disabled={not game.recipe.allows_take_back()}
    data-allow-double-press={if await_next_press.running { "" } else { none }}
    on.click={
      await_next_press()
      game.take_back()
      hand.offer_to_play(event)
      if event.click_count == 0 { keep_focus() }
    }
  >
    <Icon name={icons.undo_2}/>"Take back"
  </button>
}

// After a collapse the field would take the focus, and the next Enter would play the word again.
// On a bare wheel the button is disabled, so the line above it stands in.
fn keep_focus() {
  Window.focus(if game.recipe.allows_take_back() { "take-back" } else { "verdict" })
}
