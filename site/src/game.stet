// The page's state: the pot on the wheel, and the word in the player's hand.
import json
import storage
import widgets/dialog
import widgets/toasts
import ./book { Book, Candidate }
import ./commissions { Job }
import ./glazes { Glaze }
import ./hint
import ./lean { Lean, position_count }
import ./phrases
import ./recipe { Recipe }
import ./sound
import ./studio { Studio }
import ./words

live saved = storage.slot("studio", Studio(), on.outside_change: hear_other_tab())

// The book is saved apart, where a tab that has an older version of the page can't write over it.
live saved_book = storage.slot("book", Book())

pub live is_save_unreadable = @saved.is_unreadable
pub live is_book_unreadable = @saved_book.is_unreadable
pub live recipe = @saved.value.wheel
pub live shelf = @saved.value.shelf
pub live pot = @recipe.pot()
live on_wheel = Candidate { recipe: @recipe, shelved_before: @saved.value.shelved_count }
pub live is_new_best = @book.has_as_best(@on_wheel)

// The pots whose bests couldn't be saved yet. They stay here even if they're smashed.
var waiting: List<Candidate> = []

// This is apart so that a word doesn't have the whole shelf graded again.
live uncovered_on_shelf = @saved_book.value.uncovered(@shelf)

// Every pot that may hold a best which the storage lacks.
live unsaved: List<Candidate> = {
  var found = copy @uncovered_on_shelf
  if not @saved_book.value.covers(@recipe) { found.push(@on_wheel) }
  @waiting + found.filter(candidate => not @waiting.has(candidate))
}

pub live book = {
  var whole = copy @saved_book.value
  whole.record_all(@unsaved)
  whole
}

// However a pot came to be on the wheel or the shelf, the book's best is at least as good.
tested claim @book.covers(@recipe) and every piece in @shelf { @book.covers(piece.recipe) }

// A phone's keyboard would cover the dial, so there the field never takes the focus by itself.
pub var has_touch_screen = Window.matches_media("(pointer: coarse)")

pub var typed = ""
pub live word = words.tidy(@typed)
pub live is_playable = @pot.refusal(@word) is none

// The letters to sketch on the pot and the dial, even before they make a word.
pub live held_letters: Text = if @pot.stage() == :growing and words.is_all_letters(@word) {
  @word.first_bytes(position_count)
} else {
  ""
}

pub live forecast: Lean? = if @is_playable and not @recipe.is_by_eye {
  @pot.clay.lean_with(@word)
} else {
  none
}

// Whether the word in hand has been entered. Until then, it may just be unfinished.
var was_entered = false
pub live complaint = if @was_entered { phrases.objection(@pot, @word) } else { none }

pub fn hold(text: Str) {
  @typed = text
  @was_entered = false
}

pub fn invite_typing() {
  if not @has_touch_screen { Window.focus("word") }
}

// Any save may be the first that there's room for. The bests go first, since the change may smash a
// pot, and again afterward, since it may fill a commission or make the room.
fn change_studio<R: Owned>(make_change: pure fn(edit Studio) -> R) -> R {
  keep_bests()
  answer = @saved.change(make_change)
  keep_bests()
  answer
}

// Saves any bests that the storage lacks.
pub fn keep_bests() {
  @waiting = @unsaved

  // Only a filling replaces a book that can't be read, though it may have to try again.
  if not @is_book_unreadable or @saved_book.has_failed { save_bests() }
}

fn save_bests() {
  candidates = copy @unsaved
  if candidates.is_empty() { return }

  // Once a save has failed, the slot refuses to change a book that another tab has saved since.
  if @saved_book.has_failed and stored_book() is some(stored) {
    var newest = stored
    newest.record_all(candidates)
    @saved_book.set(newest)
  } else {
    @saved_book.change(it => it.record_all(candidates))
  }

  @waiting = if @saved_book.has_failed { candidates } else { [] }
}

fn stored_book() -> Book? { json.try_decode<Book>(try Storage.get(:local, "book")) }

fn record_filling() {
  if @recipe.is_filled() { save_bests() }
}

// A pot may have been saved when there was no room to save the book.
task recover_bests { keep_bests() }

fn hear_other_tab() {
  forget_changed_pot()
  keep_bests()
}

// A tab can miss another's save. The player chose by the pot that this one shows, so if that's no
// longer the pot on the wheel, this only catches up, and returns false.
fn change_shown_pot(make_change: pure fn(edit Studio)) -> ignorable Bool {
  shown = copy @recipe
  is_current = change_studio(it => {
    if it.wheel != shown { return false }
    make_change(edit it)
    true
  })

  if not is_current { say_pot_has_changed() }
  is_current
}

fn say_pot_has_changed() {
  toasts.show("The pot has changed in another tab. Here it is now.")
}

pub fn hold_hint() {
  if not @recipe.allows_hint() { return }
  best = hint.best_word(@pot) else return
  if change_shown_pot(it => it.wheel.count_hint()) { hold(best) }
}

pub fn play() {
  held = copy @word
  @was_entered = true
  if not @is_playable { return }

  // A commission has few mends, and words to leave out, so it takes no word that was chosen blind.
  shown = copy @recipe
  if not change_studio(
    it => (it.wheel.commission is none or it.wheel == shown) and it.wheel.add(held)
  ) {
    if @recipe.commission is not none { say_pot_has_changed() }
    return
  }

  record_filling()
  hold("")
  sound.play_word(held, @pot.stage())
}

pub fn mend() { change_shown_pot(it => it.wheel.mend()) }

pub fn take_back() {
  if not @recipe.allows_take_back() { return }
  last_word = copy @pot.coils[@pot.coils.size - 1].word
  if change_shown_pot(it => it.wheel.take_back()) { hold(last_word) }
}

pub fn glaze_with(glaze: Glaze) { change_shown_pot(it => it.wheel.glaze = glaze) }

// The pot that the latest question was about, until another tab changes the wheel. Even if that tab
// goes on to play the same words, they make another pot.
var asked_about: Recipe? = none

fn forget_changed_pot() {
  if @asked_about != @recipe { @asked_about = none }
}

// This is an action so that the question stays, even if the button that asked it has gone.
pub action ask_to_scrap(job: Job, is_by_eye: Bool) {
  skip if running

  @asked_about = @recipe
  is_agreed = await dialog.confirm(
    "Scrap this {@recipe.form.name}?",
    detail: "It can’t be brought back.",
    accept: "Scrap it",
    decline: "Keep it",
    is_destructive: true,
  )

  if not is_agreed { return }
  agreed_to = copy @asked_about
  if agreed_to is some(old_pot) and change_studio(it => it.scrap(old_pot, job, is_by_eye)) {
    hold("")
  } else {
    say_pot_has_changed()
  }

  invite_typing()
}

pub fn start(job: Job, is_by_eye: Bool) {
  if @pot.needs_yes_to_scrap() {
    ask_to_scrap(job, is_by_eye)
    return
  }

  record_filling()
  if change_shown_pot(it => it.start(job, is_by_eye)) { hold("") }
  invite_typing()
}

pub fn start_again() { start(@recipe.job(), @recipe.is_by_eye) }

pub fn discard(number: Int) { change_studio(it => it.discard(number)) }

pub fn prefers_stillness() -> Bool { Window.matches_media("(prefers-reduced-motion: reduce)") }
