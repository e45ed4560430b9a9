// All that the page keeps in the browser: the pots, the sound, and the book of bests.
//
// The book can fall behind the pots, since it's saved apart from them. So `save_bests` runs when
// the page opens, when another tab saves the pots, and with each save of the pots or the sound, any
// of which may be the first that there's room for. All of those calls are in this file.
import json
import storage
import ./book { Book, Candidate }
import ./scrap
import ./studio { Studio }

live saved_studio = storage.slot("studio", Studio(), on.outside_change: hear_other_tab())
live saved_muted = storage.slot("muted", false)

// The book is saved apart, where a tab that has an older version of the page can't write over it.
live saved_book = storage.slot("book", Book())

pub live is_studio_unreadable = @saved_studio.is_unreadable
pub live is_book_unreadable = @saved_book.is_unreadable
pub live is_sound_on = not @saved_muted.value
pub live wheel = @saved_studio.value.wheel
pub live shelf = @saved_studio.value.shelf

live on_wheel = Candidate { recipe: @wheel, shelved_before: @saved_studio.value.shelved_count }

// The pots whose bests `save_bests` couldn't save. They stay here even if they're smashed.
var waiting: List<Candidate> = []

// This is apart from `unsaved` so that a word doesn't have the whole shelf graded again.
live unsaved_on_shelf = @saved_book.value.uncovered(@shelf)

// Every pot that may hold a best which the saved book lacks.
live unsaved: List<Candidate> = {
  var found = copy @unsaved_on_shelf
  if not @saved_book.value.covers(@wheel) { found.push(@on_wheel) }
  @waiting + found.filter(candidate => not @waiting.has(candidate))
}

// The book that the page shows, which has every best, saved or not.
pub live book = {
  var whole = copy @saved_book.value
  whole.record_all(@unsaved)
  whole
}

pub live is_new_best = @book.has_as_best(@on_wheel)

// However a pot came to be on the wheel or the shelf, the book's best is at least as good.
tested claim @book.covers(@wheel) and every piece in @shelf { @book.covers(piece.recipe) }

task recover_bests { save_bests() }

fn hear_other_tab() {
  scrap.forget_changed_pot()
  save_bests()
}

pub fn change_studio<R: Owned>(make_change: pure fn(edit Studio) -> R) -> R {
  // The change may smash the only pot that has a best.
  save_bests()
  answer = @saved_studio.change(make_change)

  // It may also have filled a commission, or made room.
  save_bests()
  answer
}

pub fn toggle_sound() {
  @saved_muted.set(@is_sound_on)
  save_bests()
}

// A newer version of the page may have written a book that this one can't read. So it's only
// replaced for a filled pot on the wheel, as that's finished or shelved.
pub fn let_filling_replace_unreadable_book() {
  if @wheel.is_filled() { write_book() }
}

// This leaves an unreadable book alone, unless a filling has tried to replace it and failed.
fn save_bests() {
  @waiting = @unsaved
  if not @is_book_unreadable or @saved_book.has_failed { write_book() }
}

fn write_book() {
  candidates = copy @unsaved
  if candidates.is_empty() { return }

  // Once a save has failed, the slot refuses to change a book that another tab has saved since.
  if @saved_book.has_failed and stored_book() is some(stored) {
    var newest = stored
    newest.record_all(candidates)
    @saved_book.set(newest)
  } else {
    @saved_book.change(it => it.record_all(candidates))
  }

  @waiting = if @saved_book.has_failed { candidates } else { [] }
}

fn stored_book() -> Book? { json.try_decode<Book>(try Storage.get(:local, "book")) }
