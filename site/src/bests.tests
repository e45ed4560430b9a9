// How the page keeps each commission's best, whatever becomes of its pot or the storage.
import json
import test_tabs { BrowserTab, css }
import ./book { Book }
import ./commissions { Entry }
import ./helpers {
  all_but_cream, all_but_grandmother, breakfast, made_for, three_in_8, two_in_6, two_in_8,
}
import ./player { bests, choose_new, open_entries, open_studio, play, reading, save_with }
import ./recipe { Recipe }
import ./studio { Studio }

with test_tabs

fn smash_first_bowl(tab: BrowserTab) {
  tab.click("Smash Celadon bowl no. 1")
  tab.click("Smash it")
}

// A step is the name of a move, or else a word to play.
fn act(tab: BrowserTab, steps: Str) {
  for step in steps.words() {
    match step {
      "shelve" => choose_new(tab, "Vase")
      "smash" => smash_first_bowl(tab)
      "scrap" => {
        choose_new(tab, "Jar")
        tab.click("Scrap it")
      }
      "glaze" => tab.click("Cobalt")
      "hint" => tab.click("Hint")
      "mend" => tab.click("Mend it")
      "take_back" => tab.click("Take back")
      "mute" => tab.click("Sound")
      else => play(tab, step)
    }
  }
}

// The stars and the words of each best that's in the storage, whatever the page shows.
fn stored_bests(tab: BrowserTab) -> List<(Int, Int)?> {
  book = json.decode<Book>(tab.stored(:local, "book") else "\{}")
  [Entry.breakfast, Entry.market].map(
    entry => book.best(:entry(entry)).map(best => (best.grade.stars, best.word_count))
  )
}

fn save_with_shelved(recipe: Recipe) -> Text {
  var studio = Studio()
  studio.wheel = recipe
  studio.start(:free(:vase), false)
  json.encode(studio)
}

// What counts as a best.

test "a best is announced, and outlasts worse pots, smashing and a reload" {
  set_time_limit(4m)
  tab = open_studio()
  choose_new(tab, "Breakfast")
  made: List<(Str, Text, Text)> = [
    (two_in_8, " A new best!", "★★☆ in 8"), (two_in_6, " A new best!", "★★☆ in 6"),
    (three_in_8, " A new best!", "★★★ in 8"), (two_in_6, "", "★★★ in 8"),
  ]
  for (text, news, best) in made {
    play(tab, text)
    expect reading(tab, "#delivery") == "Filled Breakfast.{news}"
    tab.click("Shelve it and make another")
    expect tab.texts(css(".book .best"))[1] == "Best: {best} words"
    tab.click("Start")
  }

  expect tab.texts(css(".shelf .delivery")) == List.filled(4, Text("Filled Breakfast."))
  for number in 1..=4 {
    tab.click("Smash Celadon bowl no. {number}")
    tab.click("Smash it")
  }

  tab.reload()
  expect tab.count(css(".shelf li")) == 0
  expect bests(tab)[1..5] == ["Best: ★★★ in 8 words", "Not filled yet", "Not filled yet", "Locked"]
}

test "a new best is still one after a glaze and a reload, and a tie isn't one" {
  set_time_limit(2m)
  tab = open_studio(wheel: breakfast(all_but_cream))
  play(tab, "cream")
  tab.click("Cobalt")
  tab.reload()
  expect reading(tab, "#delivery") == "Filled Breakfast. A new best!"
  expect bests(tab)[1] == "Best: ★★☆ in 10 words"
  choose_new(tab, "Breakfast")
  play(tab, "{all_but_cream} cream")
  expect reading(tab, "#delivery") == "Filled Breakfast."
}

test "a pot that only ties with a best that came back from the shelf isn't a new best" {
  var studio = json.decode<Studio>(save_with_shelved(breakfast(two_in_6)))
  studio.wheel = breakfast(two_in_6)
  tab = open_studio()
  tab.store(:local, "studio", json.encode(studio))
  expect reading(tab, "#delivery") == "Filled Breakfast."
}

// A book that has fallen behind the pots.

test "a best outlasts an older page's save, and a studio that can't be read" {
  tab = open_studio(wheel: breakfast(all_but_grandmother))
  play(tab, "grandmother")
  tab.store(:local, "studio", each(`{"wheel": {"words": ["CLAY"]}}`, "\{"))
  tab.reload()
  expect bests(tab)[1] == "Best: ★★☆ in 6 words"
}

test "a filling that was saved without the book still counts" {
  tab = open_studio()
  tab.store(:local, "studio", save_with(breakfast(two_in_6)))
  if each(true, false) { tab.reload() } else { choose_new(tab, "Jar") }
  expect bests(tab)[1] == "Best: ★★☆ in 6 words"
}

test "a lost best comes back from its pot on the shelf, and outlasts smashing that" {
  set_time_limit(2m)
  masterly = `{"grade": "masterly", "word_count": 8, "shelved_before": 0}`
  (bowl, book, best): (Recipe, Text?, Text) = each(
    (breakfast(two_in_6), none, "Best: ★★☆ in 6 words"),
    (
      breakfast(two_in_6),
      "\{\"bests\": [[\{\"entry\": \"breakfast\"}, {masterly}]]}",
      "Best: ★★★ in 8 words",
    ),
    (Recipe { ..breakfast(two_in_6), commission: none }, none, "Not filled yet"),
  )
  tab = open_studio()
  tab.store(:local, "studio", save_with_shelved(bowl), is_heard: false)
  tab.store(:local, "book", book, is_heard: false)
  tab.reload()
  expect bests(tab)[1] == best
  smash_first_bowl(tab)
  tab.reload()
  expect bests(tab)[1] == best and tab.count(css(".shelf li")) == 0
}

test "a best that another tab's book lacks is saved again before its pot is smashed" {
  set_time_limit(2m)
  tab = open_studio()
  choose_new(tab, "Breakfast")
  act(tab, "{two_in_6} shelve")
  tab.store(:local, "book", `{"bests":[]}`)
  expect bests(tab)[1] == "Best: ★★☆ in 6 words"
  smash_first_bowl(tab)
  tab.reload()
  expect bests(tab)[1] == "Best: ★★☆ in 6 words" and tab.count(css(".shelf li")) == 0
}

test "a filling that was saved without the book is saved in it as soon as a tab sees it" {
  tab = open_studio()
  is_heard = each(true, false)
  tab.store(:local, "studio", save_with(breakfast(two_in_6)), is_heard: is_heard)
  if not is_heard { tab.reload() }
  expect stored_bests(tab) == [(2, 6), none]
}

// Storage that is full.

test "a best that there was no room for is saved when its pot is shelved" {
  tab = open_studio(wheel: breakfast(all_but_grandmother))
  tab.set_storage_full(true)
  play(tab, "grandmother")
  tab.set_storage_full(false)
  choose_new(tab, "Jar")
  tab.reload()
  expect bests(tab)[1] == "Best: ★★☆ in 6 words"
}

test "a best whose pot was shelved with no room is kept by the next save, even a smash" {
  set_time_limit(2m)
  tab = open_studio(wheel: breakfast(all_but_grandmother))
  tab.set_storage_full(true)
  play(tab, "grandmother")
  choose_new(tab, "Vase")
  tab.set_storage_full(false)
  if each(true, false) { play(tab, "lip") } else { smash_first_bowl(tab) }
  tab.reload()
  expect bests(tab)[1] == "Best: ★★☆ in 6 words"
  expect open_entries(tab) == "Breakfast Market Picnic"
}

test "wherever its pot has gone, a best is in the first save of any kind that there's room for" {
  set_time_limit(2m)
  (without_room, with_room) = each(
    ("", "glaze"),
    ("", "shelve"),
    ("", "mute"),
    ("shelve", "hint"),
    ("shelve", "shelve"),
    ("shelve LIP", "take_back"),
    ("shelve smash", "LIP"),
    ("shelve smash MAMMOTH", "mend"),
    ("shelve smash ENCYCLOPEDIA", "scrap"),
  )
  tab = open_studio(wheel: breakfast(all_but_grandmother))
  tab.set_storage_full(true)
  act(tab, "GRANDMOTHER {without_room}")
  expect stored_bests(tab) == [none, none]
  tab.set_storage_full(false)
  act(tab, with_room)
  expect stored_bests(tab) == [(2, 6), none]
}

test "a best that's waiting for room outlasts another tab's save of the book, which is kept too" {
  set_time_limit(2m)
  tab = open_studio(wheel: breakfast(all_but_grandmother))
  tab.set_storage_full(true)
  act(tab, "GRANDMOTHER shelve smash")
  tab.set_storage_full(false)
  market = `[{"entry": "market"}, {"grade": "wobbly", "word_count": 9, "shelved_before": 0}]`
  tab.store(:local, "book", "\{\"bests\": [{market}]}", is_heard: each(true, false))
  expect bests(tab)[1] == "Best: ★★☆ in 6 words"
  play(tab, "lip")
  expect stored_bests(tab) == [(2, 6), (1, 9)]
}

// A book that can't be read.

test "a book that can't be read is left alone, and the player is told" {
  tab = open_studio(wheel: breakfast(two_in_6))
  tab.store(:local, "book", "\{")
  tab.reload()
  expect tab.has_text(css("body"), "Your bests couldn’t be read")
  expect tab.stored(:local, "book") == "\{"
}

test "shelving a filled pot replaces a book that can't be read, and a glaze or the sound doesn't" {
  tab = open_studio(wheel: breakfast(two_in_6))
  tab.store(:local, "book", "\{")
  tab.reload()
  act(tab, "glaze mute")
  expect tab.stored(:local, "book") == "\{"
  act(tab, "shelve")
  expect stored_bests(tab) == [(2, 6), none] and tab.stored(:local, "book.unread") == "\{"
}

test "a shelved pot's best shows beside a book that can't be read, and waits for a filling" {
  set_time_limit(2m)
  tab = open_studio()
  bowl = made_for(:entry(:market), "COLLAR GUMBO PORCELAIN FIREPLACE KALEIDOSCOPE MANGO LEMON")
  tab.store(:local, "studio", save_with_shelved(bowl), is_heard: false)
  tab.store(:local, "book", "\{", is_heard: false)
  tab.reload()
  act(tab, "LIP smash")
  expect bests(tab)[2] == "Best: ★★☆ in 7 words" and tab.stored(:local, "book") == "\{"

  choose_new(tab, "Breakfast")
  tab.set_storage_full(each(false, true))
  act(tab, "{two_in_6} shelve")
  tab.set_storage_full(false)
  play(tab, "lip")
  expect stored_bests(tab) == [(2, 6), (2, 7)] and tab.stored(:local, "book.unread") == "\{"
}
