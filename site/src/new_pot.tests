import json
import test_tabs { BrowserTab, css, role, wait }
import ./book { Book }
import ./helpers {
  all_but_grandmother, almost_a_vase, breakfast, free_pot, made_for, two_in_6, two_in_8,
}
import ./player { bests, choose_new, is_in_window, open_studio, play, reading, save_with }
import ./recipe { Recipe }
import ./studio { Studio }

with test_tabs

test "each form has its own height and limit" {
  tab = open_studio()
  for (title, letters, limit) in [("Bowl", 48, 20), ("Jar", 84, 18), ("Bottle", 168, 11)] {
    tab.click("New pot")
    tab.click(role(:radio, title))
    tab.click("Start")
    expect tab.is_focused("Your word")
    expect reading(tab, "#height") == "0 of {letters} letters"
    expect reading(tab, "#lean") == "0.0 of {limit} allowed"
  }

  // CLAY leans by 11.7, which a vase would have stood.
  play(tab, "clay")
  expect tab.is_visible("The bottle has collapsed")
}

test "the dialog warns before a pot is scrapped, and Cancel keeps it" {
  tab = open_studio()
  play(tab, "clay")
  tab.click("New pot")
  expect tab.is_visible("Starting will scrap the vase that’s on the wheel.")
  tab.click(role(:radio, "Bowl"))
  tab.click("Cancel")
  expect reading(tab, "#height") == "4 of 120 letters"
}

test "the warning is for a pot that would be lost, and so not for a finished one or a bare wheel" {
  (text, warnings) = each(("MAMMOTH", 1), ("{almost_a_vase} GLAZE", 0), ("", 0))
  tab = open_studio(wheel: free_pot(:vase, text))
  tab.click("New pot")
  expect tab.count(css("dialog .warning")) == warnings
}

test "the dialog describes each form, and offers the last pot's choices again" {
  tab = open_studio()
  tab.type("Your word", "clay")
  tab.click("New pot")
  expect tab.texts(css(".forms small")).map(text => text.words().list().join(" ")) == [
    "48 letters limit 20",
    "84 letters limit 18",
    "120 letters limit 15",
    "168 letters limit 11",
  ]
  tab.click(role(:radio, "Jar"))
  tab.click(role(:switch))
  tab.click("Start")
  expect tab.value("Your word") == ""
  tab.click("New pot")
  expect tab.is_checked(role(:radio, "Jar")) and tab.is_checked(role(:switch))
}

test "working by eye gives nothing away, and goes on after a collapse" {
  tab = open_studio()
  tab.click("New pot")
  tab.click(role(:switch))
  tab.click("Start")
  play(tab, "mammoth")
  tab.click("Start again")
  tab.type("Your word", "mammoth")
  expect reading(tab, "#verdict") == "MAMMOTH is in the list. The rest is up to your eye."
  expect reading(tab, ".bench button.primary") == "Coil it"
}

fn open_entries(tab: BrowserTab) -> Text {
  tab.click("New pot")
  expect tab.is_enabled(role(:radio, "Today’s commission"))
  titles = Entry.all.map(entry => Text(entry.title))
  open = titles.filter(title => tab.is_enabled(role(:radio, title)))
  expect tab.count(css(".best", text: "Locked")) == 8 - open.size
  tab.click("Cancel")
  open.join(" ")
}

test "at first, Breakfast, Market and today's commission are open" {
  tab = open_studio()
  expect open_entries(tab) == "Breakfast Market"
  expect bests(tab)[..3] == ["Not filled yet · 0 dates filled", "Not filled yet", "Not filled yet"]
  tab.click("New pot")
  expect tab.texts(css(".book .form"))[..4] == ["Vase", "Bowl", "Bowl", "Jar"]
  expect tab.texts(css(".book .words"))[..2] == ["ORCHID LARCH BREEZE", "HONEY CREAM"]
  tab.click(role(:radio, "Breakfast"))
  tab.click(role(:switch))
  tab.click("Start")
  expect reading(tab, "#height") == "0 of 48 letters"
  expect tab.stored(:local, "studio") == save_with(Recipe { ..breakfast(""), is_by_eye: true })
  tab.click("New pot")
  expect tab.is_checked(role(:radio, "Breakfast")) and not tab.is_checked(role(:radio, "Bowl"))
}

test "filling Breakfast opens Picnic before the pot is shelved, in every tab" {
  set_time_limit(2m)
  (first, second) = (open_studio(), open_studio())
  choose_new(first, "Breakfast")
  play(first, two_in_8)
  for tab in [first, second] {
    expect open_entries(tab) == "Breakfast Market Picnic"
    expect bests(tab)[1] == "Best: ★★☆ in 8 words" and tab.count(css(".shelf li")) == 0
  }
}

test "a save from before commissions has free pots, even a bowl with HONEY and CREAM" {
  set_time_limit(2m)
  bowl = json.fill(`{"form": "bowl", "words": ?}`, breakfast(two_in_6).words)
  tab = open_studio()
  shelf = "[\{\"number\": 1, \"recipe\": {bowl}}]"
  tab.store(:local, "studio", "\{\"wheel\": {bowl}, \"shelf\": {shelf}, \"shelved_count\": 1}")
  tab.reload()
  expect reading(tab, ".ending h2") == "A steady bowl" and tab.count(css(".shelf li")) == 1
  expect not tab.has_text(css("body"), "Breakfast")
  choose_new(tab, "Bowl")
  expect open_entries(tab) == "Breakfast Market" and bests(tab)[1] == "Not filled yet"
}

test "starting a commission asks before it scraps a pot, as any start does" {
  tab = open_studio(wheel: free_pot(:vase, "LIP LIFT STILL"))
  choose_new(tab, "Breakfast")
  expect tab.is_visible("Scrap this vase?")
  tab.click("Scrap it")
  expect tab.stored(:local, "studio") == save_with(breakfast(""))
}

test "a best outlasts an older page's save, and a studio that can't be read" {
  tab = open_studio(wheel: breakfast(all_but_grandmother))
  play(tab, "grandmother")
  tab.store(:local, "studio", each(`{"wheel": {"words": ["CLAY"]}}`, "\{"))
  tab.reload()
  expect bests(tab)[1] == "Best: ★★☆ in 6 words"
}

test "a filling that was saved without the book still counts" {
  tab = open_studio()
  tab.store(:local, "studio", save_with(breakfast(two_in_6)))
  if each(true, false) { tab.reload() } else { choose_new(tab, "Jar") }
  expect bests(tab)[1] == "Best: ★★☆ in 6 words"
}

test "a best that there was no room for is saved when its pot is shelved" {
  tab = open_studio(wheel: breakfast(all_but_grandmother))
  tab.set_storage_full(true)
  play(tab, "grandmother")
  tab.set_storage_full(false)
  choose_new(tab, "Jar")
  tab.reload()
  expect bests(tab)[1] == "Best: ★★☆ in 6 words"
}

fn smash_first_bowl(tab: BrowserTab) {
  tab.click("Smash Celadon bowl no. 1")
  tab.click("Smash it")
}

test "a best whose pot was shelved with no room is kept by the next save, even a smash" {
  set_time_limit(2m)
  tab = open_studio(wheel: breakfast(all_but_grandmother))
  tab.set_storage_full(true)
  play(tab, "grandmother")
  choose_new(tab, "Vase")
  tab.set_storage_full(false)
  if each(true, false) { play(tab, "lip") } else { smash_first_bowl(tab) }
  tab.reload()
  expect bests(tab)[1] == "Best: ★★☆ in 6 words"
  expect open_entries(tab) == "Breakfast Market Picnic"
}

fn act(tab: BrowserTab, steps: Str) {
  for step in steps.words() {
    match step {
      "shelve" => choose_new(tab, "Vase")
      "smash" => smash_first_bowl(tab)
      "scrap" => {
        choose_new(tab, "Jar")
        tab.click("Scrap it")
      }
      "glaze" => tab.click("Cobalt")
      "hint" => tab.click("Hint")
      "mend" => tab.click("Mend it")
      "take_back" => tab.click("Take back")
      "mute" => tab.click("Sound")
      else => play(tab, step)
    }
  }
}

// The stars and the words of each best that's in the storage, whatever the page shows.
fn stored_bests(tab: BrowserTab) -> List<(Int, Int)?> {
  book = json.decode<Book>(tab.stored(:local, "book") else "\{}")
  [Entry.breakfast, Entry.market].map(
    entry => book.best(:entry(entry)).map(best => (best.grade.stars, best.word_count))
  )
}

test "wherever its pot has gone, a best is in the first save of any kind that there's room for" {
  set_time_limit(2m)
  (without_room, with_room) = each(
    ("", "glaze"),
    ("", "shelve"),
    ("", "mute"),
    ("shelve", "hint"),
    ("shelve", "shelve"),
    ("shelve LIP", "take_back"),
    ("shelve smash", "LIP"),
    ("shelve smash MAMMOTH", "mend"),
    ("shelve smash ENCYCLOPEDIA", "scrap"),
  )
  tab = open_studio(wheel: breakfast(all_but_grandmother))
  tab.set_storage_full(true)
  act(tab, "GRANDMOTHER {without_room}")
  expect stored_bests(tab) == [none, none]
  tab.set_storage_full(false)
  act(tab, with_room)
  expect stored_bests(tab) == [(2, 6), none]
}

test "a best that's waiting for room outlasts another tab's save of the book, which is kept too" {
  set_time_limit(2m)
  tab = open_studio(wheel: breakfast(all_but_grandmother))
  tab.set_storage_full(true)
  act(tab, "GRANDMOTHER shelve smash")
  tab.set_storage_full(false)
  market = `[{"entry": "market"}, {"grade": "wobbly", "word_count": 9, "shelved_before": 0}]`
  tab.store(:local, "book", "\{\"bests\": [{market}]}", is_heard: each(true, false))
  expect bests(tab)[1] == "Best: ★★☆ in 6 words"
  play(tab, "lip")
  expect stored_bests(tab) == [(2, 6), (1, 9)]
}

fn save_with_shelved(recipe: Recipe) -> Text {
  var studio = Studio()
  studio.wheel = recipe
  studio.start(:free(:vase), false)
  json.encode(studio)
}

test "a lost best comes back from its pot on the shelf, and outlasts smashing that" {
  set_time_limit(2m)
  masterly = `{"grade": "masterly", "word_count": 8, "shelved_before": 0}`
  (bowl, book, best): (Recipe, Text?, Text) = each(
    (breakfast(two_in_6), none, "Best: ★★☆ in 6 words"),
    (
      breakfast(two_in_6),
      "\{\"bests\": [[\{\"entry\": \"breakfast\"}, {masterly}]]}",
      "Best: ★★★ in 8 words",
    ),
    (Recipe { ..breakfast(two_in_6), commission: none }, none, "Not filled yet"),
  )
  tab = open_studio()
  tab.store(:local, "studio", save_with_shelved(bowl), is_heard: false)
  tab.store(:local, "book", book, is_heard: false)
  tab.reload()
  expect bests(tab)[1] == best
  smash_first_bowl(tab)
  tab.reload()
  expect bests(tab)[1] == best and tab.count(css(".shelf li")) == 0
}

test "a book that can't be read is left alone, and the player is told" {
  tab = open_studio(wheel: breakfast(two_in_6))
  tab.store(:local, "book", "\{")
  tab.reload()
  expect tab.has_text(css("body"), "Your bests couldn’t be read")
  expect tab.stored(:local, "book") == "\{"
}

test "a shelved pot's best shows beside a book that can't be read, and waits for a filling" {
  set_time_limit(2m)
  tab = open_studio()
  bowl = made_for(:entry(:market), "COLLAR GUMBO PORCELAIN FIREPLACE KALEIDOSCOPE MANGO LEMON")
  tab.store(:local, "studio", save_with_shelved(bowl), is_heard: false)
  tab.store(:local, "book", "\{", is_heard: false)
  tab.reload()
  act(tab, "LIP smash")
  expect bests(tab)[2] == "Best: ★★☆ in 7 words" and tab.stored(:local, "book") == "\{"

  choose_new(tab, "Breakfast")
  tab.set_storage_full(each(false, true))
  act(tab, "{two_in_6} shelve")
  tab.set_storage_full(false)
  play(tab, "lip")
  expect stored_bests(tab) == [(2, 6), (2, 7)] and tab.stored(:local, "book.unread") == "\{"
}

test "a pot that only ties with a best that came back from the shelf isn't a new best" {
  var studio = json.decode<Studio>(save_with_shelved(breakfast(two_in_6)))
  studio.wheel = breakfast(two_in_6)
  tab = open_studio()
  tab.store(:local, "studio", json.encode(studio))
  expect reading(tab, "#delivery") == "Filled Breakfast."
}

test "on a phone, the book leaves Start, its warning and the switch in view" {
  tab = open_studio(wheel: free_pot(:vase, "CLAY"))
  width = each(320, 390)
  tab.resize(width, 568)
  tab.click("New pot")
  expect not tab.overflows_horizontally(css("dialog"))
  for target in ["Start", css("dialog .warning"), role(:switch)] {
    expect is_in_window(tab.bounding_box(target), width, 568)
  }
}

test "on a phone, the commission that Start would begin is in view, and is never a locked one" {
  tab = open_studio(wheel: made_for(:entry(:market), ""))
  tab.resize(390, 568)
  tab.click("New pot")
  chosen = tab.bounding_box(css(":checked"))
  expect tab.is_checked(role(:radio, "Market"))
  expect is_in_window(chosen, 390, 568)
  expect chosen.y + chosen.height <= tab.bounding_box(css(".pinned")).y
  tab.click("Cancel")

  tab.store(:local, "studio", save_with(made_for(:entry(:sorcerer), "")))
  tab.click("New pot")
  expect tab.is_checked(role(:radio, "Bottle"))
}

// The clock starts at 09:00 UTC on March 1, 2027. That's 23:00 on that day in Kiritimati, and 23:00
// on the day before in Honolulu.
const kiritimati = "Pacific/Kiritimati"
const honolulu = "Pacific/Honolulu"

fn todays_offer(tab: BrowserTab) -> Text {
  reading(tab, ".book label:first-child :is(.form, .words)")
}

test "today's commission goes by the local date, whatever the zone and the save" {
  set_time_limit(2m)
  east = open_studio(wheel: breakfast(two_in_6), zone: kiritimati)
  east.click("New pot")
  expect todays_offer(east) == "Vase | ORCHID LARCH BREEZE"
  east.close()

  west = open_studio(zone: honolulu, after: 59m + 50s)
  west.set_frame_rate(1)
  west.click("New pot")
  west.click(role(:radio, "Today’s commission"))
  expect todays_offer(west).starts_with("Jar")

  // Midnight comes while the book is open.
  wait(15s)
  expect todays_offer(west) == "Vase | ORCHID LARCH BREEZE"
  west.click("Start")
  expect reading(west, ".order :is(h2, b)") == "March 1, 2027 | ORCHID | LARCH | BREEZE"
}

test "a pot keeps its commission past midnight, and counts for that date" {
  set_time_limit(4m)
  tab = open_studio(zone: kiritimati, after: 59m + 30s)
  tab.set_frame_rate(1)
  choose_new(tab, "Today’s commission")
  play(tab, "lip")
  wait(40s)
  tab.reload()
  expect reading(tab, ".order b") == "ORCHID | LARCH | BREEZE"
  play(tab, "mummy")
  tab.click("Start again")
  expect reading(tab, ".order b") == "ORCHID | LARCH | BREEZE"
  tab.click("New pot")
  expect todays_offer(tab) == "Bottle | KAYAK GOBLET GOLD"
  tab.click("Cancel")

  play(tab, "CASTLE ORCHID PEACOCK LARCH LAVENDER BREEZE CATERPILLAR ENCYCLOPEDIA PHOTOGRAPHER")
  play(tab, "BUTTERSCOTCH BRILLIANT THUNDERSTORM OBSERVATORY REFRIGERATOR")
  expect reading(tab, "#delivery") == "Filled the commission for March 1, 2027. A new best!"
  expect bests(tab)[0] == "Not filled yet · 1 date filled"

  for _ in 0..2 {
    choose_new(tab, "Today’s commission")
    play(tab, "LATTICE KAYAK PENCIL GOBLET GOLD CLICK ENCYCLOPEDIA BRILLIANT THUNDERSTORM")
    play(tab, "PHOTOGRAPHER BUTTERSCOTCH OBSERVATORY REFRIGERATOR HEADQUARTERS CHEESEBURGER")
    play(tab, "CATERPILLAR WHEELBARROW GRASSHOPPER")
    expect reading(tab, "#delivery").starts_with("Filled the commission for March 2, 2027.")
    expect bests(tab)[0] == "Best: ★★☆ in 18 words · 2 dates filled"
  }
}
