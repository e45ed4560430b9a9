import test_tabs { BrowserTab, css, role, wait }
import ./helpers { almost_a_vase, breakfast, free_pot, made_for, two_in_6, two_in_8 }
import ./player {
  bests, choose_new, is_in_window, open_entries, open_studio, play, reading, save_with,
}
import ./recipe { Recipe }

with test_tabs

test "each form has its own height and limit" {
  tab = open_studio()
  for (title, letters, limit) in [("Bowl", 48, 20), ("Jar", 84, 18), ("Bottle", 168, 11)] {
    tab.click("New pot")
    tab.click(role(:radio, title))
    tab.click("Start")
    expect tab.is_focused("Your word")
    expect reading(tab, "#height") == "0 of {letters} letters"
    expect reading(tab, "#lean") == "0.0 of {limit} allowed"
  }

  // CLAY leans by 11.7, which a vase would have stood.
  play(tab, "clay")
  expect tab.is_visible("The bottle has collapsed")
}

test "the dialog warns before a pot is scrapped, and Cancel keeps it" {
  tab = open_studio()
  play(tab, "clay")
  tab.click("New pot")
  expect tab.is_visible("Starting will scrap the vase that’s on the wheel.")
  tab.click(role(:radio, "Bowl"))
  tab.click("Cancel")
  expect reading(tab, "#height") == "4 of 120 letters"
}

test "the warning is for a pot that would be lost, and so not for a finished one or a bare wheel" {
  (text, warnings) = each(("MAMMOTH", 1), ("{almost_a_vase} GLAZE", 0), ("", 0))
  tab = open_studio(wheel: free_pot(:vase, text))
  tab.click("New pot")
  expect tab.count(css("dialog .warning")) == warnings
}

test "the dialog describes each form, and offers the last pot's choices again" {
  tab = open_studio()
  tab.type("Your word", "clay")
  tab.click("New pot")
  expect tab.texts(css(".forms small")).map(text => text.words().list().join(" ")) == [
    "48 letters limit 20",
    "84 letters limit 18",
    "120 letters limit 15",
    "168 letters limit 11",
  ]
  tab.click(role(:radio, "Jar"))
  tab.click(role(:switch))
  tab.click("Start")
  expect tab.value("Your word") == ""
  tab.click("New pot")
  expect tab.is_checked(role(:radio, "Jar")) and tab.is_checked(role(:switch))
}

test "working by eye gives nothing away, and goes on after a collapse" {
  tab = open_studio()
  tab.click("New pot")
  tab.click(role(:switch))
  tab.click("Start")
  play(tab, "mammoth")
  tab.click("Start again")
  tab.type("Your word", "mammoth")
  expect reading(tab, "#verdict") == "MAMMOTH is in the list. The rest is up to your eye."
  expect reading(tab, ".bench button.primary") == "Coil it"
}

test "at first, Breakfast, Market and today's commission are open" {
  tab = open_studio()
  expect open_entries(tab) == "Breakfast Market"
  expect bests(tab)[..3] == ["Not filled yet · 0 dates filled", "Not filled yet", "Not filled yet"]
  tab.click("New pot")
  expect tab.texts(css(".book .form"))[..4] == ["Vase", "Bowl", "Bowl", "Jar"]
  expect tab.texts(css(".book .words"))[..2] == ["ORCHID LARCH BREEZE", "HONEY CREAM"]
  tab.click(role(:radio, "Breakfast"))
  tab.click(role(:switch))
  tab.click("Start")
  expect reading(tab, "#height") == "0 of 48 letters"
  expect tab.stored(:local, "studio") == save_with(Recipe { ..breakfast(""), is_by_eye: true })
  tab.click("New pot")
  expect tab.is_checked(role(:radio, "Breakfast")) and not tab.is_checked(role(:radio, "Bowl"))
}

test "filling Breakfast opens Picnic before the pot is shelved, in every tab" {
  set_time_limit(2m)
  (first, second) = (open_studio(), open_studio())
  choose_new(first, "Breakfast")
  play(first, two_in_8)
  for tab in [first, second] {
    expect open_entries(tab) == "Breakfast Market Picnic"
    expect bests(tab)[1] == "Best: ★★☆ in 8 words" and tab.count(css(".shelf li")) == 0
  }
}

test "on a phone, the book leaves Start, its warning and the switch in view" {
  tab = open_studio(wheel: free_pot(:vase, "CLAY"))
  width = each(320, 390)
  tab.resize(width, 568)
  tab.click("New pot")
  expect not tab.overflows_horizontally(css("dialog"))
  for target in ["Start", css("dialog .warning"), role(:switch)] {
    expect is_in_window(tab.bounding_box(target), width, 568)
  }
}

test "a message moves to the top while New pot is open, so that it doesn't cover Start" {
  tab = open_studio(wheel: free_pot(:vase, "CLAY"), size: (390, 664))
  tab.store(:local, "studio", save_with(free_pot(:vase, "CLAY KILN")), is_heard: false)
  tab.click("Hint")
  expect tab.is_visible("The pot has changed in another tab. Here it is now.")
  at_bottom = tab.bounding_box(css(".toasts"))
  expect is_in_window(at_bottom, 390, 664) and at_bottom.y > 500.0

  tab.click("New pot")
  at_top = tab.bounding_box(css(".toasts"))
  expect is_in_window(at_top, 390, 100) and not at_top.overlaps(tab.bounding_box("Start"))
  expect tab.is_visible("The pot has changed in another tab. Here it is now.")
  tab.click("Cancel")
  expect tab.bounding_box(css(".toasts")) == at_bottom
}

test "on a phone, the commission that Start would begin is in view, and is never a locked one" {
  tab = open_studio(wheel: made_for(:entry(:market), ""))
  tab.resize(390, 568)
  tab.click("New pot")
  chosen = tab.bounding_box(css(":checked"))
  expect tab.is_checked(role(:radio, "Market"))
  expect is_in_window(chosen, 390, 568)
  expect chosen.y + chosen.height <= tab.bounding_box(css(".pinned")).y
  tab.click("Cancel")

  tab.store(:local, "studio", save_with(made_for(:entry(:sorcerer), "")))
  tab.click("New pot")
  expect tab.is_checked(role(:radio, "Bottle"))
}

// The clock starts at 09:00 UTC on March 1, 2027. That's 23:00 on that day in Kiritimati, and 23:00
// on the day before in Honolulu.
const kiritimati = "Pacific/Kiritimati"
const honolulu = "Pacific/Honolulu"

fn todays_offer(tab: BrowserTab) -> Text {
  reading(tab, ".book label:first-child :is(.form, .words)")
}

test "today's commission goes by the local date, whatever the zone and the save" {
  set_time_limit(2m)
  east = open_studio(wheel: breakfast(two_in_6), zone: kiritimati)
  east.click("New pot")
  expect todays_offer(east) == "Vase | ORCHID LARCH BREEZE"
  east.close()

  west = open_studio(zone: honolulu, after: 59m + 50s)
  west.set_frame_rate(1)
  west.click("New pot")
  west.click(role(:radio, "Today’s commission"))
  expect todays_offer(west).starts_with("Jar")

  // Midnight comes while the book is open.
  wait(15s)
  expect todays_offer(west) == "Vase | ORCHID LARCH BREEZE"
  west.click("Start")
  expect reading(west, ".order :is(h2, b)") == "March 1, 2027 | ORCHID | LARCH | BREEZE"
}

test "a pot keeps its commission past midnight, and counts for that date" {
  set_time_limit(4m)
  tab = open_studio(zone: kiritimati, after: 59m + 30s)
  tab.set_frame_rate(1)
  choose_new(tab, "Today’s commission")
  play(tab, "lip")
  wait(40s)
  tab.reload()
  expect reading(tab, ".order b") == "ORCHID | LARCH | BREEZE"
  play(tab, "mummy")
  tab.click("Start again")
  expect reading(tab, ".order b") == "ORCHID | LARCH | BREEZE"
  tab.click("New pot")
  expect todays_offer(tab) == "Bottle | KAYAK GOBLET GOLD"
  tab.click("Cancel")

  play(tab, "CASTLE ORCHID PEACOCK LARCH LAVENDER BREEZE CATERPILLAR ENCYCLOPEDIA PHOTOGRAPHER")
  play(tab, "BUTTERSCOTCH BRILLIANT THUNDERSTORM OBSERVATORY REFRIGERATOR")
  expect reading(tab, "#delivery") == "Filled the commission for March 1, 2027. A new best!"
  expect bests(tab)[0] == "Not filled yet · 1 date filled"

  for _ in 0..2 {
    choose_new(tab, "Today’s commission")
    play(tab, "LATTICE KAYAK PENCIL GOBLET GOLD CLICK ENCYCLOPEDIA BRILLIANT THUNDERSTORM")
    play(tab, "PHOTOGRAPHER BUTTERSCOTCH OBSERVATORY REFRIGERATOR HEADQUARTERS CHEESEBURGER")
    play(tab, "CATERPILLAR WHEELBARROW GRASSHOPPER")
    expect reading(tab, "#delivery").starts_with("Filled the commission for March 2, 2027.")
    expect bests(tab)[0] == "Best: ★★☆ in 18 words · 2 dates filled"
  }
}
