import json
import test_tabs { css, role }
import ./examples { example }
import ./helpers { almost_a_vase, breakfast, free_pot }
import ./player { choose_new, open_studio, play, pot_has_changed, reading, save_with }
import ./studio { Studio }

with test_tabs

test "Start again asks about a tall vase, which Enter keeps and Scrap it scraps" {
  set_time_limit(2m)
  tab = open_studio()
  var studio = Studio()
  studio.wheel = example(:bowl)
  studio.start(:free(:vase), false)
  for word in almost_a_vase.words() { expect studio.wheel.add(word) }
  tab.store(:local, "studio", json.encode(studio))

  play(tab, "mummy")
  expect reading(tab, "#lean b") == "20.5" and reading(tab, "#height") == "121 letters"
  tab.click("Start again")
  expect tab.is_visible("Scrap this vase?") and tab.is_focused("Keep it")
  tab.press("enter")
  tab.click("Mend it")
  expect reading(tab, "#height") == "116 of 120 letters"

  play(tab, "mummy")
  tab.click("Start again")
  tab.click("Scrap it")
  expect reading(tab, "#height") == "0 of 120 letters" and tab.is_focused("Your word")
  tab.reload()
  expect reading(tab, "#height") == "0 of 120 letters"
  expect reading(tab, ".shelf h3") == "Honey bowl no. 1"
}

test "the question starts at 12 letters, counting a word that toppled the pot" {
  set_time_limit(2m)
  tab = open_studio()
  cases: List<(Text, List<Text>, Bool, Text)> = [
    ("CLAY WHEEL", ["Start again"], false, "0"),
    ("LIP LIFT FIRE", ["New pot", "Start"], false, "0"),
    ("LIP LIFT MUMMY", ["Start again"], true, "12"),
  ]
  for (text, buttons, is_asked, letters) in cases {
    play(tab, text)
    for button in buttons { tab.click(button) }
    expect tab.is_visible("Scrap this vase?") == is_asked
    expect reading(tab, "#height") == "{letters} of 120 letters"
  }
}

test "a no keeps the pot and the word in hand, and a yes starts the form that was chosen" {
  set_time_limit(2m)
  tab = open_studio(wheel: free_pot(:vase, "LIP LIFT STILL"))
  tab.type("Your word", "CLAY")
  before = tab.stored(:local, "studio")
  for key in ["escape", "enter"] {
    choose_new(tab, "Bowl")
    expect tab.is_visible("Scrap this vase?")
    tab.press(key)
    expect tab.count(css("dialog")) == 0 and tab.stored(:local, "studio") == before
    expect reading(tab, "#height") == "12 of 120 letters" and tab.value("Your word") == "CLAY"
  }

  tab.click("New pot")
  tab.click(role(:radio, "Bowl"))
  tab.click(role(:switch))
  tab.click("Start")
  tab.click("Scrap it")
  expect reading(tab, "#height") == "0 of 48 letters"
  expect tab.value("Your word") == "" and tab.is_focused("Your word")
  expect tab.stored(:local, "studio") == save_with(Recipe { form: :bowl, is_by_eye: true })
}

test "Enter on New pot, however often it's pressed, scraps nothing" {
  tab = open_studio(wheel: free_pot(:jar, "LIP LIFT STILL"))
  tab.press_in("New pot", "enter")
  tab.press("enter")
  expect tab.is_visible("Scrap this jar?")
  for _ in 0..7 { tab.press("enter") }
  expect reading(tab, "#height") == "12 of 84 letters"
}

test "a finished pot is shelved with no question" {
  tab = open_studio(wheel: free_pot(:vase, "{almost_a_vase} GLAZE"))
  choose_new(tab, "Vase")
  expect tab.count(css("dialog")) == 0 and reading(tab, ".shelf h3") == "Celadon vase no. 1"
}

test "starting a commission asks before it scraps a pot, as any start does" {
  tab = open_studio(wheel: free_pot(:vase, "LIP LIFT STILL"))
  choose_new(tab, "Breakfast")
  expect tab.is_visible("Scrap this vase?")
  tab.click("Scrap it")
  expect tab.stored(:local, "studio") == save_with(breakfast(""))
}

// With other tabs.

test "a yes scraps nothing once another tab has played a word" {
  first = open_studio(wheel: free_pot(:vase, "LIP LIFT STILL"))
  second = open_studio()
  choose_new(first, "Bowl")
  play(second, "tilt")
  first.click("Scrap it")
  expect first.has_text(css("body"), pot_has_changed)
  for tab in [first, second] {
    expect reading(tab, "#height") == "16 of 120 letters"
    tab.reload()
    expect reading(tab, "#height") == "16 of 120 letters"
  }
}

test "the question outlasts another tab's mend, and a yes then scraps nothing" {
  first = open_studio(wheel: free_pot(:vase, "LIP LIFT MUMMY"))
  second = open_studio()
  first.click("Start again")
  second.click("Mend it")
  first.click("Scrap it")
  expect first.has_text(css("body"), pot_has_changed)
  expect reading(first, "#height") == "7 of 120 letters"
}

test "a yes doesn't scrap another tab's new pot, even one of the same words" {
  set_time_limit(2m)
  first = open_studio(wheel: free_pot(:vase, "LIP LIFT STILL"))
  second = open_studio()
  for tab in [first, second] { choose_new(tab, "Vase") }
  second.click("Scrap it")
  play(second, "lip lift still")
  first.click("Scrap it")
  expect first.has_text(css("body"), pot_has_changed)
  expect reading(second, "#height") == "12 of 120 letters"

  // A new question is about the new pot.
  choose_new(first, "Vase")
  first.click("Scrap it")
  expect reading(second, "#height") == "0 of 120 letters"
}

test "a yes still counts if another tab has only changed the shelf" {
  tab = open_studio(wheel: free_pot(:vase, "LIP LIFT STILL"))
  choose_new(tab, "Bowl")
  tab.store(:local, "studio", `{"wheel": {"words": ["LIP", "LIFT", "STILL"]}, "shelved_count": 3}`)
  tab.click("Scrap it")
  expect reading(tab, "#height") == "0 of 48 letters"
  expect not tab.has_text(css("body"), pot_has_changed)
}

test "a tab that shows a small pot doesn't scrap the large one that it has missed" {
  tab = open_studio(wheel: free_pot(:vase, "LIP LIFT"))
  tab.store(:local, "studio", `{"wheel": {"words": ["LIP", "LIFT", "STILL"]}}`, is_heard: false)
  choose_new(tab, "Bowl")
  expect reading(tab, "#height") == "12 of 120 letters"
  expect tab.has_text(css("body"), pot_has_changed)
}
