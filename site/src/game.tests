// What each move does in a tab that's behind, which is one that has missed another tab's save.
import test_tabs { css }
import ./examples { example }
import ./helpers { all_but_cream, breakfast, free_pot }
import ./player { open_studio, pot_has_changed, reading, save_with }
import ./recipe { Recipe }

with test_tabs

test "Start again, in a tab that's behind, doesn't scrap a pot that has since been mended" {
  tab = open_studio(wheel: free_pot(:vase, "CLAY WHEEL"))
  mended = `{"wheel": {"words": ["CLAY", "KILN"], "mends": [4]}}`
  tab.store(:local, "studio", mended, is_heard: false)
  tab.click("Start again")
  tab.reload()
  expect reading(tab, "#height") == "8 of 120 letters"
}

test "a tab that's behind does nothing to a pot that it hasn't shown, and catches up" {
  set_time_limit(2m)
  (shown, buttons): (Recipe, List<Text>) = each(
    (Recipe {}, ["New pot", "Start"]),
    (Recipe {}, ["Hint"]),
    (Recipe { words: ["MAMMOTH"] }, ["Mend it"]),
    (Recipe { words: ["MAMMOTH"] }, ["Start again"]),
    (Recipe { words: ["LIP", "LIFT", "MUMMY"] }, ["Start again", "Scrap it"]),
    (Recipe { words: ["LIP", "LIFT", "STILL"] }, ["New pot", "Start", "Scrap it"]),
    (example(:jar), ["Cobalt"]),
    (example(:jar), ["Shelve it and make another", "Start"]),
  )
  tab = open_studio()
  for newer in [Recipe { words: ["CLAY"] }, Recipe { words: ["CLAY", "WHEEL"] }, example(:bowl)] {
    tab.store(:local, "studio", save_with(shown))
    tab.store(:local, "studio", save_with(newer), is_heard: false)
    for button in buttons { tab.click(button) }
    expect tab.stored(:local, "studio") == save_with(newer)
    expect reading(tab, "#height b") == "{newer.words.join("").size}"
    expect tab.has_text(css("body"), pot_has_changed)
  }
}

test "a tab that's behind gets no extra hint or mend, and plays no word on a commission" {
  set_time_limit(2m)
  (shown, newer, button) = each(
    (breakfast("HONEY"), Recipe { ..breakfast("HONEY CREAM APT"), hints: [0, 5, 10] }, "Hint"),
    (breakfast("CREAM"), Recipe { ..breakfast("CREAM"), mends: [0] }, "Mend it"),
    (breakfast("HONEY"), breakfast(all_but_cream), "Coil it"),
    (Recipe {}, breakfast(all_but_cream), "Coil it"),
  )
  tab = open_studio(wheel: shown)
  if button != "Mend it" { tab.type("Your word", "wheel") }
  tab.store(:local, "studio", save_with(newer), is_heard: false)
  tab.click(button)
  expect tab.stored(:local, "studio") == save_with(newer)
  expect tab.has_text(css("body"), pot_has_changed)
  if button != "Mend it" { expect tab.value("Your word") == "wheel" }
  if button == "Coil it" {
    expect reading(tab, "#outlook") == "WHEEL would reach the top and leave out CREAM."
  }
}

test "on a free pot, a tab that's behind plays on top of the word that it has missed" {
  tab = open_studio()
  tab.type("Your word", "wheel")
  tab.store(:local, "studio", `{"wheel": {"words": ["CLAY", "KILN"]}}`, is_heard: false)
  tab.click("Coil it")
  tab.reload()
  expect reading(tab, "#lean b") == "8.3" and reading(tab, "#height") == "13 of 120 letters"
}

test "if that pot refuses the word, it stays in hand, and only the verdict says why" {
  tab = open_studio()
  tab.type("Your word", "clay")
  tab.store(:local, "studio", save_with(free_pot(:vase, "CLAY")), is_heard: false)
  tab.click("Coil it")
  expect reading(tab, "#verdict") == "CLAY is already in this pot."
  expect tab.value("Your word") == "clay" and not tab.has_text(css("body"), pot_has_changed)
}
