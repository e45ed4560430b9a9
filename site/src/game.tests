import json
import test_tabs { css }
import ./examples { example }
import ./player { open_studio, open_with, reading }
import ./recipe { Recipe }

with test_tabs

test "Start again, in a tab that's behind, doesn't scrap a pot that has since been mended" {
  tab = open_with("vase", "CLAY WHEEL")
  mended = `{"wheel": {"words": ["CLAY", "KILN"], "mends": [4]}}`
  tab.store(:local, "studio", mended, is_heard: false)
  tab.click("Start again")
  tab.reload()
  expect reading(tab, "#height") == "8 of 120 letters"
}

fn save_with(wheel: Recipe) -> Text {
  var studio = Studio()
  studio.wheel = wheel
  json.encode(studio)
}

test "a tab that's behind does nothing to a pot that it hasn't shown, and catches up" {
  set_time_limit(2m)
  (shown, buttons): (Recipe, List<Text>) = each(
    (Recipe {}, ["New pot", "Start"]),
    (Recipe {}, ["Hint"]),
    (Recipe { words: ["MAMMOTH"] }, ["Mend it"]),
    (Recipe { words: ["MAMMOTH"] }, ["Start again"]),
    (example(:jar), ["Cobalt"]),
    (example(:jar), ["Shelve it and make another", "Start"]),
  )
  tab = open_studio()
  for newer in [Recipe { words: ["CLAY"] }, Recipe { words: ["CLAY", "WHEEL"] }, example(:bowl)] {
    tab.store(:local, "studio", save_with(shown))
    tab.store(:local, "studio", save_with(newer), is_heard: false)
    for button in buttons { tab.click(button) }
    expect tab.stored(:local, "studio") == save_with(newer)
    expect reading(tab, "#height b") == "{newer.words.join("").size}"
    expect tab.has_text(css("body"), "The pot has changed in another tab")
  }
}

test "a tab that can't save isn't taken to be behind" {
  tab = open_with("vase", "CLAY")
  tab.set_storage_full(true)
  player.play(tab, "kiln mammoth")
  tab.click("Mend it")
  expect reading(tab, "#height") == "8 of 120 letters"
  player.play(tab, "mammoth")
  tab.click("Start again")
  expect reading(tab, "#height") == "0 of 120 letters"
}
