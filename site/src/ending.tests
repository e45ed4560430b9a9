import test_tabs { BrowserTab, css, role, wait }
import ./helpers { all_but_cream, almost_a_vase, breakfast, free_pot, two_in_6 }
import ./player { bests, choose_new, open_studio, play, reading, scene_colors }

with test_tabs

test "passing the limit collapses the pot, and a mend takes off just the last word" {
  tab = open_studio()
  play(tab, "clay wheel")
  expect reading(tab, "#outcome") == "WHEEL took the lean to 17.3, past the limit of 15."
  expect not tab.is_visible("Your word")
  tab.press("enter")
  tab.reload()
  expect tab.is_visible("The vase has collapsed")

  tab.click("Mend it")
  expect tab.is_focused("Your word")
  expect reading(tab, "#lean b") == "11.7" and reading(tab, "#height") == "4 of 120 letters"
  play(tab, "kiln wheel")
  expect reading(tab, "#lean b") == "8.3"
}

test "a collapsed pot can be started again" {
  tab = open_studio()
  play(tab, "mammoth")
  tab.click("Start again")
  expect reading(tab, "#lean b") == "0.0" and reading(tab, "#height") == "0 of 120 letters"
}

test "a word that reaches the top but passes the limit doesn't finish the pot" {
  tab = open_studio(wheel: free_pot(:vase, almost_a_vase))
  play(tab, "mammoth")
  expect tab.is_visible("The vase has collapsed")
}

test "a pot with more letters than it needs gives just their number, standing or fallen" {
  (word, heading, height) = each(
    ("GLAZE", "A steady vase", "121 letters"),
    ("MUMMY", "The vase has collapsed", "121 letters"),
    ("MOON", "The vase has collapsed", "120 of 120 letters"),
  )
  tab = open_studio(wheel: free_pot(:vase, almost_a_vase))
  expect reading(tab, "#height") == "116 of 120 letters"
  play(tab, word)
  expect tab.is_visible(heading) and reading(tab, "#height") == height
}

test "a finished pot is graded, and owns up to its hints and mends" {
  tab = open_studio(wheel: free_pot(:vase, almost_a_vase))
  tab.double_click("Hint")
  play(tab, "mammoth")
  tab.click("Mend it")
  play(tab, "glaze")
  expect tab.is_visible("A steady vase") and tab.is_visible(role(:img, "2 of 3 stars"))
  expect reading(tab, "#outcome") == "27 words, average lean 8.7, 1 hint, 1 mend"
  expect reading(tab, ".inscription") == "{almost_a_vase} GLAZE".lower_ascii().replace(" ", " · ")
}

test "the steadiest pots get three stars, and the wobbliest one" {
  (text, title, stars) = each(
    ("ENCYCLOPEDIA PHOTOGRAPHER BUTTERSCOTCH BRILLIANT THUNDERSTORM", "A masterly bowl", "★★★"),
    (
      "MIRACLE CRUMBLE MAGNIFICENT CRESCENT CONSTRUCTION CATERPILLAR",
      "A charmingly wobbly bowl",
      "★☆☆",
    ),
  )
  tab = open_studio(wheel: free_pot(:bowl, text))
  expect reading(tab, ".ending h2") == title and reading(tab, ".ending .stars") == stars
}

// How much redder than blue the pot's belly is.
fn warmth(tab: BrowserTab) -> Int {
  wait(1s)
  scene_colors(tab, [270, 300, 330], [380, 395, 410]).sum(color => color.r - color.b) / 9
}

test "the pot takes the glaze that's chosen, and keeps it" {
  tab = open_studio(wheel: free_pot(:vase, "{almost_a_vase} GLAZE"))
  tab.click("Honey")
  expect warmth(tab) > 40
  tab.click("Cobalt")
  tab.reload()
  expect warmth(tab) < -40
}

test "a pot that misses a word is graded and shelved, and opens nothing" {
  set_time_limit(2m)
  tab = open_studio(wheel: breakfast(all_but_cream))
  play(tab, "wheel")
  expect tab.is_visible("A steady bowl") and tab.is_visible(role(:img, "2 of 3 stars"))
  expect reading(tab, "#delivery") == "Didn’t fill Breakfast: it missed CREAM."
  choose_new(tab, "Bowl")
  expect reading(tab, ".shelf .delivery") == "Didn’t fill Breakfast: it missed CREAM."
  expect bests(tab)[1..4] == ["Not filled yet", "Not filled yet", "Locked"]
}

test "a commission's words on a free bowl fill nothing" {
  tab = open_studio(wheel: free_pot(:bowl, ""))
  play(tab, two_in_6)
  expect tab.is_visible("A steady bowl") and tab.count(css("#delivery")) == 0
  expect bests(tab)[1..4] == ["Not filled yet", "Not filled yet", "Locked"]
}

test "with the first six filled, the last two are open, and Sorcerer can be filled" {
  set_time_limit(3m)
  tab = open_studio()
  six = ["breakfast", "market", "picnic", "museum", "florist", "stargazer"]
  filling = `{"grade": "wobbly", "word_count": 20, "shelved_before": 0}`
  saved = six.map(name => "[\{\"entry\": \"{name}\"}, {filling}]")
  tab.store(:local, "book", "\{\"bests\": [{saved.join(", ")}]}")
  expect bests(tab)[6..] == ["Best: ★☆☆ in 20 words", "Not filled yet", "Not filled yet"]
  choose_new(tab, "Sorcerer")
  play(tab, "CLIFF WIZARD NAIL MAGIC STORM THUNDER PIXIE HEADQUARTERS REFRIGERATOR ILLUSTRATION")
  play(tab, "CATERPILLAR SIT GREENHOUSE TILL ILLICIT MASTERPIECE TILE DAYLIGHT ENCYCLOPEDIA ILL")
  play(tab, "CONSTRUCTION NEIGHBORHOOD")
  expect reading(tab, "#delivery") == "Filled Sorcerer. A new best!"
  expect bests(tab)[8] == "Best: ★★☆ in 22 words"
}
