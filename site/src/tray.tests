import test_tabs { css }
import ./helpers { free_pot, plain_lean }
import ./player { open_studio, play, reading }

with test_tabs

test "a word from the tray is tried first, and only placed by Coil it" {
  tab = open_studio()
  word = tab.attribute(css(".tray button:first-child"), "aria-label") else panic("no words")
  tab.double_click(word)
  expect tab.value("Your word") == word and reading(tab, "#height") == "0 of 120 letters"
  tab.double_click("Coil it")
  expect reading(tab, "#height") == "{word.size} of 120 letters"
  expect reading(tab, "#lean b") == plain_lean(word).to_fixed(1)
}

test "Other words deals again, and leaves the pot alone" {
  tab = open_studio()
  play(tab, "clay")
  before = tab.texts(css(".tray button"))
  tab.click("Other words")
  expect tab.count(css(".tray button")) == 12 and tab.texts(css(".tray button")) != before
  expect reading(tab, "#lean b") == "11.7"
}

test "every tray has a way on, even where only ten words would leave the pot standing" {
  tab = open_studio(wheel: free_pot(:vase, "HAS SCULPT YOUR DANDELION"))
  var has_lacked_the_hint = false
  for _ in 0..8 {
    tray = tab.texts(css(".tray button")).map(text => text.words().list().join(""))
    expect Set.of(tray).size == 12
    expect tray.count(word => plain_lean("HASSCULPTYOURDANDELION{word}") <= 15.0) >= 3
    if not tray.has("HIPPOPOTAMUS") { has_lacked_the_hint = true }
    tab.click("Other words")
  }

  expect has_lacked_the_hint
}

test "the hint is the word that leaves the smallest lean, and Enter plays it" {
  tab = open_studio()
  play(tab, "clay")
  tab.click("Hint")
  expect reading(tab, "#verdict") == "ORCHESTRA would steady it to 0.8."
  expect reading(tab, "#lean b") == "11.7"
  tab.press("enter")
  expect reading(tab, "#lean b") == "0.8"
}

// The proofs are about the source, and this is the page's own JavaScript.
test "a game played by hints alone is the one that trigonometry gives" {
  set_time_limit(2m)
  tab = open_studio(wheel: free_pot(:bowl, "LIP"))
  hints = [
    ("WATERCOLOR", "1.0"), ("PHOTOGRAPHER", "1.9"), ("BUTTERSCOTCH", "0.6"),
    ("ENCYCLOPEDIA", "1.8"),
  ]
  for (word, lean) in hints {
    tab.click("Hint")
    expect tab.value("Your word") == word and reading(tab, "#verdict").ends_with(" {lean}.")
    tab.press("enter")
    expect reading(tab, "#lean b") == lean
  }

  expect reading(tab, "#outcome") == "5 words, average lean 2.3, 4 hints"
}

test "on a touch screen, a hint doesn't bring up the keyboard" {
  tab = open_studio(pointer: :finger)
  tab.tap("Hint")
  expect tab.value("Your word") == "ENCYCLOPEDIA" and not tab.is_focused("Your word")
}

test "the lumps under a word in the tray are sized by its letters' weights" {
  tab = open_studio()
  word = tab.attribute(css(".tray button:last-child"), "aria-label") else panic("no words")
  for index, letter in word.bytes {
    style = tab.attribute(css(".tray button:last-child span:nth-child({index + 1})"), "style")
    expect style == "--weight: {plain_lean([letter]).to_fixed(0)};"
  }
}
