import test_tabs { css }
import ./player { choose_new, is_in_window, open_studio, reading }

with test_tabs

test "the first pot in README.md plays just as it's shown there" {
  set_time_limit(2m)
  tab = open_studio()
  choose_new(tab, "Bowl")
  rows = [
    ("HONEY", "leave a lean of", "19.5", 5),
    ("CREAM", "steady it to", "3.1", 10),
    ("EVERYTHING", "leave a lean of", "7.2", 20),
    ("CONVERSATION", "steady it to", "2.6", 32),
    ("OLIVE", "leave a lean of", "9.0", 37),
    ("GRANDMOTHER", "steady it to", "4.5", 48),
  ]
  for (word, effect, lean, letters) in rows {
    tab.type("Your word", word)
    expect reading(tab, "#verdict") == "{word} would {effect} {lean}."
    tab.press("enter")
    expect reading(tab, "#lean, #height") == "{lean} of 20 allowed | {letters} of 48 letters"
  }

  expect reading(tab, ".ending :is(h2, .stars, #outcome)")
    == "A steady bowl | ★★☆ | 6 words, average lean 7.7, no hints"
  expect tab.is_visible("Shelve it and make another")
}

test "the sound stays off once it's turned off" {
  tab = open_studio()
  expect tab.attribute("Sound", "aria-pressed") == "true"
  tab.click("Sound")
  tab.reload()
  expect tab.attribute("Sound", "aria-pressed") == "false"
}

test "reading the help keeps a half-typed word" {
  tab = open_studio()
  tab.type("Your word", "zzz")
  tab.click("How to play")
  expect tab.has_text(css("dialog"), "The list has 3,504 words")
  tab.click("To the wheel")
  expect tab.count(css("dialog")) == 0 and tab.value("Your word") == "zzz"
}

test "How to play mentions Take back" {
  tab = open_studio()
  tab.click("How to play")
  expect tab.has_text(css("dialog"), "Take back takes the last word off an unfinished pot")
}

test "random use never breaks the page" {
  set_time_limit(3m)
  open_studio().run_random_steps(60)
}

test "a newcomer sees that there are commissions, and How to play explains them" {
  set_time_limit(2m)
  (width, height) = each((320, 568), (390, 664), (600, 800), (1280, 800))
  tab = open_studio()
  tab.resize(width, height)
  expect is_in_window(tab.bounding_box("Commissions"), width, height)
  tab.click("Commissions")
  expect tab.is_visible("Or take a commission")
  tab.click("Cancel")
  tab.click("How to play")
  expect tab.has_text(css("dialog"), "at most three hints and one mend")
}
