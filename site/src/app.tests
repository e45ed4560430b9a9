import test_tabs { css }
import ./player { is_in_window, open_studio }

with test_tabs

test "the sound stays off once it's turned off" {
  tab = open_studio()
  expect tab.attribute("Sound", "aria-pressed") == "true"
  tab.click("Sound")
  tab.reload()
  expect tab.attribute("Sound", "aria-pressed") == "false"
}

test "reading the help keeps a half-typed word" {
  tab = open_studio()
  tab.type("Your word", "zzz")
  tab.click("How to play")
  expect tab.has_text(css("dialog"), "The list has 3,504 words")
  tab.click("To the wheel")
  expect tab.count(css("dialog")) == 0 and tab.value("Your word") == "zzz"
}

test "How to play mentions Take back" {
  tab = open_studio()
  tab.click("How to play")
  expect tab.has_text(css("dialog"), "Take back takes the last word off an unfinished pot")
}

test "random use never breaks the page" {
  set_time_limit(3m)
  open_studio().run_random_steps(60)
}

test "a newcomer sees that there are commissions, and How to play explains them" {
  set_time_limit(2m)
  (width, height) = each((320, 568), (390, 664), (600, 800), (1280, 800))
  tab = open_studio()
  tab.resize(width, height)
  expect is_in_window(tab.bounding_box("Commissions"), width, height)
  tab.click("Commissions")
  expect tab.is_visible("Or take a commission")
  tab.click("Cancel")
  tab.click("How to play")
  expect tab.has_text(css("dialog"), "at most three hints and one mend")
}
