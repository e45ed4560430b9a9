import test_tabs { css }
import ./player { almost_a_vase, open_studio, open_with, play }

with test_tabs

test "the sound stays off once it's turned off" {
  tab = open_studio()
  expect tab.attribute("Sound", "aria-pressed") == "true"
  tab.click("Sound")
  tab.reload()
  expect tab.attribute("Sound", "aria-pressed") == "false"
}

test "reading the help keeps a half-typed word" {
  tab = open_studio()
  tab.type("Your word", "zzz")
  tab.click("How to play")
  expect tab.has_text(css("dialog"), "The list has 3,504 words")
  tab.click("To the wheel")
  expect tab.count(css("dialog")) == 0 and tab.value("Your word") == "zzz"
}

test "How to play mentions Take back" {
  tab = open_studio()
  tab.click("How to play")
  expect tab.has_text(css("dialog"), "Take back takes the last word off an unfinished pot")
}

test "the page fits a phone, from the middle of a pot to its end" {
  tab = open_with("vase", almost_a_vase)
  tab.resize(each(320, 390, 980), 720)
  expect not tab.overflows_horizontally(css("html"))
  play(tab, "glaze")
  expect tab.is_visible("A steady vase")
  expect not tab.overflows_horizontally(css("html"))
}

test "a newcomer sees the goal without scrolling, on a phone too" {
  (width, height) = each((320, 568), (390, 664), (1280, 800))
  tab = open_studio()
  tab.resize(width, height)
  expect tab.is_visible("Coil words to the top, and keep the arrow inside the red circle.")
  goal = tab.bounding_box(css("#goal"))
  expect goal.x >= 0.0 and goal.x + goal.width <= F64(width)
  expect goal.y >= 0.0 and goal.y + goal.height <= tab.bounding_box(css("main")).y
  field = tab.bounding_box("Your word")
  expect field.y + field.height <= F64(height)
}

test "random use never breaks the page" {
  set_time_limit(3m)
  open_studio().run_random_steps(60)
}

test "a newcomer sees that there are commissions, and How to play explains them" {
  set_time_limit(2m)
  (width, height) = each((320, 568), (390, 664), (600, 800), (1280, 800))
  tab = open_studio()
  tab.resize(width, height)
  button = tab.bounding_box("Commissions")
  expect button.x + button.width <= F64(width) and button.y + button.height <= F64(height)
  tab.click("Commissions")
  expect tab.is_visible("Or take a commission")
  tab.click("Cancel")
  tab.click("How to play")
  expect tab.has_text(css("dialog"), "at most three hints and one mend")
}
