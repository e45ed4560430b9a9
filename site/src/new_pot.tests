import test_tabs { css, role }
import ./player { almost_a_vase, open_studio, open_with, play, reading }

with test_tabs

test "each form has its own height and limit" {
  tab = open_studio()
  for (title, letters, limit) in [("Bowl", 48, 20), ("Jar", 84, 18), ("Bottle", 168, 11)] {
    tab.click("New pot")
    tab.click(role(:radio, title))
    tab.click("Start")
    expect tab.is_focused("Your word")
    expect reading(tab, "#height") == "0 of {letters} letters"
    expect reading(tab, "#lean") == "0.0 of {limit} allowed"
  }

  // CLAY leans by 11.7, which a vase would have stood.
  play(tab, "clay")
  expect tab.is_visible("The bottle has collapsed")
}

test "the dialog warns before a pot is scrapped, and Cancel keeps it" {
  tab = open_studio()
  play(tab, "clay")
  tab.click("New pot")
  expect tab.is_visible("Starting will scrap the vase that’s on the wheel.")
  tab.click(role(:radio, "Bowl"))
  tab.click("Cancel")
  expect reading(tab, "#height") == "4 of 120 letters"
}

test "the warning is for a pot that would be lost, and so not for a finished one or a bare wheel" {
  (text, warnings) = each(("MAMMOTH", 1), ("{almost_a_vase} GLAZE", 0), ("", 0))
  tab = open_with("vase", text)
  tab.click("New pot")
  expect tab.count(css("dialog .warning")) == warnings
}

test "the dialog describes each form, and offers the last pot's choices again" {
  tab = open_studio()
  tab.type("Your word", "clay")
  tab.click("New pot")
  expect tab.texts(css(".forms small")).map(text => text.words().list().join(" ")) == [
    "48 letters limit 20",
    "84 letters limit 18",
    "120 letters limit 15",
    "168 letters limit 11",
  ]
  tab.click(role(:radio, "Jar"))
  tab.click(role(:switch))
  tab.click("Start")
  expect tab.value("Your word") == ""
  tab.click("New pot")
  expect tab.is_checked(role(:radio, "Jar")) and tab.is_checked(role(:switch))
}

test "working by eye gives nothing away, and goes on after a collapse" {
  tab = open_studio()
  tab.click("New pot")
  tab.click(role(:switch))
  tab.click("Start")
  play(tab, "mammoth")
  tab.click("Start again")
  tab.type("Your word", "mammoth")
  expect reading(tab, "#verdict") == "MAMMOTH is in the list. The rest is up to your eye."
  expect reading(tab, ".bench button.primary") == "Coil it"
}
