import test_tabs { css, role }
import ./helpers { free_pot }
import ./player { open_studio, play, reading }

with test_tabs

test "the readings follow all the clay placed so far" {
  tab = open_studio()
  expect reading(tab, "#lean") == "0.0 of 15 allowed"
  expect reading(tab, "#advice") == "Dead center. The next word starts at 1."
  play(tab, "clay kiln wheel")
  expect reading(tab, "#lean") == "8.3 of 15 allowed"
  expect reading(tab, "#height") == "13 of 120 letters"
  expect tab.attribute(role(:progressbar), "value") == "13"
  expect tab.attribute(role(:progressbar), "max") == "120"
  expect reading(tab, "#advice")
    == "It leans toward 10, so it wants weight near 4. The next word starts at 2."
  expect tab.value("Your word") == ""
}

test "a word is forecast before it's played" {
  tab = open_studio()
  play(tab, "clay")
  tab.type("Your word", " Kiln ")
  expect reading(tab, "#verdict") == "KILN would steady it to 10.4."
  tab.type("Your word", "spin")
  expect reading(tab, "#verdict") == "SPIN would leave a lean of 12.3."
  tab.type("Your word", "wheel")
  expect reading(tab, "#verdict") == "WHEEL would topple it, with a lean of 17.3."
  expect reading(tab, "#lean") == "11.7 of 15 allowed"
}

test "the warning and the collapse go by the form's own limit" {
  // CLAY leans by 11.7, which a vase would stand.
  tab = open_studio(wheel: free_pot(:bottle, ""))
  tab.type("Your word", "lip")
  expect reading(tab, "#verdict") == "LIP would leave a lean of 6.3."
  expect tab.count(css(".bench .danger")) == 0
  tab.type("Your word", "clay")
  expect reading(tab, "#verdict.danger") == "CLAY would topple it, with a lean of 11.7."
  tab.click(css(".bench button.danger"))
  expect reading(tab, "#outcome") == "CLAY took the lean to 11.7, past the limit of 11."
  tab.click("Start again")
  expect reading(tab, "#lean") == "0.0 of 11 allowed"
}

test "a mistake is explained, and places no clay" {
  tab = open_studio()
  play(tab, "clay")
  mistakes = [
    ("clay", "CLAY is already in this pot."),
    ("clayy", "CLAYY isn’t in the word list."),
    ("qat", "QAT isn’t in the word list."),
    ("it", "A word needs at least three letters."),
    ("tea pot", "Use one word, of the letters A to Z."),
    ("café", "Use one word, of the letters A to Z."),
    ("", "Type a word first."),
  ]
  for (typed, complaint) in mistakes {
    tab.type("Your word", typed)
    tab.click("Coil it")
    expect reading(tab, "#verdict") == complaint
    expect reading(tab, "#height") == "4 of 120 letters"
  }

  tab.type("Your word", "kiln")
  expect reading(tab, "#verdict") == "KILN would steady it to 10.4."
}

test "typing says when a word leads nowhere, before it's entered" {
  tab = open_studio()
  play(tab, "clay")
  tab.type("Your word", "whee")
  expect reading(tab, "#verdict") == "Type a word to see where its weight would land."
  tab.type("Your word", "wheez")
  expect reading(tab, "#verdict") == "WHEEZ isn’t in the word list."
  tab.type("Your word", "clay")
  expect reading(tab, "#verdict") == "CLAY is already in this pot."
}

test "a complaint goes when another tab makes it untrue" {
  first = open_studio()
  play(first, "clay clay")
  expect reading(first, "#verdict") == "CLAY is already in this pot."
  second = open_studio()
  second.click("New pot")
  second.click(role(:radio, "Bottle"))
  second.click("Start")
  expect reading(first, "#verdict") == "CLAY would topple it, with a lean of 11.7."
}

test "the verdict is about the pot that's there now, whatever was entered before" {
  set_time_limit(2m)
  word = each("clay", "kiln", "qat")
  tab = open_studio(wheel: free_pot(:bowl, "CLAY KILN"))
  play(tab, word)
  for text in ["CLAY", "", "KILN", "LIP LIFT", "CLAY KILN"] {
    fresh = open_studio(wheel: free_pot(:bowl, text))
    fresh.type("Your word", word)
    expect reading(tab, "#verdict") == reading(fresh, "#verdict")
    fresh.close()
  }
}
