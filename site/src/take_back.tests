import test_tabs { BrowserTab, TestColor, css, wait }
import ./examples { example }
import ./helpers { all_but_cream, almost_a_vase, breakfast, free_pot, wordiest_pot }
import ./player {
  Pointer, open_studio, order, play, pot_has_changed, press_at, reading, save_with, scene_colors,
}
import ./recipe { Recipe }
import ./wheel { first_turn, is_gold, second_turn }

with test_tabs

// What it takes, and what it leaves.

test "Take back puts the last word in hand, in place of what was there, and it's unused again" {
  tab = open_studio()
  play(tab, "lip lift fire")
  tab.type("Your word", "CLA")
  tab.click("Take back")
  expect reading(tab, "#height") == "7 of 120 letters" and reading(tab, "#lean b") == "8.4"
  expect reading(tab, "#advice").ends_with("The next word starts at 8.")
  expect tab.value("Your word") == "FIRE" and tab.is_focused("Your word")
  expect reading(tab, "#verdict") == "FIRE would steady it to 4.2."
  play(tab, "tall fire")
  expect reading(tab, "#height") == "15 of 120 letters" and reading(tab, "#lean b") == "6.6"
}

test "each press takes one more word, down to the bare wheel, and is saved" {
  set_time_limit(2m)
  tab = open_studio()
  expect tab.is_disabled("Take back")
  play(tab, "lip lift fire")
  tab.reload()

  // The keyboard stays on the button, so that a second Enter doesn't play the word again.
  tab.focus("Take back")
  for (letters, lean, word) in [(7, "8.4", "FIRE"), (3, "6.3", "LIFT"), (0, "0.0", "LIP")] {
    tab.press("enter")
    expect reading(tab, "#height") == "{letters} of 120 letters" and reading(tab, "#lean b") == lean
    expect tab.value("Your word") == word
  }

  expect tab.is_disabled("Take back")
  tab.reload()
  expect reading(tab, "#height") == "0 of 120 letters" and tab.is_disabled("Take back")
}

test "a word from an old save can be taken back, to a lean that's exactly on the limit" {
  tab = open_studio()
  old_save = """
    \{"wheel": \{"form": "vase", "words": ["BID", "TONIC", "HAND"], "glaze": "celadon",
      "is_by_eye": false, "hints": [], "mends": [], "commission": null},
     "shelf": [], "shelved_count": 0}
    """
  tab.store(:local, "studio", old_save)
  tab.reload()
  tab.click("Take back")
  expect reading(tab, "#height") == "8 of 120 letters" and reading(tab, "#lean b") == "15.0"
  tab.type("Your word", "lip")
  expect reading(tab, "#verdict") == "LIP would steady it to 8.7."
  tab.press("enter")
  expect reading(tab, "#lean b") == "8.7"
}

test "the word that toppled a free pot can be taken back, which isn't a mend" {
  tab = open_studio(wheel: free_pot(:vase, "{almost_a_vase} MAMMOTH"))
  tab.click("Take back")
  expect reading(tab, "#height") == "116 of 120 letters"
  expect tab.value("Your word") == "MAMMOTH" and tab.is_focused("Your word")
  play(tab, "glaze")
  expect reading(tab, "#outcome") == "27 words, average lean 8.7, no hints"
  expect not tab.is_visible("Take back")
}

test "the ending counts a hint and a mend whose words were taken back" {
  set_time_limit(2m)
  tab = open_studio(wheel: free_pot(:vase, almost_a_vase))
  tab.click("Hint")
  play(tab, "mammoth")
  tab.click("Mend it")
  tab.click("Take back")
  play(tab, "coil glaze")
  expect reading(tab, "#outcome") == "27 words, average lean 8.7, 1 hint, 1 mend"
}

test "on a bare wheel, two mends are counted, and taking back a third collapse isn't" {
  set_time_limit(2m)
  tab = open_studio(wheel: free_pot(:bowl, ""))
  for button in ["Mend it", "Mend it", "Take back"] {
    play(tab, "mummy")
    tab.click(button)
  }

  play(tab, "ENCYCLOPEDIA PHOTOGRAPHER BUTTERSCOTCH BRILLIANT THUNDERSTORM")
  expect tab.is_visible("A masterly bowl")
  expect reading(tab, "#outcome") == "5 words, average lean 1.5, no hints, 2 mends"
}

test "a pot looks just as it did before the word that's taken back" {
  set_time_limit(2m)
  tab = open_studio(wheel: free_pot(:vase, "LIP LIFT FIRE"))
  before = first_turn(tab) + second_turn(tab)
  play(tab, "tall")
  expect first_turn(tab) + second_turn(tab) != before
  tab.click("Take back")
  tab.type("Your word", "")
  expect first_turn(tab) + second_turn(tab) == before
}

fn seam_line(tab: BrowserTab) -> List<TestColor> {
  wait(1s)
  scene_colors(tab, List.filled_by(24, step => 250 + 3 * step), [562])
}

test "a seam stays until the word that it ends is taken back" {
  set_time_limit(2m)
  tab = open_studio(wheel: free_pot(:vase, "LIP LIFT MUMMY"))
  tab.click("Mend it")
  play(tab, "fire")

  // This brings the end of LIFT to the front, where the end of LIP was.
  for _ in 0..4 { tab.press_in(css("#wheel"), "left") }
  expect seam_line(tab).any(is_gold)
  tab.click("Take back")
  tab.press("enter")
  expect seam_line(tab).any(is_gold)
  tab.double_click("Take back")
  play(tab, "lift fire")
  expect reading(tab, "#height") == "11 of 120 letters" and not seam_line(tab).any(is_gold)
}

// On a commission.

test "an ordered word that's taken back loses its tick, by eye too" {
  is_by_eye = each(false, true)
  tab = open_studio(wheel: Recipe { ..breakfast(""), is_by_eye })
  play(tab, "honey cream")
  tab.click("Take back")
  expect reading(tab, "#height") == "5 of 48 letters" and reading(tab, "#lean b") == "19.5"
  expect order(tab) == "HONEY placed | CREAM{if is_by_eye { "" } else { " 3.1 stands" }}"
  expect tab.value("Your word") == "CREAM"
  expect reading(tab, "#allowance") == "3 hints and 1 mend left"
}

test "taking back a hasty word lets Breakfast be filled, and leaves no mark" {
  set_time_limit(2m)
  tab = open_studio(wheel: breakfast(all_but_cream))
  play(tab, "tilt")
  expect reading(tab, "#height") == "47 of 48 letters"
  expect order(tab) == "HONEY placed | CREAM 22.1 topples"
  tab.click("Take back")
  tab.type("Your word", "")
  expect reading(tab, "#height") == "43 of 48 letters"
  expect order(tab) == "HONEY placed | CREAM 12.3 stands"
  play(tab, "cream")
  expect reading(tab, "#delivery") == "Filled Breakfast. A new best!"
  expect reading(tab, ".ending .stars") == "★★☆"
  expect reading(tab, "#outcome") == "10 words, average lean 9.9, no hints"
  expect not tab.is_visible("Take back")
}

test "taking back gives a commission no fourth hint, even at a height that had one" {
  set_time_limit(2m)
  tab = open_studio(wheel: breakfast(""))
  for (word, left) in [("honey", "2 hints"), ("table", "1 hint"), ("still", "no hints")] {
    play(tab, word)
    tab.click("Hint")
    tab.click("Take back")
    expect reading(tab, "#allowance") == "{left} and 1 mend left"
  }

  tab.reload()
  play(tab, "light")
  expect reading(tab, "#height") == "5 of 48 letters" and tab.is_disabled("Hint")
  tab.click("Take back")
  play(tab, "honey")
  expect not tab.is_disabled("Hint")
}

test "taking back gives a commission no second mend, and isn't offered in place of one" {
  set_time_limit(2m)
  tab = open_studio(wheel: breakfast("HONEY CREAM MUMMY"))
  expect tab.texts(css(".ending button")).map(text => Text(text.trim()))
    == ["Mend it", "Start again"]
  tab.click("Mend it")
  tab.click("Take back")
  expect reading(tab, "#allowance") == "3 hints and no mends left"
  play(tab, "cream mummy")
  expect tab.texts(css(".ending button")) == ["Start again"] and not tab.is_visible("Take back")
}

// With other tabs.

test "Take back, in a tab that has missed a save, only catches up" {
  set_time_limit(2m)
  tab = open_studio(wheel: free_pot(:vase, "LIP LIFT"))
  tab.type("Your word", "CLA")
  tab.store(:local, "studio", save_with(Recipe { words: ["LIP", "LIFT", "FIRE"] }), is_heard: false)
  tab.click("Take back")
  expect reading(tab, "#height") == "11 of 120 letters" and tab.value("Your word") == "CLA"
  expect tab.has_text(css("body"), pot_has_changed)
  tab.click("Take back")
  expect reading(tab, "#height") == "7 of 120 letters" and tab.value("Your word") == "FIRE"

  // Nor does it take a word off a pot that has been finished meanwhile.
  tab.store(:local, "studio", save_with(example(:bowl)), is_heard: false)
  tab.click("Take back")
  expect tab.stored(:local, "studio") == save_with(example(:bowl))
}

test "two tabs take turns taking words back, and each holds the one that it took" {
  first = open_studio(wheel: free_pot(:vase, "LIP LIFT FIRE"))
  second = open_studio()
  first.click("Take back")
  second.click("Take back")
  expect first.value("Your word") == "FIRE" and second.value("Your word") == "LIFT"
  for tab in [first, second] { expect reading(tab, "#height") == "3 of 120 letters" }
}

// It keeps its spot and the focus, so that each press takes one word.

test "on any pot, each key on Take back takes one word, and none is played once it's bare" {
  set_time_limit(2m)
  wheel = each(
    Recipe { words: ["MAMMOTH"] },
    Recipe { words: ["LIP", "LIFT", "MUMMY"] },
    Recipe { words: ["LIP", "LIFT"] },
    breakfast("HONEY CREAM"),
  )
  key = each("enter", "space")
  tab = open_studio(wheel: wheel)
  tab.focus("Take back")
  for presses in 1..=wheel.words.size + 2 {
    tab.press(key)
    kept = max(wheel.words.size - presses, 0)
    expect reading(tab, "#height b") == "{wheel.words[..kept].join("").size}"
    expect tab.value("Your word") == wheel.words[kept]
    if kept > 0 { expect tab.is_focused("Take back") }
  }
}

test "after a collapse, the keyboard stays on Take back, and a second Enter takes a second word" {
  tab = open_studio()
  play(tab, "lip lift mummy")
  for _ in 0..3 {
    if not tab.is_focused("Take back") { tab.press("tab") }
  }

  for _ in 0..2 { tab.press("enter") }
  expect reading(tab, "#height") == "3 of 120 letters" and reading(tab, "#lean b") == "6.3"
  expect tab.value("Your word") == "LIFT" and tab.is_focused("Take back")
}

test "after a collapse, a second click or tap on the same spot takes a second word" {
  set_time_limit(2m)
  (width, height, pointer): (Int, Int, Pointer) = each((1280, 800, :mouse), (390, 664, :finger))
  tab = open_studio(wheel: Recipe {}, size: (width, height), pointer: pointer)
  play(tab, "lip lift fire tall mummy")
  expect reading(tab, "#lean b") == "19.8"
  box = tab.bounding_box("Take back")
  for _ in 0..2 {
    press_at(tab, pointer, box.x + box.width / 2.0, box.y + box.height / 2.0)
  }

  expect reading(tab, "#height") == "11 of 120 letters" and reading(tab, "#lean b") == "4.2"
  expect tab.value("Your word") == "TALL"
}

test "a double click counts twice after a collapse, and Stet's guard against those then returns" {
  tab = open_studio(wheel: free_pot(:vase, "LIP LIFT FIRE TALL MUMMY"))
  tab.double_click("Take back")
  expect reading(tab, "#height") == "11 of 120 letters"

  wait(2s)
  expect tab.attribute("Take back", "data-allow-double-press") is none
}

test "on any pot and any screen, Take back stays where it is, whatever the page says above it" {
  set_time_limit(4m)
  wheel = each(
    Recipe { words: ["LIP", "LIFT", "FIRE", "TALL", "MUMMY"] },
    Recipe { words: ["LIP", "CONSTRUCTION", "LIFT", "MAMMOTH"] },
    wordiest_pot(),
  )
  pointer = each(Pointer.mouse, Pointer.finger)
  tab = open_studio(wheel: wheel, size: (1280, 800), pointer: pointer)
  windows = [
    (320, 664), (360, 664), (390, 664), (560, 900), (568, 480), (736, 480), (940, 900), (1280, 800),
  ]
  for (width, height) in windows {
    tab.resize(width, height)
    tab.store(:local, "studio", save_with(wheel))
    if wheel.commission is not none {
      tab.type("Your word", "headquarters")
      expect reading(tab, "#outlook").ends_with("leave out WIZARD, MAGIC, THUNDER and STORM.")
    }

    box = tab.bounding_box("Take back")
    for presses in 1..=3 {
      press_at(tab, pointer, box.x + box.width / 2.0, box.y + box.height / 2.0)
      expect tab.value("Your word") == wheel.words[wheel.words.size - presses]
      expect tab.bounding_box("Take back") == box
    }
  }
}

test "Take back stays where it is when the page is scrolled down, and the tray loses a row" {
  set_time_limit(2m)
  (width, height) = each((960, 540), (375, 553))
  words = example(:vase).words[..10]
  tab = open_studio(wheel: Recipe { words }, size: (width, height))
  for _ in words {
    tab.scroll_by(css("html"), 0.0, tab.bounding_box("Take back").y.floor())
    box = tab.bounding_box("Take back")
    press_at(tab, :mouse, box.x + box.width / 2.0, box.y + box.height / 2.0)
    expect tab.bounding_box("Take back") == box
  }

  expect reading(tab, "#height") == "0 of 120 letters"
}
