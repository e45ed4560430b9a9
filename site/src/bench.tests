import test_tabs { BrowserTab, css, role }
import ./helpers { all_but_cream, breakfast, free_pot, made_for, start_of }
import ./player { Pointer, is_in_window, open_studio, play, reading }
import ./recipe { Recipe }

with test_tabs

test "the readings follow all the clay placed so far" {
  tab = open_studio()
  expect reading(tab, "#lean") == "0.0 of 15 allowed"
  expect reading(tab, "#advice") == "Dead center. The next word starts at 1."
  play(tab, "clay kiln wheel")
  expect reading(tab, "#lean") == "8.3 of 15 allowed"
  expect reading(tab, "#height") == "13 of 120 letters"
  expect tab.attribute(role(:progressbar), "value") == "13"
  expect tab.attribute(role(:progressbar), "max") == "120"
  expect reading(tab, "#advice")
    == "It leans toward 10, so it wants weight near 4. The next word starts at 2."
  expect tab.value("Your word") == ""
}

test "a word is forecast before it's played" {
  tab = open_studio()
  play(tab, "clay")
  tab.type("Your word", " Kiln ")
  expect reading(tab, "#verdict") == "KILN would steady it to 10.4."
  tab.type("Your word", "spin")
  expect reading(tab, "#verdict") == "SPIN would leave a lean of 12.3."
  tab.type("Your word", "wheel")
  expect reading(tab, "#verdict") == "WHEEL would topple it, with a lean of 17.3."
  expect reading(tab, "#lean") == "11.7 of 15 allowed"
}

test "the warning and the collapse go by the form's own limit" {
  // CLAY leans by 11.7, which a vase would stand.
  tab = open_studio(wheel: free_pot(:bottle, ""))
  tab.type("Your word", "lip")
  expect reading(tab, "#verdict") == "LIP would leave a lean of 6.3."
  expect tab.count(css(".bench .danger")) == 0
  tab.type("Your word", "clay")
  expect reading(tab, "#verdict.danger") == "CLAY would topple it, with a lean of 11.7."
  tab.click(css(".bench button.danger"))
  expect reading(tab, "#outcome") == "CLAY took the lean to 11.7, past the limit of 11."
  tab.click("Start again")
  expect reading(tab, "#lean") == "0.0 of 11 allowed"
}

test "a mistake is explained, and places no clay" {
  tab = open_studio()
  play(tab, "clay")
  mistakes = [
    ("clay", "CLAY is already in this pot."),
    ("clayy", "CLAYY isn’t in the word list."),
    ("qat", "QAT isn’t in the word list."),
    ("it", "A word needs at least three letters."),
    ("tea pot", "Use one word, of the letters A to Z."),
    ("café", "Use one word, of the letters A to Z."),
    ("", "Type a word first."),
  ]
  for (typed, complaint) in mistakes {
    tab.type("Your word", typed)
    tab.click("Coil it")
    expect reading(tab, "#verdict") == complaint
    expect reading(tab, "#height") == "4 of 120 letters"
  }

  tab.type("Your word", "kiln")
  expect reading(tab, "#verdict") == "KILN would steady it to 10.4."
}

test "typing says when a word leads nowhere, before it's entered" {
  tab = open_studio()
  play(tab, "clay")
  tab.type("Your word", "whee")
  expect reading(tab, "#verdict") == "Type a word to see where its weight would land."
  tab.type("Your word", "wheez")
  expect reading(tab, "#verdict") == "WHEEZ isn’t in the word list."
  tab.type("Your word", "clay")
  expect reading(tab, "#verdict") == "CLAY is already in this pot."
}

test "the start of a word offers its unused endings" {
  tab = open_studio()
  play(tab, "tilt")
  tab.type("Your word", "til")
  expect tab.texts(role(:option)) == ["TILE", "TILL"]
  tab.click(role(:option, "TILL"))
  expect tab.value("Your word") == "TILL"
}

test "in a short window, the completions still open below the field" {
  tab = open_studio()
  tab.resize(1100, 540)
  tab.type("Your word", "mo")
  field = tab.bounding_box("Your word")
  options = tab.bounding_boxes(role(:option))
  expect options.size == 6 and options.all(option => option.y >= field.y + field.height)
}

test "the completions leave Other words and Hint in view, and one click on either works" {
  set_time_limit(2m)
  (width, height) = each((1280, 800), (390, 664), (320, 664))
  tab = open_studio(wheel: free_pot(:vase, start_of(:vase, 10)))
  tab.resize(width, height)

  // The completions of CON are too long for a phone, so there they scroll.
  for (start, button) in [("st", "Other words"), ("con", "Other words"), ("st", "Hint")] {
    tab.type("Your word", start)
    expect tab.count(role(:option)) > 1
    (completions, box) = (tab.bounding_box(css("[role=listbox]")), tab.bounding_box(button))
    expect not completions.overlaps(box) and is_in_window(box, width, height)

    before = tab.texts(css(".tray button"))
    tab.point_at(button, box.width / 2.0, box.height / 2.0)
    tab.pointer_down()
    tab.pointer_up()
    expect (tab.texts(css(".tray button")) != before) == (button == "Other words")
    expect (tab.value("Your word") != start) == (button == "Hint")
  }
}

fn completions_cover(tab: BrowserTab, selector: Str) -> Bool {
  completions = tab.bounding_box(css("[role=listbox]"))
  tab.bounding_boxes(css(selector)).any(box => box.overlaps(completions))
}

test "the completions leave the warning that would save Breakfast uncovered" {
  set_time_limit(2m)
  (width, height, pointer): (Int, Int, Pointer) =
    each((360, 640, :finger), (375, 553, :finger), (940, 800, :mouse))
  tab = open_studio(wheel: breakfast(all_but_cream), size: (width, height), pointer: pointer)
  tab.type("Your word", "water")
  expect reading(tab, "#outlook") == "WATER would reach the top and leave out CREAM."
  expect reading(tab, "#verdict") == "WATER would steady it to 8.7."
  expect not completions_cover(tab, "#outlook, #verdict")
}

test "the completions leave a warning of two lines uncovered" {
  tab = open_studio(
    wheel: made_for(:entry(:market), all_but_cream),
    size: (390, 664),
    pointer: :finger,
  )
  tab.type("Your word", "water")
  expect reading(tab, "#outlook")
    == "WATER would reach the top and leave out LEMON, MANGO and GUMBO."
  expect not completions_cover(tab, "#outlook, #verdict")
}

test "the completions leave a free pot's forecast uncovered" {
  tab = open_studio(wheel: Recipe { words: ["LIP", "LIFT"] }, size: (375, 553), pointer: :finger)
  tab.type("Your word", "moon")
  expect reading(tab, "#verdict") == "MOON would topple it, with a lean of 15.5."
  expect not completions_cover(tab, "#verdict")
}

test "however the page is sized or scrolled, the completions cover nothing else on it" {
  set_time_limit(4m)
  wheel = each(made_for(:entry(:market), all_but_cream), Recipe { words: ["LIP", "LIFT"] })
  tab = open_studio(wheel: wheel, size: (1280, 800), pointer: each(Pointer.mouse, Pointer.finger))
  tab.type("Your word", "con")
  for width in [320, 390, 568, 844, 1280] {
    for height in [200, 390, 553, 664] {
      tab.resize(width, height)
      tab.scroll_by(css("html"), 0.0, -2000.0)
      for _ in 0..5 {
        expect not completions_cover(tab, "main :is(canvas, p, dl, li, input, button:not([role]))")
        tab.scroll_by(css("html"), 0.0, 130.0)
      }
    }
  }
}

test "a completion can be picked by a click, a tap or the arrows, and isn't played" {
  set_time_limit(2m)
  pointer = each(Pointer.mouse, Pointer.finger)
  tab = open_studio(wheel: breakfast(all_but_cream), size: (1280, 800), pointer: pointer)
  tab.type("Your word", "water")
  waterfall = role(:option, "WATERFALL")
  if pointer == :mouse { tab.click(waterfall) } else { tab.tap(waterfall) }
  expect tab.value("Your word") == "WATERFALL" and tab.is_focused("Your word")

  tab.type("Your word", "water")
  tab.press("escape")
  expect tab.count(role(:option)) == 0 and tab.attribute("Your word", "aria-expanded") == "false"
  tab.type("Your word", "water")
  for _ in 0..2 { tab.press("down") }
  expect reading(tab, "[role=option][aria-selected=true]") == "WATERCOLOR"
  tab.press("enter")
  expect tab.value("Your word") == "WATERCOLOR" and reading(tab, "#height") == "43 of 48 letters"
}

test "a tab that hasn't heard of another's word plays on top of it, and is judged there" {
  tab = open_studio()
  tab.type("Your word", "wheel")
  tab.store(:local, "studio", `{"wheel": {"words": ["CLAY", "KILN"]}}`, is_heard: false)
  tab.click("Coil it")
  tab.reload()
  expect reading(tab, "#lean b") == "8.3" and reading(tab, "#height") == "13 of 120 letters"
}

test "a complaint goes when another tab makes it untrue" {
  first = open_studio()
  play(first, "clay clay")
  expect reading(first, "#verdict") == "CLAY is already in this pot."
  second = open_studio()
  second.click("New pot")
  second.click(role(:radio, "Bottle"))
  second.click("Start")
  expect reading(first, "#verdict") == "CLAY would topple it, with a lean of 11.7."
}

test "the verdict is about the pot that's there now, whatever was entered before" {
  set_time_limit(2m)
  word = each("clay", "kiln", "qat")
  tab = open_studio(wheel: free_pot(:bowl, "CLAY KILN"))
  play(tab, word)
  for text in ["CLAY", "", "KILN", "LIP LIFT", "CLAY KILN"] {
    fresh = open_studio(wheel: free_pot(:bowl, text))
    fresh.type("Your word", word)
    expect reading(tab, "#verdict") == reading(fresh, "#verdict")
    fresh.close()
  }
}
