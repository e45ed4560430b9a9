// The words that are offered below the field.
import test_tabs { BrowserTab, css, role }
import ./helpers { all_but_cream, breakfast, free_pot, made_for, start_of }
import ./player { Pointer, is_in_window, open_studio, play, reading }
import ./recipe { Recipe }

with test_tabs

test "the start of a word offers its unused endings" {
  tab = open_studio()
  play(tab, "tilt")
  tab.type("Your word", "til")
  expect tab.texts(role(:option)) == ["TILE", "TILL"]
  tab.click(role(:option, "TILL"))
  expect tab.value("Your word") == "TILL"
}

test "at most six are offered, the shortest first, and never the word that's been typed" {
  tab = open_studio()
  tab.type("Your word", "ST")
  expect tab.texts(role(:option)) == ["STAG", "STAR", "STAY", "STEM", "STEP", "STEW"]
  tab.type("Your word", "MOON")
  expect tab.texts(role(:option)) == ["MOONBEAM", "MOONLIGHT"]
}

test "a completion can be picked by a click, a tap or the arrows, and isn't played" {
  set_time_limit(2m)
  pointer = each(Pointer.mouse, Pointer.finger)
  tab = open_studio(wheel: breakfast(all_but_cream), size: (1280, 800), pointer: pointer)
  tab.type("Your word", "water")
  waterfall = role(:option, "WATERFALL")
  if pointer == :mouse { tab.click(waterfall) } else { tab.tap(waterfall) }
  expect tab.value("Your word") == "WATERFALL" and tab.is_focused("Your word")

  tab.type("Your word", "water")
  tab.press("escape")
  expect tab.count(role(:option)) == 0 and tab.attribute("Your word", "aria-expanded") == "false"
  tab.type("Your word", "water")
  for _ in 0..2 { tab.press("down") }
  expect reading(tab, "[role=option][aria-selected=true]") == "WATERCOLOR"
  tab.press("enter")
  expect tab.value("Your word") == "WATERCOLOR" and reading(tab, "#height") == "43 of 48 letters"
}

// Where they open.

test "in a short window, the completions still open below the field" {
  tab = open_studio()
  tab.resize(1100, 540)
  tab.type("Your word", "mo")
  field = tab.bounding_box("Your word")
  options = tab.bounding_boxes(role(:option))
  expect options.size == 6 and options.all(option => option.y >= field.y + field.height)
}

test "the completions leave Other words and Hint in view, and one click on either works" {
  set_time_limit(2m)
  (width, height) = each((1280, 800), (390, 664), (320, 664))
  tab = open_studio(wheel: free_pot(:vase, start_of(:vase, 10)))
  tab.resize(width, height)

  // The completions of CON are too long for a phone, so there they scroll.
  for (start, button) in [("st", "Other words"), ("con", "Other words"), ("st", "Hint")] {
    tab.type("Your word", start)
    expect tab.count(role(:option)) > 1
    (completions, box) = (tab.bounding_box(css("[role=listbox]")), tab.bounding_box(button))
    expect not completions.overlaps(box) and is_in_window(box, width, height)

    before = tab.texts(css(".tray button"))
    tab.point_at(button, box.width / 2.0, box.height / 2.0)
    tab.pointer_down()
    tab.pointer_up()
    expect (tab.texts(css(".tray button")) != before) == (button == "Other words")
    expect (tab.value("Your word") != start) == (button == "Hint")
  }
}

test "on a phone, one tap on Other words deals again while completions show" {
  tab = open_studio(size: (390, 664), pointer: :finger)
  tab.type("Your word", "st")
  completions = tab.bounding_box(css("[role=listbox]"))
  for option in tab.bounding_boxes(css("[role=option]")) {
    expect option.y + option.height <= completions.y + completions.height
  }

  for button in ["Other words", "Hint"] {
    box = tab.bounding_box(button)
    expect not box.overlaps(completions) and is_in_window(box, 390, 664)
  }

  before = tab.texts(css(".tray button"))
  tab.tap("Other words")
  expect tab.texts(css(".tray button")) != before and tab.value("Your word") == "st"
}

fn completions_cover(tab: BrowserTab, selector: Str) -> Bool {
  completions = tab.bounding_box(css("[role=listbox]"))
  tab.bounding_boxes(css(selector)).any(box => box.overlaps(completions))
}

test "the completions leave the warning that would save Breakfast uncovered" {
  set_time_limit(2m)
  (width, height, pointer): (Int, Int, Pointer) =
    each((360, 640, :finger), (375, 553, :finger), (940, 800, :mouse))
  tab = open_studio(wheel: breakfast(all_but_cream), size: (width, height), pointer: pointer)
  tab.type("Your word", "water")
  expect reading(tab, "#outlook") == "WATER would reach the top and leave out CREAM."
  expect reading(tab, "#verdict") == "WATER would steady it to 8.7."
  expect not completions_cover(tab, "#outlook, #verdict")
}

test "the completions leave a warning of two lines uncovered" {
  tab = open_studio(
    wheel: made_for(:entry(:market), all_but_cream),
    size: (390, 664),
    pointer: :finger,
  )
  tab.type("Your word", "water")
  expect reading(tab, "#outlook")
    == "WATER would reach the top and leave out LEMON, MANGO and GUMBO."
  expect not completions_cover(tab, "#outlook, #verdict")
}

test "the completions leave a free pot's forecast uncovered" {
  tab = open_studio(wheel: Recipe { words: ["LIP", "LIFT"] }, size: (375, 553), pointer: :finger)
  tab.type("Your word", "moon")
  expect reading(tab, "#verdict") == "MOON would topple it, with a lean of 15.5."
  expect not completions_cover(tab, "#verdict")
}

test "however the page is sized or scrolled, the completions cover nothing else on it" {
  set_time_limit(4m)
  wheel = each(made_for(:entry(:market), all_but_cream), Recipe { words: ["LIP", "LIFT"] })
  tab = open_studio(wheel: wheel, size: (1280, 800), pointer: each(Pointer.mouse, Pointer.finger))
  tab.type("Your word", "con")
  for width in [320, 390, 568, 844, 1280] {
    for height in [200, 390, 553, 664] {
      tab.resize(width, height)
      tab.scroll_by(css("html"), 0.0, -2000.0)
      for _ in 0..5 {
        expect not completions_cover(tab, "main :is(canvas, p, dl, li, input, button:not([role]))")
        tab.scroll_by(css("html"), 0.0, 130.0)
      }
    }
  }
}
