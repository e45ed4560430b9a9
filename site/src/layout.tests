// What can be seen together, in windows of each size.
import test_tabs { BrowserTab, css }
import ./helpers {
  all_but_cream, all_but_grandmother, almost_a_vase, breakfast, free_pot, made_for, wordiest_pot,
}
import ./player { Pointer, is_in_window, open_studio, play, reading }
import ./recipe { Recipe }

with test_tabs

test "the page fits a phone, from the middle of a pot to its end" {
  tab = open_studio(wheel: free_pot(:vase, almost_a_vase))
  tab.resize(each(320, 390, 980), 720)
  expect not tab.overflows_horizontally(css("html"))
  play(tab, "glaze")
  expect tab.is_visible("A steady vase")
  expect not tab.overflows_horizontally(css("html"))
}

test "a newcomer sees the goal without scrolling, on a phone too" {
  (width, height) = each((320, 568), (390, 664), (1280, 800))
  tab = open_studio()
  tab.resize(width, height)
  expect tab.is_visible("Coil words to the top, and keep the arrow inside the red circle.")
  goal = tab.bounding_box(css("#goal"))
  expect is_in_window(goal, width, height)
  expect goal.y + goal.height <= tab.bounding_box(css("main")).y
  expect is_in_window(tab.bounding_box("Your word"), width, height)
}

test "Sorcerer's words and figures, the dial, the field and Take back show without scrolling" {
  set_time_limit(2m)
  (width, height) = each((1280, 800), (390, 664))
  tab = open_studio(
    wheel: made_for(:entry(:sorcerer), each("", "CLIFF", "CLIFF WIZARD NAIL MAGIC"))
  )
  tab.resize(width, height)
  tab.type("Your word", "headquarters")
  expect tab.count(css(".order small")) == 4 and not tab.overflows_horizontally(css("html"))
  expect tab.has_text(css(".take-back"), "Take back")
  for box in tab.bounding_boxes(css(".order b, .order small, #dial, #word, .take-back")) {
    expect is_in_window(box, width, height)
  }
}

// Scrolls once, to the dial, and expects to see all that a word is chosen by, with no overlap.
fn expect_all_in_view(tab: BrowserTab, width: Int, height: Int) {
  tab.scroll_by(css("html"), 0.0, tab.bounding_box(css("main")).y.floor())
  expect not tab.overflows_horizontally(css("html"))
  expect tab.bounding_box(css("#dial")).width >= 160.0
  parts = "#dial, #lean, #height, .order li, #outlook, #verdict, #word, form > button"
  boxes = tab.bounding_boxes(css(parts))
  for index, box in boxes {
    expect is_in_window(box, width, height)
    expect not boxes[..index].any(other => other.overlaps(box))
  }
}

test "in a short window, the dial, the order, its warning and the field are seen together" {
  set_time_limit(2m)
  (width, height, pointer): (Int, Int, Pointer) = each((844, 390, :finger), (960, 540, :mouse))
  tab = open_studio(
    wheel: made_for(:entry(:market), all_but_cream),
    size: (width, height),
    pointer: pointer,
  )
  tab.type("Your word", "water")
  expect reading(tab, ".order b") == "LEMON | MANGO | GUMBO" and reading(tab, "#lean b") == "9.3"
  expect reading(tab, "#outlook").starts_with("WATER would reach the top")
  expect reading(tab, "#verdict") == "WATER would steady it to 8.7."
  expect_all_in_view(tab, width, height)
}

test "in a short window, a finished pot has the whole width, and no dial or lean" {
  tab = open_studio(wheel: breakfast(all_but_grandmother), size: (844, 390), pointer: :finger)
  expect tab.is_visible(css("#dial")) and tab.is_visible(css("#lean"))
  play(tab, "grandmother")
  expect not tab.is_visible(css("#dial")) and not tab.is_visible(css("#lean"))
  (picture, ending) = (tab.bounding_box(css("#wheel")), tab.bounding_box(css(".ending")))
  expect picture.width == ending.width and picture.y + picture.height <= ending.y
  expect reading(tab, "#outcome") == "6 words, average lean 7.7, no hints"
  expect reading(tab, "#delivery") == "Filled Breakfast. A new best!"
}

// These are on each side of every size at which the layout changes.
const widths = [320, 390, 567, 568, 667, 735, 736, 844, 960, 961, 1280]
const heights = [320, 390, 448, 449, 568, 576, 577, 700]

test "the dial and the field are seen together in any window of at least 320 by 568, or 568 by 320" {
  set_time_limit(4m)
  wheel = each(wordiest_pot(), Recipe { words: ["LIP", "LIFT"] })
  tab = open_studio(wheel: wheel, size: (1280, 800), pointer: each(Pointer.finger, Pointer.mouse))
  tab.type("Your word", "headquarters")
  for width in widths {
    for height in heights {
      if max(width, height) < 568 { continue }
      tab.resize(width, height)
      expect_all_in_view(tab, width, height)
    }
  }
}
