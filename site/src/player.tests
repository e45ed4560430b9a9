// What the page tests share. Their figures were worked out apart from the page, by trigonometry.
import json
import test_tabs { BoundingBox, BrowserTab, TestColor, css, open_blank_tab, role, wait }
import ./commissions { Entry }
import ./recipe { Recipe }
import ./studio { Studio }

pub type Pointer = mouse | finger

// Opens the page once `after` has passed, with `wheel` already saved. Each time zone has a browser
// of its own, and other tabs share one. A test's frames are slow to draw, so there are few of them,
// and most tests keep the wheel still.
pub fn open_studio(
  wheel: Recipe? = none,
  size: (Int, Int)? = none,
  pointer: Pointer = :mouse,
  zone: Str? = none,
  after: Duration = 0s,
  is_still: Bool = true,
) -> BrowserTab {
  tab = open_blank_tab(browser: zone else "tab")
  if zone is some(name) { tab.set_time_zone(name) }
  if pointer == :finger { tab.add_touch_screen() }
  tab.set_reduced_motion(is_still)
  tab.set_frame_rate(4)
  if size is some((width, height)) { tab.resize(width, height) }
  if wheel is some(recipe) { tab.store(:local, "studio", save_with(recipe)) }
  wait(after)
  tab.visit("/")
  tab
}

pub fn save_with(wheel: Recipe) -> Text {
  var studio = Studio()
  studio.wheel = wheel
  json.encode(studio)
}

pub fn play(tab: BrowserTab, text: Str) {
  for word in text.words() {
    tab.type("Your word", word)
    tab.press_in("Your word", "enter")
  }
}

pub fn reading(tab: BrowserTab, selector: Str) -> Text { tab.texts(css(selector)).join(" | ") }

// Samples a grid of points, given in the scene's own units, which are 600 across and 720 down.
pub fn scene_colors(tab: BrowserTab, xs: [Int], ys: [Int]) -> List<TestColor> {
  box = tab.bounding_box(css("#wheel"))
  var colors = List<TestColor>()
  for y in ys {
    for x in xs {
      colors.push(
        tab.color_at(css("#wheel"), F64(x) / 600.0 * box.width, F64(y) / 720.0 * box.height)
      )
    }
  }

  colors
}

pub fn is_in_window(box: BoundingBox, width: Int, height: Int) -> Bool {
  box.x >= 0.0
    and box.y >= 0.0
    and box.x + box.width <= F64(width)
    and box.y + box.height <= F64(height)
}

// Clicks or taps whatever is at this point of the window.
pub fn press_at(tab: BrowserTab, pointer: Pointer, x: F64, y: F64) {
  page = tab.bounding_box(css(".page"))
  if pointer == :mouse {
    tab.point_at(css(".page"), x - page.x, y - page.y)
    tab.pointer_down()
    tab.pointer_up()
  } else {
    tab.finger_down(css(".page"), x - page.x, y - page.y)
    tab.finger_up()
  }
}

// Starts a free form or a commission, by its title.
pub fn choose_new(tab: BrowserTab, title: Str) {
  tab.click("New pot")
  tab.click(role(:radio, title))
  tab.click("Start")
}

// What the book says of each commission, starting with today's.
pub fn bests(tab: BrowserTab) -> List<Text> {
  tab.click("New pot")
  shown = tab.texts(css(".book .best"))
  tab.click("Cancel")
  shown
}

// Each ordered word, with what's said of it.
pub fn order(tab: BrowserTab) -> Text {
  tab.texts(css(".order li")).map(text => text.words().list().join(" ")).join(" | ")
}

// The commissions of the book that can be chosen.
pub fn open_entries(tab: BrowserTab) -> Text {
  tab.click("New pot")
  expect tab.is_enabled(role(:radio, "Today’s commission"))
  titles = Entry.all.map(entry => Text(entry.title))
  open = titles.filter(title => tab.is_enabled(role(:radio, title)))
  expect tab.count(css(".best", text: "Locked")) == 8 - open.size
  tab.click("Cancel")
  open.join(" ")
}

pub const pot_has_changed = "The pot has changed in another tab"
