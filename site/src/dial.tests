import test_tabs { BrowserTab, TestColor, css, role, wait }
import ./forms { Form }
import ./helpers { free_pot }
import ./player { open_studio, play }

with test_tabs

const cream = TestColor { r: 246, g: 231, b: 208, a: 255 }
const red = TestColor { r: 255, g: 107, b: 87, a: 255 }
const green = TestColor { r: 143, g: 214, b: 168, a: 255 }
const fresh_clay = TestColor { r: 240, g: 165, b: 110, a: 255 }
const laid_clay = TestColor { r: 90, g: 61, b: 44, a: 255 }

// The position is numbered as on the page. The dial is 360 wide, and its limit is 82 from the
// center.
fn color_toward(tab: BrowserTab, position: F64, distance: F64) -> TestColor {
  scale = tab.bounding_box(css("#dial")).width / 360.0
  angle = (position - 1.0) * 3.14159265 / 6.0
  (x, y) = (180.0 - distance * angle.cos(), 180.0 + distance * angle.sin())
  tab.color_at(css("#dial"), x * scale, y * scale)
}

test "the arrow has the direction and the length of the lean" {
  set_time_limit(2m)
  tab = open_studio(is_still: false)
  play(tab, "clay kiln wheel")
  wait(2s)

  // The lean is 8.31 of 15, which is 45.4 on the dial.
  expect color_toward(tab, 10.26, 20.0) == cream and color_toward(tab, 10.26, 40.0) == cream
  expect color_toward(tab, 10.26, 49.0) != cream and color_toward(tab, 4.26, 20.0) != cream
  expect color_toward(tab, 4.26, 157.0) == green and color_toward(tab, 10.26, 157.0) != green
  expect color_toward(tab, 7.0, 82.0) == red
}

test "the forecast is green inside the limit, and red beyond it" {
  tab = open_studio()
  play(tab, "clay")
  tab.type("Your word", "kiln")
  wait(2s)
  expect color_toward(tab, 4.43, 10.424 / 15.0 * 82.0) == green
  tab.type("Your word", "wheel")
  wait(1s)
  expect color_toward(tab, 5.1, 17.318 / 15.0 * 82.0) == red
  expect color_toward(tab, 4.43, 10.424 / 15.0 * 82.0) != green
}

test "the red circle is the form's own limit, and a fallen pot's arrow is red and beyond it" {
  set_time_limit(2m)
  tab = open_studio(wheel: free_pot(:bottle, "LIP"))
  tab.type("Your word", "clay")
  wait(1s)

  // The lean is 6.28 of 11, which is 46.8 on the dial. CLAY takes it to 12.68, which is 94.5.
  expect color_toward(tab, 2.31, 41.0) == cream and color_toward(tab, 2.31, 51.0) != cream
  expect color_toward(tab, 4.53, 94.5) == red
  play(tab, "clay")
  wait(1s)
  expect color_toward(tab, 4.53, 30.0) == red and color_toward(tab, 4.53, 88.0) == red
  expect color_toward(tab, 4.53, 98.0) != red
}

// A line of points through the figure above the red circle.
fn limit_label(form: Form) -> List<TestColor> {
  tab = open_studio(wheel: free_pot(form, ""))
  wait(1s)
  List.filled_by(12, step => color_toward(tab, 9.8 - 0.03 * F64(step), 96.0))
}

test "the red circle is labeled by the form" {
  set_time_limit(2m)
  vase = limit_label(:vase)
  expect limit_label(:vase) == vase and limit_label(:bowl) != vase
}

// A number with two digits reaches further to the side than one with a single digit.
fn has_wide_number(tab: BrowserTab, position: F64) -> Bool {
  scale = tab.bounding_box(css("#dial")).width / 360.0
  angle = (position - 1.0) * 3.14159265 / 6.0
  (x, y) = (185.3 - 168.0 * angle.cos(), 180.0 + 168.0 * angle.sin())
  [-4.0, -2.0, 0.0, 2.0, 4.0].any(
    down => tab.color_at(css("#dial"), x * scale, (y + down) * scale).a > 100
  )
}

test "the dial numbers its positions from 1, as the advice does" {
  tab = open_studio()
  wait(1s)
  expect has_wide_number(tab, 10.0) and not has_wide_number(tab, 9.0)
}

test "each position shows its topmost letter" {
  tab = open_studio(wheel: free_pot(:vase, "CLAY KILN WHEEL"))
  wait(1s)

  // The last L lies over the C at position 1, and is thinner.
  expect color_toward(tab, 1.0, 134.0 - 8.0) == laid_clay
  expect color_toward(tab, 1.0, 134.0 - 11.5) != laid_clay
  expect color_toward(tab, 9.0, 134.0 - 18.0) == laid_clay
}

test "held letters land after the last word, and heavy ones are fatter" {
  tab = open_studio()
  play(tab, "clay")
  tab.type("Your word", "mim")
  wait(2s)
  fat_lumps = [1, 2, 3, 4, 5, 6, 7, 8, 9, 10, 11, 12].filter(
    position => color_toward(tab, F64(position), 134.0 - 19.0) == fresh_clay
  )
  expect fat_lumps == [5, 7]

  // The mark for the start stands between the last letter and the next.
  expect color_toward(tab, 4.55, 134.0) == fresh_clay

  // The longest word goes all the way round, and ends with its N at position 4.
  tab.type("Your word", "construction")
  wait(1s)
  expect color_toward(tab, 4.0, 134.0 - 15.0) == fresh_clay
}

test "by eye, the dial shows the letters but no forecast" {
  tab = open_studio()
  tab.click("New pot")
  tab.click(role(:switch))
  tab.click("Start")
  tab.type("Your word", "clay")
  wait(1s)
  expect color_toward(tab, 3.0, 134.0 - 12.0) == fresh_clay
  expect color_toward(tab, 2.51, 11.711 / 15.0 * 82.0) != green
}
