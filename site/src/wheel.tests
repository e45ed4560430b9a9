import test_tabs { BrowserTab, TestColor, css, wait }
import ./helpers { almost_a_vase, free_pot, start_of }
import ./player { open_studio, play, scene_colors }

with test_tabs

fn has_clay_at(tab: BrowserTab, y: Int) -> Bool {
  scene_colors(tab, [280, 300, 320], [y]).any(color => color.a == 255 and color.r > color.b + 30)
}

fn wall(tab: BrowserTab) -> List<TestColor> {
  scene_colors(tab, [230, 260, 300, 340, 370], [500, 520, 540])
}

test "the pot rises with its words" {
  tab = open_studio()
  wait(1s)
  expect not has_clay_at(tab, 440)
  play(tab, start_of(:vase, 9))
  wait(5s)
  expect has_clay_at(tab, 440) and not has_clay_at(tab, 300)
}

test "the wheel spins, but for those who prefer stillness it only turns when it's dragged" {
  set_time_limit(2m)
  tab = open_studio(is_still: false)
  play(tab, "clay kiln wheel")
  wait(2s)
  spinning = wall(tab)
  wait(1s)
  expect wall(tab) != spinning

  tab.set_reduced_motion(true)
  wait(1s)
  still = wall(tab)
  tab.point_at(css("#wheel"), 100.0, 100.0)
  tab.point_at(css("#wheel"), 200.0, 100.0)
  wait(1s)
  expect wall(tab) == still

  tab.pointer_down()
  tab.point_at(css("#wheel"), 350.0, 100.0)
  tab.pointer_up()
  wait(1s)
  expect wall(tab) != still
}

test "the keyboard can turn a pot that's standing still" {
  tab = open_studio(wheel: free_pot(:vase, "CLAY KILN WHEEL"))
  wait(1s)
  front = wall(tab)
  tab.press_in("New pot", "tab")
  tab.press("right")
  wait(1s)
  expect wall(tab) != front
}

// On the wheel's edge, a number with two digits reaches further to the side than one with one.
fn has_wide_number_in_front(tab: BrowserTab) -> Bool {
  wait(1s)
  scene_colors(tab, [295], [666, 668, 670, 672, 674]).any(color => color.r > 170)
}

test "at every stage, each arrow key takes the wheel all the way round, a position at a time" {
  set_time_limit(2m)
  tab = open_studio(
    wheel: free_pot(:vase, each("CLAY KILN", "CLAY WHEEL", "{almost_a_vase} GLAZE"))
  )
  tab.press_in("New pot", "tab")

  // Position 4 starts in front.
  for (key, positions) in [
    ("left", [5, 6, 7, 8, 9, 10, 11, 12, 1, 2, 3, 4]),
    ("right", [3, 2, 1, 12, 11, 10, 9, 8, 7, 6, 5, 4]),
  ] {
    for position in positions {
      tab.press(key)
      expect has_wide_number_in_front(tab) == (position >= 10)
    }
  }
}

test "a collapsed pot slumps, and stands again when it's mended" {
  tab = open_studio(wheel: free_pot(:vase, "{almost_a_vase} MAMMOTH"))
  wait(1s)
  expect has_clay_at(tab, 500) and not has_clay_at(tab, 250)
  tab.click("Mend it")
  wait(1s)
  expect has_clay_at(tab, 250)
}

// A line of points across the first turn, where its third and fourth letters meet.
pub fn first_turn(tab: BrowserTab) -> List<TestColor> {
  wait(1s)
  scene_colors(tab, List.filled_by(24, step => 250 + 3 * step), [574])
}

test "the pot shows its own letters" {
  set_time_limit(2m)

  // D and N weigh the same, so only the lettering tells these pots apart.
  tab = open_studio(wheel: free_pot(:bowl, "LEAD"))
  with_d = first_turn(tab)
  expect first_turn(open_studio(wheel: free_pot(:bowl, "LEAD"))) == with_d
  expect first_turn(open_studio(wheel: free_pot(:bowl, "LEAN"))) != with_d
}

// A line of points across the front of the second turn, where its fourth letter is.
pub fn second_turn(tab: BrowserTab) -> List<TestColor> {
  wait(1s)
  scene_colors(tab, List.filled_by(12, step => 286 + 3 * step), [540])
}

test "a later word's letters are on the pot too, each in its own place" {
  set_time_limit(2m)

  // N and R weigh the same, and each is its pot's sixteenth letter.
  with_n = second_turn(open_studio(wheel: free_pot(:bowl, "LIP LIFT CLAY CHAIN")))
  expect second_turn(open_studio(wheel: free_pot(:bowl, "LIP LIFT CLAY CHAIN"))) == with_n
  expect second_turn(open_studio(wheel: free_pot(:bowl, "LIP LIFT CLAY CHAIR"))) != with_n
}

test "the word that's being tried floats where it would be laid" {
  set_time_limit(2m)
  tab = open_studio(wheel: free_pot(:bowl, "LIP LIFT CLAY"))
  (bare, foot) = (second_turn(tab), first_turn(tab))
  tab.type("Your word", "chain")
  expect second_turn(tab) != bare and first_turn(tab) == foot
}

test "each of WHEELBARROW's eleven letters is inked on a bead of its own" {
  set_time_limit(2m)
  tab = open_studio(wheel: free_pot(:vase, start_of(:vase, 10)))
  tab.resize(1280, 800)
  tab.type("Your word", "wheelbarrow")
  wait(1s)

  // These are from a picture in which all eleven could be read.
  middles = [
    (438, 310), (420, 256), (370, 216), (300, 202), (230, 216), (179, 256),
    (161, 310), (179, 365), (230, 405), (300, 419), (370, 405),
  ]
  for (x, y) in middles {
    across = scene_colors(tab, List.filled_by(11, step => x - 10 + 2 * step), [y])
    expect across.any(color => color.a == 255 and color.r < 130)
    expect scene_colors(tab, [x], [y - 13, y + 13]).all(color => color.a == 255 and color.r > 200)
  }
}

test "a mend leaves a seam of gold" {
  set_time_limit(2m)
  tab = open_studio(wheel: free_pot(:vase, "LIP MAMMOTH"))
  expect not first_turn(tab).any(is_gold)
  tab.click("Mend it")
  play(tab, "lift")
  expect first_turn(tab).any(is_gold)
}

pub fn is_gold(color: TestColor) -> Bool { color.r > 220 and color.g > 170 and color.b < 120 }
