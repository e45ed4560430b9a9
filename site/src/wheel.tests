import test_tabs { BrowserTab, TestColor, css, wait }
import ./player { open_studio, play, scene_colors }

with test_tabs

fn has_clay_at(tab: BrowserTab, y: Int) -> Bool {
  scene_colors(tab, [280, 300, 320], [y]).any(color => color.a == 255 and color.r > color.b + 30)
}

fn wall(tab: BrowserTab) -> List<TestColor> {
  scene_colors(tab, [230, 260, 300, 340, 370], [500, 520, 540])
}

test "the pot rises with its words" {
  tab = open_studio()
  wait(1s)
  expect not has_clay_at(tab, 440)
  play(tab, "lip lift fire tall little tilt clay wheel hand")
  wait(5s)
  expect has_clay_at(tab, 440) and not has_clay_at(tab, 300)
}

test "the wheel spins, but for those who prefer stillness it only turns when it's dragged" {
  set_time_limit(2m)
  tab = open_studio(is_still: false)
  play(tab, "clay kiln wheel")
  wait(2s)
  spinning = wall(tab)
  wait(1s)
  expect wall(tab) != spinning

  tab.set_reduced_motion(true)
  wait(1s)
  still = wall(tab)
  tab.point_at(css("#wheel"), 100.0, 100.0)
  tab.point_at(css("#wheel"), 200.0, 100.0)
  wait(1s)
  expect wall(tab) == still

  tab.pointer_down()
  tab.point_at(css("#wheel"), 350.0, 100.0)
  tab.pointer_up()
  wait(1s)
  expect wall(tab) != still
}
