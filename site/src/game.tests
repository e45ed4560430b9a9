import test_tabs { css }
import ./player { open_with, reading }

with test_tabs

test "Start again, in a tab that's behind, doesn't scrap a pot that has since been mended" {
  tab = open_with("vase", "CLAY WHEEL")
  mended = `{"wheel": {"words": ["CLAY", "KILN"], "mends": [4]}}`
  tab.store(:local, "studio", mended, is_heard: false)
  tab.click("Start again")
  tab.reload()
  expect reading(tab, "#height") == "8 of 120 letters"
}
