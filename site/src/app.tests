import test_tabs
import ./player { open_studio }

with test_tabs

test "the sound stays off once it's turned off" {
  tab = open_studio()
  expect tab.attribute("Sound", "aria-pressed") == "true"
  tab.click("Sound")
  tab.reload()
  expect tab.attribute("Sound", "aria-pressed") == "false"
}
