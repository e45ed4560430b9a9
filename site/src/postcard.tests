import test_tabs { becomes_true }
import ./player { almost_a_vase, open_with }

with test_tabs

test "a pot's picture can be saved from the wheel, and is the same from the shelf" {
  set_time_limit(2m)
  tab = open_with("vase", "{almost_a_vase} GLAZE")
  tab.click("Oxblood")
  tab.click("Save a picture")
  expect becomes_true(5s, () => tab.downloads().size == 1)
  tab.click("Shelve it and make another")
  tab.click("Start")
  tab.click("Picture of Oxblood vase no. 1")
  expect becomes_true(5s, () => tab.downloads().size == 2)

  files = tab.downloads()
  expect files[0].name == "oxblood-vase.png" and files[0].body[1..4] == "PNG".bytes
  expect files[0].body == files[1].body
}
