import test_tabs { BrowserTab, becomes_true }
import ./helpers { all_but_last, almost_a_vase, breakfast, free_pot, two_in_6 }
import ./player { open_studio }

with test_tabs

test "a pot's picture can be saved from the wheel, and is the same from the shelf" {
  set_time_limit(2m)
  tab = open_studio(wheel: free_pot(:vase, "{almost_a_vase} GLAZE"))
  tab.click("Oxblood")
  tab.click("Save a picture")
  expect becomes_true(5s, () => tab.downloads().size == 1)
  tab.click("Shelve it and make another")
  tab.click("Start")
  tab.click("Picture of Oxblood vase no. 1")
  expect becomes_true(5s, () => tab.downloads().size == 2)

  files = tab.downloads()
  expect files[0].name == "oxblood-vase.png" and files[0].body[1..4] == "PNG".bytes
  expect files[0].body == files[1].body
}

// The tabs of a browser share its downloads.
fn save_picture(tab: BrowserTab) -> List<u8> {
  count = tab.downloads().size
  tab.click("Save a picture")
  expect becomes_true(5s, () => tab.downloads().size == count + 1)
  tab.downloads()[count].body
}

test "the picture has the pot's glaze, and spells out even the words that are round the back" {
  set_time_limit(2m)

  // BADGER and BARBER weigh the same, letter for letter, and differ only on the far side.
  start = all_but_last(:bowl)
  badger = save_picture(open_studio(wheel: free_pot(:bowl, "{start} BADGER")))
  tab = open_studio(wheel: free_pot(:bowl, "{start} BARBER"))
  barber = save_picture(tab)
  tab.click("Cobalt")
  expect barber != badger and save_picture(tab) != barber
}

test "the picture tells a free pot from one that filled its commission, and one that didn't" {
  set_time_limit(2m)
  filled = breakfast(two_in_6)
  recipes = [
    filled,
    Recipe { ..filled, commission: none },
    Recipe { ..filled, commission: :entry(:market) },
  ]
  expect Set.of(recipes.map(recipe => save_picture(open_studio(wheel: recipe)))).size == 3
}
