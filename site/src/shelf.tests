import test_tabs { BrowserTab, css }
import ./helpers { a_bowl, almost_a_vase, free_pot }
import ./player { open_studio, play, reading }

with test_tabs

fn is_honey(tab: BrowserTab, piece: Str) -> Bool {
  picture = css("{piece} canvas")
  box = tab.bounding_box(picture)
  color = tab.color_at(picture, box.width * 0.5, box.height * 0.78)
  color.a == 255 and color.r > color.g > color.b
}

test "finished pots go on the shelf, newest first, and only the one that's smashed leaves it" {
  set_time_limit(2m)
  tab = open_studio(wheel: free_pot(:bowl, a_bowl))
  tab.click("Honey")
  tab.click("Shelve it and make another")
  tab.double_click("Start")
  play(tab, a_bowl)
  tab.click("New pot")
  tab.click("Start")
  tab.reload()
  expect reading(tab, ".shelf h3") == "Celadon bowl no. 2 | Honey bowl no. 1"
  expect reading(tab, ".shelf li:last-child p") == "★★☆11 words, average lean 10.4, no hints"
  expect is_honey(tab, ".shelf li:last-child") and not is_honey(tab, ".shelf li:first-child")

  tab.click("Smash Honey bowl no. 1")
  tab.press("escape")
  expect tab.count(css(".shelf li")) == 2
  tab.click("Smash Honey bowl no. 1")
  tab.click("Smash it")
  expect reading(tab, ".shelf h3") == "Celadon bowl no. 2"
}

test "an unfinished or collapsed pot isn't shelved" {
  (text, buttons): (Str, List<Text>) =
    each((almost_a_vase, ["New pot", "Start", "Scrap it"]), ("MAMMOTH", ["New pot", "Start"]))
  tab = open_studio(wheel: free_pot(:vase, text))
  for button in buttons { tab.click(button) }
  expect reading(tab, "#height") == "0 of 120 letters"
  expect tab.is_visible("A finished pot comes here when you start the next one.")
}

test "two tabs that both start a new pot shelve the finished one just once" {
  first = open_studio(wheel: free_pot(:bowl, a_bowl))
  second = open_studio()
  for tab in [first, second] { tab.click("New pot") }
  for tab in [first, second] { tab.click("Start") }
  expect reading(first, ".shelf h3") == "Celadon bowl no. 1"
}

test "a yes to smashing a pot that has already gone doesn't smash the next one" {
  set_time_limit(2m)
  first = open_studio(wheel: free_pot(:bowl, a_bowl))
  first.click("New pot")
  first.click("Start")
  second = open_studio()
  for tab in [first, second] { tab.click("Smash Celadon bowl no. 1") }
  first.click("Smash it")
  play(first, a_bowl)
  first.click("New pot")
  first.click("Start")
  second.click("Smash it")
  expect reading(first, ".shelf h3") == "Celadon bowl no. 2"
  expect reading(second, ".shelf h3") == "Celadon bowl no. 2"
}
