import test_tabs { BrowserTab, becomes_true, css }
import ./helpers { a_bowl, almost_a_vase, free_pot }
import ./player { open_studio, play, reading }

with test_tabs

fn is_honey(tab: BrowserTab, piece: Str) -> Bool {
  picture = css("{piece} canvas")
  box = tab.bounding_box(picture)
  color = tab.color_at(picture, box.width * 0.5, box.height * 0.78)
  color.a == 255 and color.r > color.g > color.b
}

test "finished pots go on the shelf, newest first, and only the one that's smashed leaves it" {
  set_time_limit(2m)
  tab = open_studio(wheel: free_pot(:bowl, a_bowl))
  tab.click("Honey")
  tab.click("Shelve it and make another")
  tab.double_click("Start")
  play(tab, a_bowl)
  tab.click("New pot")
  tab.click("Start")
  tab.reload()
  expect reading(tab, ".shelf h3") == "Celadon bowl no. 2 | Honey bowl no. 1"
  expect reading(tab, ".shelf li:last-child p") == "★★☆11 words, average lean 10.4, no hints"
  expect is_honey(tab, ".shelf li:last-child") and not is_honey(tab, ".shelf li:first-child")

  tab.click("Smash Honey bowl no. 1")
  tab.press("escape")
  expect tab.count(css(".shelf li")) == 2
  tab.click("Smash Honey bowl no. 1")
  tab.click("Smash it")
  expect reading(tab, ".shelf h3") == "Celadon bowl no. 2"
}

// Players' browsers hold saves like this one, so it has to go on reading the same.
const first_release_save = """
  \{"wheel": \{"form": "jar", "words": ["CLAY", "KILN"], "glaze": "celadon", "is_by_eye": true,
              "hints": [4], "mends": []},
   "shelf": [
     \{"number": 2, "recipe": \{"form": "bowl", "glaze": "cobalt", "is_by_eye": false,
       "words": ["ENCYCLOPEDIA", "PHOTOGRAPHER", "BUTTERSCOTCH", "BRILLIANT", "THUNDERSTORM"],
       "hints": [0, 12], "mends": []}},
     \{"number": 5, "recipe": \{"form": "bowl", "glaze": "porcelain", "is_by_eye": true,
       "words": ["MIRACLE", "CRUMBLE", "MAGNIFICENT", "CRESCENT", "CONSTRUCTION", "CATERPILLAR"],
       "hints": [], "mends": [7]}}],
   "shelved_count": 6}
  """

test "an old save opens as it was left, and each shelved pot shows its own words and grade" {
  set_time_limit(2m)
  tab = open_studio()
  tab.store(:local, "studio", first_release_save)
  tab.reload()
  expect reading(tab, "#lean") == "10.4 of 18 allowed"
  expect tab.texts(css(".shelf h3")) == ["Porcelain bowl no. 5", "Cobalt bowl no. 2"]
  expect tab.texts(css(".shelf li p")) == [
    "★☆☆6 words, average lean 16.2, no hints, 1 mend, made by eye",
    "★★★5 words, average lean 1.5, 2 hints",
  ]

  tab.click(css(".shelf li:last-child summary"))
  expect reading(tab, ".shelf li:last-child details")
    .ends_with("encyclopedia · photographer · butterscotch · brilliant · thunderstorm")

  tab.click("Picture of Porcelain bowl no. 5")
  expect becomes_true(5s, () => tab.downloads().size == 1)
  expect tab.downloads()[0].name == "porcelain-bowl.png"
}

test "an unfinished or collapsed pot isn't shelved" {
  (text, buttons): (Str, List<Text>) =
    each((almost_a_vase, ["New pot", "Start", "Scrap it"]), ("MAMMOTH", ["New pot", "Start"]))
  tab = open_studio(wheel: free_pot(:vase, text))
  for button in buttons { tab.click(button) }
  expect reading(tab, "#height") == "0 of 120 letters"
  expect tab.is_visible("A finished pot comes here when you start the next one.")
}

test "two tabs that both start a new pot shelve the finished one just once" {
  first = open_studio(wheel: free_pot(:bowl, a_bowl))
  second = open_studio()
  for tab in [first, second] { tab.click("New pot") }
  for tab in [first, second] { tab.click("Start") }
  expect reading(first, ".shelf h3") == "Celadon bowl no. 1"
}

test "a yes to smashing a pot that has already gone doesn't smash the next one" {
  set_time_limit(2m)
  first = open_studio(wheel: free_pot(:bowl, a_bowl))
  first.click("New pot")
  first.click("Start")
  second = open_studio()
  for tab in [first, second] { tab.click("Smash Celadon bowl no. 1") }
  first.click("Smash it")
  play(first, a_bowl)
  first.click("New pot")
  first.click("Start")
  second.click("Smash it")
  expect reading(first, ".shelf h3") == "Celadon bowl no. 2"
  expect reading(second, ".shelf h3") == "Celadon bowl no. 2"
}

test "a save that can't be read gives a fresh pot, and is put aside" {
  save = each(
    `{"wheel": 7`,
    `{"shelf": [{"number": 1, "recipe": {}}, {"number": 1, "recipe": {}}], "shelved_count": 1}`,
  )
  tab = open_studio()
  tab.store(:local, "studio", save)
  tab.reload()
  play(tab, "clay")
  expect reading(tab, "#lean b") == "11.7"
  expect tab.stored(:local, "studio.unread") == save
}

test "the player is told when a save can't be read, before a move replaces it" {
  tab = open_studio()
  tab.store(:local, "studio", first_release_save.replace("cobalt", "tenmoku"))
  tab.reload()
  expect tab.has_text(css("body"), "Your saved pots couldn’t be read")
}

test "however a save is damaged, its shelf either shows or is said to be unreadable" {
  set_time_limit(2m)
  tab = open_studio()
  damages = [
    ("porcelain", "tenmoku"), ("jar", "teapot"), ("CLAY", "CLAYY"), ("[7]", "7"), ("[7]", "[-7]"),
    (": 5", ": 2"), (": 6}", ": 4}"), (": 6}", ": 6"), ("shelved_count", "count"),
    ("hints", "tips"),
  ]
  for (sound, damaged) in damages {
    tab.store(:local, "studio", first_release_save.replace(sound, damaged))
    tab.reload()
    is_told = tab.has_text(css("body"), "Your saved pots couldn’t be read")
    expect tab.count(css(".shelf li")) == if is_told { 0 } else { 2 }
  }
}

test "a tab that's open when the save becomes unreadable says so, and keeps the pots that it had" {
  tab = open_studio()
  tab.store(:local, "studio", first_release_save)
  tab.store(:local, "studio", "\{")
  expect tab.has_text(css("body"), "Your saved pots couldn’t be read")
  tab.click("Hint")
  tab.reload()
  expect tab.count(css(".shelf li")) == 2 and tab.stored(:local, "studio.unread") == "\{"
}
