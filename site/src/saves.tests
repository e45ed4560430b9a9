// How the page saves and loads its pots. bests.tests has the same for the book.
import test_tabs { BrowserTab, becomes_true, css }
import ./examples { example }
import ./helpers { breakfast, free_pot, two_in_6 }
import ./player { bests, choose_new, open_entries, open_studio, play, reading, save_with }
import ./recipe { Recipe }

with test_tabs

test "the pot outlasts a reload, and two tabs work on the same one" {
  first = open_studio()
  second = open_studio()
  second.type("Your word", "clay")
  play(first, "clay")
  second.click("Coil it")
  expect reading(second, "#verdict") == "CLAY is already in this pot."
  play(second, "kiln")
  first.reload()
  expect reading(first, "#lean") == "10.4 of 15 allowed"
}

test "a hint and a mend are saved in just this text, and still count once it's read back" {
  set_time_limit(2m)
  tab = open_studio()
  play(tab, "lip")
  tab.click("Hint")
  expect tab.value("Your word") == "WATERCOLOR"
  play(tab, "lift mummy")
  tab.click("Mend it")
  tab.click("Take back")
  expect tab.stored(:local, "studio")
    == `{"wheel":{"form":"vase","words":["LIP"],"glaze":"celadon","is_by_eye":false,"hints":[3],`
      + `"mends":[7],"words_at_hints":[["LIP"]],"seams_left":[]},"shelf":[],"shelved_count":0}`

  tab.reload()
  tab.click("Hint")
  play(tab, example(:vase).words[1..].join(" "))
  expect reading(tab, "#outcome") == "27 words, average lean 8.7, 1 hint, 1 mend"
}

// Saves from older releases.

// Players' browsers hold saves like this one, so it has to go on reading the same.
const first_release_save = """
  \{"wheel": \{"form": "jar", "words": ["CLAY", "KILN"], "glaze": "celadon", "is_by_eye": true,
              "hints": [4], "mends": []},
   "shelf": [
     \{"number": 2, "recipe": \{"form": "bowl", "glaze": "cobalt", "is_by_eye": false,
       "words": ["ENCYCLOPEDIA", "PHOTOGRAPHER", "BUTTERSCOTCH", "BRILLIANT", "THUNDERSTORM"],
       "hints": [0, 12], "mends": []}},
     \{"number": 5, "recipe": \{"form": "bowl", "glaze": "porcelain", "is_by_eye": true,
       "words": ["MIRACLE", "CRUMBLE", "MAGNIFICENT", "CRESCENT", "CONSTRUCTION", "CATERPILLAR"],
       "hints": [], "mends": [7]}}],
   "shelved_count": 6}
  """

test "an old save opens as it was left, and each shelved pot shows its own words and grade" {
  set_time_limit(2m)
  tab = open_studio()
  tab.store(:local, "studio", first_release_save)
  tab.reload()
  expect reading(tab, "#lean") == "10.4 of 18 allowed"
  expect tab.texts(css(".shelf h3")) == ["Porcelain bowl no. 5", "Cobalt bowl no. 2"]
  expect tab.texts(css(".shelf li p")) == [
    "★☆☆6 words, average lean 16.2, no hints, 1 mend, made by eye",
    "★★★5 words, average lean 1.5, 2 hints",
  ]

  tab.click(css(".shelf li:last-child summary"))
  expect reading(tab, ".shelf li:last-child details")
    .ends_with("encyclopedia · photographer · butterscotch · brilliant · thunderstorm")

  tab.click("Picture of Porcelain bowl no. 5")
  expect becomes_true(5s, () => tab.downloads().size == 1)
  expect tab.downloads()[0].name == "porcelain-bowl.png"
}

test "a save from before commissions has free pots, even a bowl with HONEY and CREAM" {
  set_time_limit(2m)
  bowl = json.fill(`{"form": "bowl", "words": ?}`, breakfast(two_in_6).words)
  tab = open_studio()
  pieces = "[\{\"number\": 1, \"recipe\": {bowl}}]"
  tab.store(:local, "studio", "\{\"wheel\": {bowl}, \"shelf\": {pieces}, \"shelved_count\": 1}")
  tab.reload()
  expect reading(tab, ".ending h2") == "A steady bowl" and tab.count(css(".shelf li")) == 1
  expect not tab.has_text(css("body"), "Breakfast")
  choose_new(tab, "Bowl")
  expect open_entries(tab) == "Breakfast Market" and bests(tab)[1] == "Not filled yet"
}

test "a save from before Take back keeps its hints for the words that they were on" {
  set_time_limit(2m)
  tab = open_studio()
  old_save = `{"wheel":{"form":"bowl","words":["HONEY","CREAM"],"hints":[5,10],"mends":[10],`
    + `"commission":{"entry":"breakfast"}}}`
  tab.store(:local, "studio", old_save)
  tab.reload()
  expect reading(tab, "#allowance") == "1 hint and no mends left"
  tab.click("Take back")
  tab.reload()
  expect_hint(tab, "GINGER", "1 hint")
  play(tab, "table")
  expect_hint(tab, "ARCHITECTURE", "no hints")
  tab.click("Take back")
  play(tab, "cream")
  expect_hint(tab, "ILL", "no hints")
}

fn expect_hint(tab: BrowserTab, word: Str, left: Str) {
  tab.click("Hint")
  expect tab.value("Your word") == word
  expect reading(tab, "#allowance") == "{left} and no mends left"
}

// Saves that can't be read.

test "a save that can't be read gives a fresh pot, and is put aside" {
  save = each(
    `{"wheel": 7`,
    `{"shelf": [{"number": 1, "recipe": {}}, {"number": 1, "recipe": {}}], "shelved_count": 1}`,
  )
  tab = open_studio()
  tab.store(:local, "studio", save)
  tab.reload()
  play(tab, "clay")
  expect reading(tab, "#lean b") == "11.7"
  expect tab.stored(:local, "studio.unread") == save
}

test "the player is told when a save can't be read, before a move replaces it" {
  tab = open_studio()
  tab.store(:local, "studio", first_release_save.replace("cobalt", "tenmoku"))
  tab.reload()
  expect tab.has_text(css("body"), "Your saved pots couldn’t be read")
}

test "however a save is damaged, its shelf either shows or is said to be unreadable" {
  set_time_limit(2m)
  tab = open_studio()
  damages = [
    ("porcelain", "tenmoku"), ("jar", "teapot"), ("CLAY", "CLAYY"), ("[7]", "7"), ("[7]", "[-7]"),
    (": 5", ": 2"), (": 6}", ": 4}"), (": 6}", ": 6"), ("shelved_count", "count"),
    ("hints", "tips"),
  ]
  for (sound, damaged) in damages {
    tab.store(:local, "studio", first_release_save.replace(sound, damaged))
    tab.reload()
    is_told = tab.has_text(css("body"), "Your saved pots couldn’t be read")
    expect tab.count(css(".shelf li")) == if is_told { 0 } else { 2 }
  }
}

test "a tab that's open when the save becomes unreadable says so, and keeps the pots that it had" {
  tab = open_studio()
  tab.store(:local, "studio", first_release_save)
  tab.store(:local, "studio", "\{")
  expect tab.has_text(css("body"), "Your saved pots couldn’t be read")
  tab.click("Hint")
  tab.reload()
  expect tab.count(css(".shelf li")) == 2 and tab.stored(:local, "studio.unread") == "\{"
}

// Saves that fail.

test "the game goes on when nothing can be saved" {
  tab = open_studio()
  tab.set_storage_full(true)
  play(tab, "clay kiln")
  expect reading(tab, "#lean b") == "10.4"
}

test "a tab that can't save isn't taken to be behind" {
  tab = open_studio(wheel: free_pot(:vase, "CLAY"))
  tab.set_storage_full(true)
  play(tab, "kiln mammoth")
  tab.click("Mend it")
  expect reading(tab, "#height") == "8 of 120 letters"
  play(tab, "mammoth")
  tab.click("Start again")
  tab.click("Scrap it")
  expect reading(tab, "#height") == "0 of 120 letters"
}

test "a tab that failed to save, and was overtaken, says so and saves no pot until it's reloaded" {
  set_time_limit(2m)
  tab = open_studio(wheel: free_pot(:vase, "LIP"))
  tab.set_storage_full(true)
  play(tab, "lift")
  tab.set_storage_full(false)
  tab.store(:local, "studio", save_with(Recipe { words: ["CLAY"] }))
  play(tab, "fire")
  expect tab.stored(:local, "studio") == save_with(Recipe { words: ["CLAY"] })
  expect tab.has_text(css("body"), "Your changes couldn't be saved")
  tab.reload()
  play(tab, "kiln")
  expect tab.stored(:local, "studio") == save_with(Recipe { words: ["CLAY", "KILN"] })
  expect not tab.has_text(css("body"), "Your changes couldn't be saved")
}
