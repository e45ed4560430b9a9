import test_tabs { css }
import ./helpers { all_but_cream, breakfast, made_for }
import ./player { choose_new, open_studio, order, play, reading }
import ./recipe { Recipe }

with test_tabs

test "each missing word is forecast for now, or for straight after the word in hand" {
  tab = open_studio(wheel: breakfast(""))
  expect reading(tab, ".order h2") == "Breakfast"
  (now, after) = ("if played now.", "straight after")
  cases: List<(Text, Text, Text)> = [
    ("", "HONEY 19.5 stands | CREAM 20.4 topples", now),
    ("lip", "HONEY 19.4 stands | CREAM 17.9 stands", "{after} LIP."),
    ("honey", "HONEY 19.5 stands | CREAM 3.1 stands", "{after} HONEY."),
    ("mummy", "HONEY 19.5 stands | CREAM 20.4 topples", now),
    ("lipp", "HONEY 19.5 stands | CREAM 20.4 topples", now),
  ]
  for (typed, shown, when) in cases {
    tab.type("Your word", typed)
    expect order(tab) == shown
    expect reading(tab, "#outlook") == "The lean that each would leave {when}"
    expect tab.count(css(".order .danger")) == if shown.ends_with("topples") { 1 } else { 0 }
  }
}

test "a daily commission is headed by its date, even a leap day" {
  tab = open_studio()
  tab.store(:local, "studio", `{"wheel":{"form":"bottle","commission":{"daily":"2028-02-29"}}}`)
  expect reading(tab, ".order h2") == "February 29, 2028"
  expect order(tab) == "ANCHOR 21.0 topples | GOBLIN 18.0 topples | COPPER 17.4 topples"
}

test "by eye, the ordered words have no figure and no warning of toppling" {
  tab = open_studio(wheel: Recipe { ..breakfast(""), is_by_eye: true })
  for typed in ["", "lip", "cream", "mummy"] {
    tab.type("Your word", typed)
    expect order(tab) == "HONEY | CREAM" and tab.count(css("main .danger")) == 0
    expect reading(tab, "#outlook") == "Place every word before the top."
  }
}

test "a click takes a missing word in hand, and it's ticked once it's placed" {
  tab = open_studio(wheel: breakfast(""))
  tab.click(css(".order li:first-child button"))
  expect tab.value("Your word") == "HONEY" and reading(tab, "#height") == "0 of 48 letters"
  tab.press("enter")
  expect order(tab) == "HONEY placed | CREAM 3.1 stands"
}

test "the page says which words a finishing word would leave out, even by eye" {
  is_by_eye = each(false, true)
  tab = open_studio(wheel: Recipe { ..breakfast(all_but_cream), is_by_eye })
  expect reading(tab, "#height") == "43 of 48 letters"
  before = order(tab)
  tab.type("Your word", "wheel")
  expect reading(tab, "#outlook") == "WHEEL would reach the top and leave out CREAM."
  expect order(tab) == before
  for harmless in ["cream", "tilt", "table"] {
    tab.type("Your word", harmless)
    expect tab.count(css("#outlook .warning")) == 0
  }

  // CINNAMON would topple the pot, which by eye mustn't show.
  tab.type("Your word", "cinnamon")
  expect tab.count(css("#outlook .warning")) == if is_by_eye { 1 } else { 0 }
}

test "an ordered word that topples the pot isn't ticked, even at the top" {
  tab = open_studio(wheel: breakfast(all_but_cream))
  play(tab, "tilt cream")
  expect reading(tab, "#height") == "52 letters" and reading(tab, "#lean b") == "22.1"
  expect order(tab) == "HONEY placed | CREAM" and tab.stored(:local, "book") is none
}

test "a commission gives three hints, and no more after a reload or in a second tab" {
  set_time_limit(2m)
  tab = open_studio(wheel: made_for(:entry(:market), ""))
  expect reading(tab, "#allowance") == "3 hints and 1 mend left"
  hints = [("ENCYCLOPEDIA", "2 hints"), ("PHOTOGRAPHER", "1 hint"), ("BUTTERSCOTCH", "no hints")]
  for (word, left) in hints {
    for _ in 0..2 {
      tab.type("Your word", "")
      tab.click("Hint")
      expect tab.value("Your word") == word
      expect reading(tab, "#allowance") == "{left} and 1 mend left"
    }

    tab.press("enter")
  }

  expect reading(tab, "#height") == "36 of 48 letters" and tab.is_disabled("Hint")
  tab.reload()
  expect tab.is_disabled("Hint") and open_studio().is_disabled("Hint")
}

test "a free bowl gives a fourth hint" {
  words = made_for(:entry(:market), "ENCYCLOPEDIA PHOTOGRAPHER BUTTERSCOTCH").words
  tab = open_studio(wheel: Recipe { form: :bowl, words, hints: [0, 12, 24] })
  tab.click("Hint")
  expect tab.value("Your word") == "BRILLIANT" and tab.count(css(".order")) == 0
}

test "a commission gives one mend, and Start again begins it afresh" {
  set_time_limit(2m)
  tab = open_studio()
  choose_new(tab, "Breakfast")
  tab.click("Hint")
  play(tab, "cream")
  expect order(tab) == "HONEY | CREAM"
  tab.click("Mend it")
  expect reading(tab, "#allowance") == "2 hints and no mends left"
  play(tab, "honey cream mummy")
  expect reading(tab, "#height") == "15 of 48 letters" and reading(tab, "#lean b") == "24.5"
  tab.reload()
  expect order(tab) == "HONEY placed | CREAM placed"
  expect tab.texts(css(".ending button")) == ["Start again"]
  tab.click("Start again")
  expect tab.is_visible("Scrap this bowl?")
  tab.click("Scrap it")
  expect reading(tab, "#height") == "0 of 48 letters"
  expect order(tab) == "HONEY 19.5 stands | CREAM 20.4 topples"
  expect reading(tab, "#allowance") == "3 hints and 1 mend left"
}
