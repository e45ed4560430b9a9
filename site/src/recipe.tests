import ./helpers { all_but_cream, breakfast, pot_of, two_in_6 }

test "saved words count only as far as the rules allow" {
  var recipe = Recipe { words: ["CLAY", each("CLAY", "QQQ"), "KILN"] }
  expect recipe.pot().clay.letters == "CLAY".bytes
  expect recipe.add("TILT")
  expect recipe.words == ["CLAY", "TILT"]
}

test "a refused word changes nothing" {
  var recipe = Recipe { words: ["CLAY"] }
  expect not recipe.add("CLAY") and recipe.words == ["CLAY"]
}

test "only a collapsed pot can be mended, so mending twice takes off one word" {
  var recipe = Recipe { words: ["CLAY", "WHEEL"] }
  recipe.mend()
  recipe.mend()
  expect recipe.words == ["CLAY"] and recipe.mends == [4]
}

test "saved words stop counting at a collapse, and a mend doesn't bring them back" {
  var recipe = Recipe { words: ["CLAY", "WHEEL", "KILN"] }
  expect recipe.pot().words() == ["CLAY", "WHEEL"] and not recipe.add("TILT")
  recipe.mend()
  expect recipe.words == ["CLAY"]
}

test "a pot that its first word topples is mended to a bare wheel" {
  var recipe = Recipe { words: ["MAMMOTH"] }
  recipe.mend()
  expect recipe.pot() == Pot(:vase) and recipe.mends == [0]
}

test "a commission is filled by a finished pot with all its words, in any order" {
  (text, missing, is_filled) = each(
    ("", "HONEY CREAM", false),
    ("CREAM", "HONEY CREAM", false),
    ("HONEY CREAM", "", false),
    ("HONEY CREAM MUMMY", "", false),
    (two_in_6, "", true),
    ("LIP CREAM LILY HONEY", "", false),
    ("{all_but_cream} CREAM", "", true),
    ("{all_but_cream} WHEEL", "CREAM", false),
    ("{all_but_cream} TILT CREAM", "CREAM", false),
  )
  recipe = breakfast(text)
  expect Commission.entry(:breakfast).missing_from(recipe.pot()).join(" ") == missing
  expect recipe.is_filled() == is_filled
}

test "the right words fill nothing on a free pot, on another order, or past the allowance" {
  filled = Recipe { ..breakfast(two_in_6), hints: [0, 5, 10], mends: [5] }
  expect filled.is_filled()
  expect not Recipe { ..filled, commission: none }.is_filled()
  expect not Recipe { ..filled, commission: :entry(:market) }.is_filled()
  expect not Recipe { ..filled, hints: [0, 5, 10, 20] }.is_filled()
  expect not Recipe { ..filled, mends: [5, 5] }.is_filled()
}

test "a commission allows three hints, and asking again on the same words is free" {
  var recipe = breakfast("")
  for word in ["HONEY", "CREAM", "APT"] {
    for _ in 0..2 {
      expect recipe.allows_hint()
      recipe.count_hint()
    }

    expect recipe.add(word)
  }

  recipe.count_hint()
  expect not recipe.allows_hint() and recipe.hints == [0, 5, 10]
  expect Recipe { ..recipe, commission: none }.allows_hint()
}

test "a hint on other words of the same height is a new hint" {
  var recipe = breakfast("HONEY")
  for word in ["HONEY", "TABLE", "HONEY", "STILL", "LIGHT"] {
    recipe.words = [word]
    expect recipe.allows_hint() == (word != "LIGHT")
    recipe.count_hint()
  }

  expect recipe.hints == [5, 5, 5] and recipe.hinted_words() == [["HONEY"], ["TABLE"], ["STILL"]]
}

test "in a save that has only the heights of its hints, those tell which words had one" {
  var recipe = Recipe { ..breakfast("HONEY CREAM"), hints: [0, 5, 10] }
  expect recipe.hinted_words() == [[], ["HONEY"], ["HONEY", "CREAM"]] and recipe.allows_hint()
  expect recipe.add("APT") and not recipe.allows_hint()
}

test "a commission allows one mend" {
  var recipe = breakfast("CREAM")
  recipe.mend()
  expect recipe.words.is_empty() and recipe.add("CREAM")
  recipe.mend()
  expect recipe.words == ["CREAM"] and recipe.mends == [0]
}

test "taking back leaves the pot of the words before the last, down to the bare wheel" {
  var recipe = Recipe { words: ["LIP", "LIFT", "MUMMY"] }
  for left in ["LIP LIFT", "LIP", ""] {
    expect recipe.allows_take_back()
    recipe.take_back()
    expect recipe.pot() == pot_of(:vase, left) and recipe.words.join(" ") == left
  }

  expect not recipe.allows_take_back() and recipe.mends.is_empty() and recipe.seams().is_empty()
}

test "nothing is taken back from a bare wheel, a finished pot or a collapsed commission" {
  before = each(
    Recipe {},
    breakfast(two_in_6),
    Recipe { ..breakfast(two_in_6), commission: none },
    breakfast("HONEY CREAM MUMMY"),
    Recipe { ..breakfast("HONEY CREAM MUMMY"), mends: [0] },
  )
  var recipe = copy before
  recipe.take_back()
  expect recipe == before and not recipe.allows_take_back()
}

test "taking back goes by the words that count, and brings back none that were refused" {
  var recipe = Recipe { words: ["LIP", "LIFT", each("LIP", "QQQ"), "FIRE"] }
  recipe.take_back()
  expect recipe.words == ["LIP"]
}

test "a seam goes with the word that it ends, and a later mend there makes a new one" {
  var recipe = Recipe { words: ["LIP", "LIFT", "FIRE"], mends: [0, 3, 7, 7] }
  recipe.take_back()
  expect recipe.seams() == [0, 3, 7, 7]
  recipe.take_back()
  expect recipe.add("LIFT") and recipe.seams() == [0, 3]
  expect recipe.add("MUMMY")
  recipe.mend()
  expect recipe.seams() == [0, 3, 7]
  for _ in 0..2 { recipe.take_back() }
  expect recipe.seams() == [0] and recipe.mends == [0, 3, 7, 7, 7]
}

test "taking back gives a commission no hint or mend, even in a save that has only heights" {
  var recipe = Recipe { ..breakfast("HONEY CREAM"), hints: [0, 5, 10], mends: [10] }
  recipe.take_back()
  expect recipe.allows_hint() and not recipe.allows_mend() and recipe.seams().is_empty()
  expect recipe.add("TABLE") and not recipe.allows_hint()
  recipe.take_back()
  expect recipe.add("CREAM") and recipe.allows_hint()
  recipe.count_hint()
  expect recipe.hints == [0, 5, 10] and recipe.mends == [10]
}
