test "saved words count only as far as the rules allow" {
  var recipe = Recipe { words: ["CLAY", each("CLAY", "QQQ"), "KILN"] }
  expect recipe.pot().clay.letters == "CLAY".bytes
  expect recipe.add("TILT")
  expect recipe.words == ["CLAY", "TILT"]
}

test "a refused word changes nothing" {
  var recipe = Recipe { words: ["CLAY"] }
  expect not recipe.add("CLAY") and recipe.words == ["CLAY"]
}

test "only a collapsed pot can be mended, so mending twice takes off one word" {
  var recipe = Recipe { words: ["CLAY", "WHEEL"] }
  recipe.mend()
  recipe.mend()
  expect recipe.words == ["CLAY"] and recipe.mends == [4]
}

test "saved words stop counting at a collapse, and a mend doesn't bring them back" {
  var recipe = Recipe { words: ["CLAY", "WHEEL", "KILN"] }
  expect recipe.pot().words() == ["CLAY", "WHEEL"] and not recipe.add("TILT")
  recipe.mend()
  expect recipe.words == ["CLAY"]
}

test "a pot that its first word topples is mended to a bare wheel" {
  var recipe = Recipe { words: ["MAMMOTH"] }
  recipe.mend()
  expect recipe.pot() == Pot(:vase) and recipe.mends == [0]
}
