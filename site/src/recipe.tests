test "saved words count only as far as the rules allow" {
  var recipe = Recipe { words: ["CLAY", each("CLAY", "QQQ"), "KILN"] }
  expect recipe.pot().clay.letters == "CLAY".bytes
  expect recipe.add("TILT")
  expect recipe.words == ["CLAY", "TILT"]
}

test "a refused word changes nothing" {
  var recipe = Recipe { words: ["CLAY"] }
  expect not recipe.add("CLAY") and recipe.words == ["CLAY"]
}

test "only a collapsed pot can be mended, so mending twice takes off one word" {
  var recipe = Recipe { words: ["CLAY", "WHEEL"] }
  recipe.mend()
  recipe.mend()
  expect recipe.words == ["CLAY"] and recipe.mends == [4]
}
