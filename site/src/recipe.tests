test "saved words count only as far as the rules allow" {
  var recipe = Recipe { words: ["CLAY", each("CLAY", "QQQ"), "KILN"] }
  expect recipe.pot().clay.letters == "CLAY".bytes
  expect recipe.add("TILT")
  expect recipe.words == ["CLAY", "TILT"]
}

test "a refused word changes nothing" {
  var recipe = Recipe { words: ["CLAY"] }
  expect not recipe.add("CLAY") and recipe.words == ["CLAY"]
}
