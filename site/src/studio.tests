import json
import ./examples { example }

fn shelve_a_bowl(edit studio: Studio) {
  studio.wheel = example(:bowl)
  studio.start(:bowl, false)
}

test "a smashed pot's number is never given to another" {
  var studio = Studio()
  shelve_a_bowl(edit studio)
  shelve_a_bowl(edit studio)
  smashed = each(1, 2)
  studio.discard(smashed)
  shelve_a_bowl(edit studio)
  expect studio.shelf.map(piece => piece.number) == [3 - smashed, 3]
}

test "a new pot has none of the last one's hints, mends or glaze" {
  var studio = Studio()
  studio.wheel = Recipe { ..example(:bowl), hints: [4], mends: [8] }
  studio.start(:jar, true)
  expect studio.wheel == Recipe { form: :jar, is_by_eye: true }
  expect studio.shelf[0].recipe.hints == [4] and studio.shelf[0].recipe.mends == [8]
}

// The first and last numbers that a save has on its shelf, and its count of shelved pots.
fn is_readable(first: Int, last: Int, count: Int) -> Bool {
  shelf = json.fill(`[{"number": ?, "recipe": {}}, {"number": ?, "recipe": {}}]`, first, last)
  json.try_decode<Studio>("\{\"shelf\": {shelf}, \"shelved_count\": {count}}") is not none
}

test is_readable {
  1, 2, 2 => true
  2, 5, 9 => true
  2, 2, 2 => false
  1, 2, 1 => false
}
