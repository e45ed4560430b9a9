import ./examples { example }
import ./helpers { pot_of }
import ./recipe { Recipe }
import ./surface { glazed, surface_of }

test "a toppling word is laid in full before the pot falls, and then the wheel stops" {
  pot = pot_of(:vase, "MAMMOTH")
  var pose = Pose {}
  for _ in 0..60 {
    pose = advanced(pose, pot, 0.05)
    expect pose.slump == 0.0 or pose.laid == 7.0
  }

  expect pose.slump == 1.0 and advanced(pose, pot, 0.05) == pose
}

test "a new pot shows none of the last one" {
  pose = advanced(Pose { laid: 50.0, slump: 1.0, fired: 1.0 }, Pot(:jar), 0.01)
  expect pose.laid == 0.0 and pose.slump == 0.0 and pose.fired == 0.0
}

test "a finished pot gets its lip, and then goes through the kiln to its glaze" {
  recipe = Recipe { ..example(:bowl), glaze: :cobalt }
  var pose = Pose { laid: 45.0 }
  for _ in 0..120 {
    pose = advanced(pose, recipe.pot(), 0.05)
    expect pose.fired == 0.0 or pose.laid > F64(recipe.pot().clay.letters.size)
  }

  expect pose.fired == 1.0 and pose.slump == 0.0
  expect surface_of(recipe, pose.fired).body.css() == glazed(:cobalt).body.css()
}
