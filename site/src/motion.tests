import ./helpers { pot_of }

test "a toppling word is laid in full before the pot falls, and then the wheel stops" {
  pot = pot_of(:vase, "MAMMOTH")
  var pose = Pose {}
  for _ in 0..60 {
    pose = advanced(pose, pot, 0.05)
    expect pose.slump == 0.0 or pose.laid == 7.0
  }

  expect pose.slump == 1.0 and advanced(pose, pot, 0.05) == pose
}

test "a new pot shows none of the last one" {
  pose = advanced(Pose { laid: 50.0, slump: 1.0, fired: 1.0 }, Pot(:jar), 0.01)
  expect pose.laid == 0.0 and pose.slump == 0.0 and pose.fired == 0.0
}
