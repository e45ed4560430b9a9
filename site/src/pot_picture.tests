test "the sweeps cover the coil just once, each on its own side" (turn: u8, laid: u8) {
  pose = Pose { spin: F64(turn) / 20.0 - 6.0, laid: F64(laid) }
  var reached = -trim
  for sweep in sweeps(pose).sorted_by(sweep => sweep.from) {
    expect (sweep.from - reached).abs() < 0.0001
    depth = pose.angle_at((sweep.from + sweep.to) / 2.0).sin()
    expect if sweep.is_near { depth > -0.0001 } else { depth < 0.0001 }
    reached = sweep.to
  }

  expect reached == pose.laid
}
