import ./helpers { pot_of }

test "the coil starts on the left, comes round the near side, and climbs a pitch each turn" {
  rope = Rope(Pot(:vase))
  (first, fourth, seventh) =
    (rope.point_at(0.5, Pose {}), rope.point_at(3.5, Pose {}), rope.point_at(6.5, Pose {}))
  expect first.x < -60.0 and fourth.x.abs() < 0.001 and seventh.x > 60.0
  expect fourth.y > first.y
  expect (first.y - rope.point_at(12.5, Pose {}).y - pitch).abs() < 0.001
}

test "an M is fatter than an I" {
  rope = Rope(pot_of(:vase, "MILL"))
  expect rope.girth_at(0.5) > 1.5 * rope.girth_at(1.5)
}

test "the wall is shifted the way that the pot leans, however the wheel has turned" {
  // CLAY leans between positions 2 and 3, which start on the near left.
  (leaning, upright) = (Rope(pot_of(:vase, "CLAY")), Rope(Pot(:vase)))
  for (spin, sign) in [(0.0, 1.0), (3.14, -1.0)] {
    (shifted, centered) =
      (leaning.point_at(3.5, Pose { spin }), upright.point_at(3.5, Pose { spin }))
    expect (shifted.x - centered.x) * sign < -1.0 and (shifted.y - centered.y) * sign > 0.2
  }
}
