import ./surd { Surd }

test "a lean that has passed the limit never reads as the limit" {
  on_the_limit = Lean { x: Surd { whole: 30 } }
  expect lean_figure(on_the_limit, 15) == "15.0"
  expect lean_figure(Lean { ..on_the_limit, y: Surd { whole: 1 } }, 15) == "15.1"
}
