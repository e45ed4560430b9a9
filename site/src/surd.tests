const root_three = Surd { roots: 1 }

expect root_three.times(root_three) == Surd { whole: 3 }

test "close calls are settled exactly" {
  // 1351/780 is just above √3, and 989/571 is just below it.
  expect root_three.scaled(780).is_at_most(Surd { whole: 1351 })
  expect not Surd { whole: 1351 }.is_at_most(root_three.scaled(780))
  expect Surd { whole: 989 }.is_at_most(root_three.scaled(571))
  expect not root_three.scaled(571).is_at_most(Surd { whole: 989 })
}

test "arithmetic and order agree with floats" (a: i8, b: i8, c: i8, d: i8) {
  left = Surd { whole: a, roots: b }
  right = Surd { whole: c, roots: d }
  (x, y) = (left.to_float(), right.to_float())
  expect left.is_at_most(right) == (x <= y)
  expect (left.plus(right).to_float() - (x + y)).abs() < 0.000001
  expect (left.times(right).to_float() - x * y).abs() < 0.000001
}
