import math { tau }

fn clay_of(text: Str) -> Clay {
  var clay = Clay()
  clay.add(text)
  clay
}

test "one letter pulls toward its position by its weight" {
  lean = clay_of("M").lean
  expect lean.size() == 9.0 and lean.toward() == 0
}

test "an even turn of clay is dead center" { expect clay_of("MMMMMMMMMMMM").lean.toward() is none }

test "a heavy letter in an even turn tips it that way" (position: Position) {
  lean = clay_of("I".repeat(position) + "M" + "I".repeat(11 - position)).lean
  expect lean.toward() == position

  // M outweighs I by exactly 8, which floats would put on either side of the limit.
  expect not lean.passes(8) and lean.passes(7)
}

test "the lean matches trigonometry, however the letters are split" (words: List<List<u8>>) {
  var clay = Clay(), x = 0.0, y = 0.0, angle = 0.0
  for word in words {
    capitals = word.map(byte => 'A' + byte % 26)
    clay.add(capitals)
    for letter in capitals {
      x += F64(weight(letter)) * angle.cos()
      y += F64(weight(letter)) * angle.sin()
      angle += tau / 12.0
    }
  }

  expect (clay.lean.size() * clay.lean.angle().cos() - x).abs() < 0.0001
  expect (clay.lean.size() * clay.lean.angle().sin() - y).abs() < 0.0001
}

test "the position that's named is the nearest one to the lean" (letters: List<u8>) {
  lean = clay_of(letters.map(byte => 'A' + byte % 26).utf8_lossy()).lean
  toward = lean.toward() else return
  expect (lean.angle() - F64(toward) * tau / 12.0).cos() >= (tau / 24.0).cos() - 0.000001
}

// No pot has this many letters, and the limit would stop it long before it leaned this far.
test "the most lopsided coil can be judged without overflowing" {
  turn = each("MMMMMMIIIIII", "MMMIIIIIIMMM")
  lean = clay_of(turn.repeat(16)).lean
  expect lean.passes(494) and not lean.passes(495)
}
