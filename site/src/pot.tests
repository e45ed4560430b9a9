import ./helpers { plain_lean, pot_of }

test "each word begins where the last one ended" {
  pot = pot_of(:vase, "CLAY KILN WHEEL")
  expect pot.clay.letters == "CLAYKILNWHEEL".bytes
  expect pot.clay.next_position() == 1
}

test "a word that's unlisted or used is refused" {
  var pot = pot_of(:vase, "CLAY")
  expect pot.add("CLAY") fails Refusal.already_used
  expect pot.add("CLAYS") fails Refusal.not_listed
  expect pot.add("") fails Refusal.not_listed
  expect pot.coils.size == 1
}

test "a pot that has collapsed takes no more words" {
  var pot = pot_of(:vase, "MAMMOTH")
  expect pot.stage() == :collapsed
  expect pot.add("ILL") fails Refusal.pot_is_over
}

test "the limit is judged after the whole word" {
  expect plain_lean("WHEELB") > 15.0
  expect pot_of(:vase, "WHEELBARROW").stage() == :growing
}

test "any game agrees with trigonometry" (form: Form, picks: List<u16>) {
  var pot = Pot(form), letters = ""
  for pick in picks {
    word = words.all[Int(pick) * 37 % words.all.size]
    if pot.refusal(word) is not none { continue }
    pot.add(word)
    letters.add(word)
    lean = plain_lean(letters)
    expect (pot.clay.lean.size() - lean).abs() < 0.000001
    expect (pot.stage() == :collapsed) == (lean > F64(form.limit) + 0.000000001)
  }
}
