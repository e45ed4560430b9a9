import ./forms { Form }
import ./helpers { plain_lean, pot_of }
import ./words

test "the grade goes by the average lean, as a share of the limit" {
  // The leans are 11.711, 10.424 and 8.310.
  expect average_lean(pot_of(:vase, "CLAY KILN WHEEL")).to_fixed(2) == "10.15"
  expect grade_of(pot_of(:vase, "CLAY KILN WHEEL")) == :wobbly
  expect grade_of(pot_of(:bowl, "CLAY KILN WHEEL")) == :steady

  // These average 6.23.
  expect grade_of(pot_of(:jar, "CLAY ORCHESTRA")) == :steady
  expect grade_of(pot_of(:bowl, "CLAY ORCHESTRA")) == :masterly
}

fn plain_stars(average: F64, limit: Int) -> Int {
  if 3.0 * average <= F64(limit) { return 3 }
  if 5.0 * average <= 3.0 * F64(limit) { 2 } else { 1 }
}

// Their leans lie close together, so some fall just inside each line and some just outside it.
test "every word, as a pot by itself, gets the stars that its lean has earned" {
  form = each(Form.bowl, :jar, :vase, :bottle)
  for word in words.all {
    expect grade_of(pot_of(form, word)).stars == plain_stars(plain_lean(word), form.limit)
  }
}

test "each word counts once in the average, however long it is" (form: Form, picks: List<u16>) {
  var pot = Pot(form), leans = List<F64>()
  for pick in picks {
    pot.add(words.all[Int(pick) * 37 % words.all.size]) catch _ { continue }
    leans.push(plain_lean(pot.clay.letters))
    average = leans.sum() / F64(leans.size)
    expect (average_lean(pot) - average).abs() < 0.000001
    expect grade_of(pot).stars == plain_stars(average, form.limit)
  }
}

expect average_lean(Pot(:vase)) == 0.0
