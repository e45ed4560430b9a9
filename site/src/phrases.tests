import ./forms { Form }
import ./grade { grade_of }
import ./helpers { breakfast, date_of, made_for, plain_lean, pot_of, two_in_6 }
import ./examples { example }
import ./surd { Surd }

test "a lean that has passed the limit never reads as the limit" {
  on_the_limit = Lean { x: Surd { whole: 30 } }
  expect lean_figure(on_the_limit, 15) == "15.0"
  expect lean_figure(Lean { ..on_the_limit, y: Surd { whole: 1 } }, 15) == "15.1"
}

test "the advice names the position across the wheel from the lean, whichever that is" {
  opposites = [7, 8, 9, 10, 11, 12, 1, 2, 3, 4, 5, 6]
  var seen = Set<Int>()
  for word in words.all {
    pot = pot_of(:bowl, word)
    toward = pot.clay.lean.toward() else continue
    seen.add(toward)
    expect advice(pot)
      == "It leans toward {toward + 1}, so it wants weight near {opposites[toward]}. "
        + "The next word starts at {word.size % 12 + 1}."
  }

  expect seen.size == 12
}

test "a word that leaves the lean just as large isn't said to steady the pot" {
  pot = pot_of(:vase, "CLAY")
  expect forecast(pot, "PLAY", pot.clay.lean_with("PLAY")) == "PLAY would leave a lean of 11.7."
}

test "the summary counts hints and mends apart, and says if the pot was made by eye" {
  recipe = Recipe { words: ["CLAY", "KILN"], hints: [0, 4], mends: [4, 4, 8], is_by_eye: true }
  expect summary(recipe) == "2 words, average lean 11.1, 2 hints, 3 mends, made by eye"
}

test "an average that has just missed three stars doesn't read as if it had earned them" {
  // This vase averages 5.009, and three stars need 5.
  text = "NEIGHBORHOOD HILLY STARLIGHT TEXT INFINITE RIG STATION LAP INVISIBLE FEEL SCULPTURE "
    + "LILY CONVERSATION REFRIGERATOR GRANDMOTHER SIT KINGFISHER"
  recipe = Recipe { words: pot_of(:vase, text).words() }
  expect summary(recipe) == "17 words, average lean 5.1, no hints"
}

fn tenths_in(figure: Str) -> Int { figure.replace(".", "").to_int() else panic("it's a figure") }

// Single words lean by many amounts, so some lie within a rounding of each line, on either side.
test "the figures that are shown are close, and bear out the grade and the collapse" {
  set_time_limit(2m)
  form = each(Form.bowl, :jar, :vase, :bottle)
  for word in words.all {
    recipe = Recipe { form, words: [word] }
    pot = recipe.pot()
    average = tenths_in(summary(recipe).split(',').list()[1].replace(" average lean ", ""))
    stars = if 3 * average <= 10 * form.limit {
      3
    } else if average <= 6 * form.limit {
      2
    } else {
      1
    }

    expect stars == grade_of(pot).stars

    lean = tenths_in(lean_figure(pot.clay.lean, form.limit))
    expect (lean > 10 * form.limit) == (pot.stage() == :collapsed)
    for shown in [average, lean] { expect (F64(shown) / 10.0 - plain_lean(word)).abs() < 0.1 }
  }
}

expect objection(pot_of(:vase, "MAMMOTH"), "ILL") == "This pot takes no more words."

expect listing(["A"]) == "A" and listing(["A", "B", "C"]) == "A, B and C"
expect title(:daily(date_of("2027-12-31"))) == "December 31, 2027"

test "a delivery names the commission, and the words that were missed" {
  expect delivery(breakfast(two_in_6)) == "Filled Breakfast."
  expect delivery(Recipe { ..breakfast(two_in_6), commission: none }) is none
  expect delivery(Recipe { ..breakfast(two_in_6), mends: [0, 0] }) == "Didn’t fill Breakfast."
  expect delivery(made_for(:daily(date_of("2027-03-01")), example(:vase).words.join(" ")))
    == "Didn’t fill the commission for March 1, 2027: it missed ORCHID, LARCH and BREEZE."
}
