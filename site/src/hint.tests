import ./forms { Form }
import ./helpers { plain_lean, pot_of }

test "a used word is passed over, even if it's the best" {
  pot = pot_of(:vase, "ILL")
  expect best_word(pot, list: ["MAMMOTH", "ILL", "WOW"]) == "WOW"
  expect best_word(pot, list: ["ILL"]) is none
}

test "a tie goes to the earlier word" {
  // D and R weigh the same.
  expect best_word(Pot(:vase), list: ["MOM", "DIM", "RIM"]) == "DIM"
}

test "no unused word beats the hint, by trigonometry" {
  pot = pot_of(:vase, each("", "CLAY", "CLAY KILN WHEEL"))
  best = best_word(pot) else panic("there are words left")
  lean = plain_lean(pot.clay.letters + best.bytes)
  for word in words.all {
    expect pot.has_used(word) or lean <= plain_lean(pot.clay.letters + word.bytes) + 0.000000001
  }
}

test "following the hints finishes every form" (form: Form) {
  var pot = Pot(form)
  while pot.stage() == :growing { pot.add(best_word(pot) else panic("there are words left")) }
  expect pot.stage() == :finished
}

test "the hint is the first of the best words, in any game" (form: Form, picks: List<u16>) {
  var pot = Pot(form)
  for pick in picks {
    _ = pot.add(words.all[Int(pick) * 37 % words.all.size]) catch _ { continue }
  }

  unused = words.all.filter(word => not pot.words().has(word))
  leans = unused.map(word => plain_lean(pot.clay.letters + word.bytes))
  smallest = leans.min() else panic("there are words left")
  first = leans.find_where(lean => lean < smallest + 0.000000001) else panic("one is the smallest")
  expect best_word(pot) == unused[first]
}
