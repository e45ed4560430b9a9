// What the word in hand would mean for a commission's missing words.
import ./commissions { Commission }
import ./lean { Lean }
import ./pot { Coil, Pot }

// Whether the ordered words are forecast for straight after the word in hand, and not for now.
pub fn looks_past(pot: Pot, held: Str) -> Bool {
  pot.refusal(held) is none
    and not pot.clay.lean_with(held).passes(pot.form.limit)
    and not reaches_top(pot, held)
}

fn reaches_top(pot: Pot, word: Str) -> Bool {
  pot.clay.letters.size + word.size >= pot.form.letters_needed()
}

pub fn forecast(pot: Pot, held: Str, ordered: Str) -> Lean {
  claim if pot.refusal(held) is not none { result == pot.clay.lean_with(ordered) }

  var clay = copy pot.clay
  if held != ordered and looks_past(pot, held) { clay.add(held) }
  clay.lean_with(ordered)
}

// The ordered words that the word in hand would finish the pot without. By eye, a word that would
// topple the pot is taken to stand, or the lack of a warning would give it away.
pub fn left_out(commission: Commission, pot: Pot, held: Str, is_by_eye: Bool) -> List<Text> {
  claim every word in result { word != held and commission.missing_from(pot).has(word) }
  claim if pot.refusal(held) is not none { result.is_empty() }

  if pot.refusal(held) is not none or not reaches_top(pot, held) { return [] }
  if not is_by_eye and pot.clay.lean_with(held).passes(pot.form.limit) { return [] }
  commission.missing_from(pot).filter(word => word != held)
}

// What the page says before a word is played agrees with the pot that playing it makes.
pub proof fn outlook_comes_true(commission: Commission, pot: Pot, held: Str, next: Pot, word: Str) {
  require pot.refusal(held) is none and next.form == pot.form
  require next.coils == pot.coils + [Coil { word: held, lean: pot.clay.lean_with(held) }]

  claim looks_past(pot, held) == (next.stage() == :growing)
  claim forecast(pot, held, word)
    == if next.stage() == :growing and word != held {
      next.clay.lean_with(word)
    } else {
      pot.clay.lean_with(word)
    }

  // No pot is finished short of a word without a warning, and a forecast's warning always comes
  // true.
  claim if next.stage() != :finished { left_out(commission, pot, held, false).is_empty() }
  claim every is_by_eye: Bool {
    next.stage() != :finished
      or left_out(commission, pot, held, is_by_eye).has(word)
        == commission.missing_from(next).has(word)
  }

  prove next.has_placed(word)
    == (pot.has_placed(word) or (word == held and next.stage() != :collapsed))
}
