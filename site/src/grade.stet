// How steady a hand a pot shows.
import ./pot { Pot }

pub table Grade | stars: Int | title: Str {
  masterly      | 3          | "A masterly"
  steady        | 2          | "A steady"
  wobbly        | 1          | "A charmingly wobbly"
}

// The mean of the leans that the pot had after each of its words.
pub fn average_lean(pot: Pot) -> F64 {
  pot.coils.sum(coil => coil.lean.size()) / F64(max(pot.coils.size, 1))
}

pub fn grade_of(pot: Pot) -> Grade {
  share = average_lean(pot) / F64(pot.form.limit)
  if share <= 1.0 / 3.0 { :masterly } else if share <= 0.6 { :steady } else { :wobbly }
}
