// How steady a hand a pot shows.
import ./pot { Pot }

pub table Grade | stars: Int | title: Str {
  masterly      | 3          | "A masterly"
  steady        | 2          | "A steady"
  wobbly        | 1          | "A charmingly wobbly"
}

// The mean of the leans that the pot had after each of its words.
pub fn average_lean(pot: Pot) -> F64 {
  pot.coils.sum(coil => coil.lean.size()) / F64(max(pot.coils.size, 1))
}

pub fn grade_of(pot: Pot) -> Grade {
  share = average_lean(pot) / F64(pot.form.limit)
  if share <= 1.0 / 3.0 { :masterly } else if share <= 0.6 { :steady } else { :wobbly }
}

// The average to show, which is never rounded across a line between two grades.
pub fn average_figure(pot: Pot) -> Text {
  tenths = (average_lean(pot) * 10.0).round()
  (third, three_fifths) = (F64(10 * pot.form.limit / 3), F64(6 * pot.form.limit))
  shown = match grade_of(pot) {
    :masterly => min(tenths, third)
    :steady => tenths.clamp(third + 1.0, three_fifths)
    :wobbly => max(tenths, three_fifths + 1.0)
  }

  (shown / 10.0).to_fixed(1)
}
