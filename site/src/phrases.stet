// How the page puts the state of a pot into words.
import time
import ./commissions { Commission, hints_allowed, mends_allowed }
import ./grade { average_figure }
import ./lean { Lean }
import ./pot { Coil, Pot }
import ./recipe { Recipe }
import ./words

// A lean that has only just passed the limit is rounded up, so that it never seems to be on it.
pub fn lean_figure(lean: Lean, limit: Int) -> Text {
  size = if lean.passes(limit) { max(lean.size(), F64(limit) + 0.1) } else { lean.size() }
  size.to_fixed(1)
}

pub fn advice(pot: Pot) -> Text {
  start = "The next word starts at {pot.clay.next_position() + 1}."
  toward = pot.clay.lean.toward() else return "Dead center. {start}"
  "It leans toward {toward + 1}, so it wants weight near {(toward + 6) % 12 + 1}. {start}"
}

// Why a word can't be played, if it can't.
pub fn objection(pot: Pot, word: Str) -> Text? {
  match try pot.refusal(word) {
    :pot_is_over => "This pot takes no more words."
    :already_used => "{word} is already in this pot."
    :not_listed if word.is_empty() => "Type a word first."
    :not_listed if not words.is_all_letters(word) => "Use one word, of the letters A to Z."
    :not_listed if word.size < 3 => "A word needs at least three letters."
    :not_listed => "{word} isn’t in the word list."
  }
}

pub fn forecast(pot: Pot, word: Str, lean: Lean) -> Text {
  figure = lean_figure(lean, pot.form.limit)
  if lean.passes(pot.form.limit) { return "{word} would topple it, with a lean of {figure}." }
  if pot.clay.lean.is_at_most(lean) { return "{word} would leave a lean of {figure}." }
  "{word} would steady it to {figure}."
}

fn counted(count: Int, noun: Str) -> Text {
  if count <= 0 { "no {noun}s" } else { count.with_noun(noun, "{noun}s") }
}

pub fn allowance(recipe: Recipe) -> Text {
  hints = counted(hints_allowed - recipe.hints.size, "hint")
  "{hints} and {counted(mends_allowed - recipe.mends.size, "mend")} left"
}

pub fn summary(recipe: Recipe) -> Text {
  pot = recipe.pot()
  var parts: List<Text> = [
    pot.coils.size.with_noun("word", "words"),
    "average lean {average_figure(pot)}",
    counted(recipe.hints.size, "hint"),
  ]
  if not recipe.mends.is_empty() { parts.push(recipe.mends.size.with_noun("mend", "mends")) }
  if recipe.is_by_eye { parts.push("made by eye") }
  parts.join(", ")
}

pub fn inscription(coils: [Coil]) -> Text { coils.map(coil => coil.word.lower_ascii()).join(" · ") }

pub fn listing(items: [Text]) -> Text {
  if items.size < 2 { return items.join("") }
  "{items[..items.size - 1].join(", ")} and {items[items.size - 1]}"
}

// A daily commission goes by its date, since its pot may outlast the day.
pub fn title(commission: Commission) -> Text {
  match commission {
    :entry(entry) => entry.title
    :daily(date) => "{time.month_names[date.month - 1]} {date.day}, {date.year}"
  }
}

// Whether a finished pot filled its commission, if it had one.
pub fn delivery(recipe: Recipe) -> Text? {
  commission = try recipe.commission
  name = match commission {
    :entry(_) => title(commission)
    :daily(_) => "the commission for {title(commission)}"
  }

  if recipe.is_filled() { return "Filled {name}." }
  missing = commission.missing_from(recipe.pot())
  "Didn’t fill {name}{if missing.is_empty() { "" } else { ": it missed {listing(missing)}" }}."
}
