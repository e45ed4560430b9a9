// Orders for pots that have to carry certain words.
import time { Date }
import ./daily
import ./forms { Form }
import ./pot { Pot }

pub const hints_allowed = 3
pub const mends_allowed = 1

// These are in the order in which the book opens them.
pub table Entry | title: Str  | form: Form | words: Str {
  breakfast     | "Breakfast" | :bowl      | "HONEY CREAM"
  market        | "Market"    | :bowl      | "LEMON MANGO GUMBO"
  picnic        | "Picnic"    | :jar       | "BREAD MEADOW SUMMER"
  museum        | "Museum"    | :jar       | "MUMMY TOMB CROWN MAMMOTH"
  florist       | "Florist"   | :vase      | "GARDEN BLOOM BRAMBLE"
  stargazer     | "Stargazer" | :vase      | "MOON COMET SHADOW COSMOS"
  sailor        | "Sailor"    | :bottle    | "WAVE WHALE RAINBOW"
  sorcerer      | "Sorcerer"  | :bottle    | "WIZARD MAGIC THUNDER STORM"
}

pub type Commission = entry(Entry) | daily(Date)

pub fn Commission.form(self) -> Form {
  match self {
    :entry(entry) => entry.form
    :daily(date) => daily.form_on(date)
  }
}

pub fn Commission.words(self) -> List<Text> {
  match self {
    :entry(entry) => entry.words.words().list().map(word => Text(word))
    :daily(date) => daily.words_on(date)
  }
}

pub fn Commission.missing_from(self, pot: Pot) -> List<Text> {
  claim every word in result { @words().has(word) and not pot.has_placed(word) }
  claim every word in @words() { result.has(word) or pot.has_placed(word) }

  @words().filter(word => not pot.has_placed(word))
}

// What a new pot is started for.
pub type Job = free(Form) | ordered(Commission)

pub fn Job.form(self) -> Form {
  match self {
    :free(form) => form
    :ordered(commission) => commission.form()
  }
}

pub fn Job.commission(self) -> Commission? {
  if self is :ordered(commission) { commission } else { none }
}
