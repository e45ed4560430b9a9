// Orders for pots that have to carry certain words.
import time { Date }
import ./daily
import ./forms { Form }

// These are in the order in which the book opens them.
pub table Entry | title: Str  | form: Form | words: Str {
  breakfast     | "Breakfast" | :bowl      | "HONEY CREAM"
  market        | "Market"    | :bowl      | "LEMON MANGO GUMBO"
  picnic        | "Picnic"    | :jar       | "BREAD MEADOW SUMMER"
  museum        | "Museum"    | :jar       | "MUMMY TOMB CROWN MAMMOTH"
  florist       | "Florist"   | :vase      | "GARDEN BLOOM BRAMBLE"
  stargazer     | "Stargazer" | :vase      | "MOON COMET SHADOW COSMOS"
  sailor        | "Sailor"    | :bottle    | "WAVE WHALE RAINBOW"
  sorcerer      | "Sorcerer"  | :bottle    | "WIZARD MAGIC THUNDER STORM"
}

pub type Commission = entry(Entry) | daily(Date)

pub fn Commission.form(self) -> Form {
  match self {
    :entry(entry) => entry.form
    :daily(date) => daily.form_on(date)
  }
}

pub fn Commission.words(self) -> List<Text> {
  match self {
    :entry(entry) => entry.words.words().list().map(word => Text(word))
    :daily(date) => daily.words_on(date)
  }
}
