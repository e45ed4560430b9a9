// What several files' tests share.
import math { tau }
import time { Date }
import ./commissions { Commission }
import ./daily { cycle_days }
import ./examples { example }
import ./forms { Form }
import ./pot { Pot }
import ./recipe { Recipe }

pub fn pot_of(form: Form, text: Str) -> Pot {
  var pot = Pot(form)
  for word in text.words() { pot.add(word) }
  pot
}

pub fn free_pot(form: Form, text: Str) -> Recipe {
  Recipe { form, words: pot_of(form, text).words() }
}

pub fn made_for(commission: Commission, text: Str) -> Recipe {
  Recipe { ..free_pot(commission.form(), text), commission }
}

pub fn breakfast(text: Str) -> Recipe { made_for(:entry(:breakfast), text) }

// The first words of a form's example.
pub fn start_of(form: Form, count: Int) -> Text { example(form).words[..count].join(" ") }

pub fn all_but_last(form: Form) -> Text { start_of(form, example(form).words.size - 1) }

pub const a_bowl = example(:bowl).words.join(" ")

// These come to 116 letters, and GLAZE finishes the vase.
pub const almost_a_vase = all_but_last(:vase)

// GRANDMOTHER then fills Breakfast, as `two_in_6`.
pub const all_but_grandmother = "HONEY CREAM EVERYTHING CONVERSATION OLIVE"

// Each of these fills Breakfast. They're named for their stars and their words.
pub const two_in_8 = "HONEY CREAM APT BUTTERCUP PAY DRIZZLE TRILL HUMMINGBIRD"
pub const two_in_6 = "{all_but_grandmother} GRANDMOTHER"
pub const three_in_8 = "HONEY CREAM FILL UTILITY ICY JELLYFISH CATERPILLAR REFRIGERATOR"

// These come to 43 letters. CREAM then fills Breakfast, and WHEEL finishes the bowl without it.
pub const all_but_cream = "HONEY TABLE STILL LIGHT SPOON FIRE SILT BUTTER SOFT"

// With HEADQUARTERS in hand, this has the longest warning and the longest verdict that there are.
pub fn wordiest_pot() -> Recipe {
  Recipe { ..made_for(:entry(:sorcerer), all_but_last(:bottle)), is_by_eye: true }
}

// The size of the lean by plain trigonometry, with its own copy of the weights from A to Z.
pub fn plain_lean(letters: [u8]) -> F64 {
  weights = [5, 7, 4, 6, 4, 3, 7, 6, 1, 2, 5, 2, 9, 6, 6, 4, 7, 6, 5, 3, 5, 4, 8, 5, 3, 5]
  var x = 0.0, y = 0.0
  for index, letter in letters {
    x += F64(weights[letter - 'A']) * (F64(index) * tau / 12.0).cos()
    y += F64(weights[letter - 'A']) * (F64(index) * tau / 12.0).sin()
  }

  x.hypot(y)
}

pub fn date_of(text: Str) -> Date { Date.parse(text) else panic("it's a date") }

// Every date has the daily commission of one of these.
pub fn one_cycle() -> List<Date> {
  first = date_of("2027-03-01").day_number()
  List.filled_by(cycle_days, day => Date.from_day_number(first + day))
}
