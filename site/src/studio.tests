import json
import ./examples { example }
import ./forms { Form }
import ./glazes { Glaze }
import ./helpers { plain_lean }
import ./hint
import ./words

fn shelve_a_bowl(edit studio: Studio) {
  studio.wheel = example(:bowl)
  studio.start(:free(:bowl), false)
}

test "a smashed pot's number is never given to another" {
  var studio = Studio()
  shelve_a_bowl(edit studio)
  shelve_a_bowl(edit studio)
  smashed = each(1, 2)
  studio.discard(smashed)
  shelve_a_bowl(edit studio)
  expect studio.shelf.map(piece => piece.number) == [3 - smashed, 3]
}

test "a new pot has none of the last one's hints, mends or glaze" {
  var studio = Studio()
  studio.wheel = Recipe { ..example(:bowl), hints: [4], mends: [8] }
  studio.start(:free(:jar), true)
  expect studio.wheel == Recipe { form: :jar, is_by_eye: true }
  expect studio.shelf[0].recipe.hints == [4] and studio.shelf[0].recipe.mends == [8]
}

test "starting a commission again gives a bare wheel for it, with fresh hints and mend" {
  var studio = Studio()
  studio.start(:ordered(:entry(:picnic)), true)
  bare = copy studio.wheel
  expect bare == Recipe { form: :jar, is_by_eye: true, commission: :entry(:picnic) }
  studio.wheel = Recipe { ..bare, words: ["BREAD"], hints: [0], mends: [0] }
  studio.start(studio.wheel.job(), true)
  expect studio.wheel == bare
  studio.start(:free(:jar), false)
  expect studio.wheel == Recipe { form: :jar }
}

// The first and last numbers that a save has on its shelf, and its count of shelved pots.
fn is_readable(first: Int, last: Int, count: Int) -> Bool {
  shelf = json.fill(`[{"number": ?, "recipe": {}}, {"number": ?, "recipe": {}}]`, first, last)
  json.try_decode<Studio>("\{\"shelf\": {shelf}, \"shelved_count\": {count}}") is not none
}

test is_readable {
  1, 2, 2 => true
  2, 5, 9 => true
  2, 2, 2 => false
  1, 2, 1 => false
}

type Step =
  | play(u16)
  | play_hint
  | mend
  | finish
  | start(Form, is_agreed: Bool)
  | smash(u8)
  | glaze(Glaze)

type Steps = List<Step> where it.size <= 30

// The game as README.md gives it, with none of the real code's arithmetic.
data PlainPot { form: Form = :vase, played: List<Text> = [] }

fn PlainPot.has_fallen(self) -> Bool {
  plain_lean(@played.join("")) > F64(@form.limit) + 0.000000001
}

fn PlainPot.is_tall(self) -> Bool { @played.join("").size >= 12 * @form.turns }

fn play_on_both(edit studio: Studio, edit plain: PlainPot, word: Str) {
  is_allowed = not (plain.has_fallen() or plain.is_tall() or plain.played.has(word))
  expect studio.wheel.add(word) == is_allowed
  if is_allowed { plain.played.push(word) }
}

fn hint_for(studio: Studio) -> Text {
  hint.best_word(studio.wheel.pot()) else panic("there are words left")
}

test "any session, saved and read back at each step, agrees with a plain game" (steps: Steps) {
  set_time_limit(2m)
  var studio = Studio(), plain = PlainPot {}, shelf = List<(Int, PlainPot)>(), made = 0
  for step in steps {
    match step {
      :play(pick) =>
        play_on_both(edit studio, edit plain, words.all[Int(pick) * 37 % words.all.size])
      :play_hint => play_on_both(edit studio, edit plain, hint_for(studio))
      :finish => while not (plain.has_fallen() or plain.is_tall()) {
        play_on_both(edit studio, edit plain, hint_for(studio))
      }
      :mend => {
        studio.wheel.mend()
        if plain.has_fallen() { _ = plain.played.pop() }
      }
      :start(form, is_agreed) => {
        asked_about = copy studio.wheel
        studio.start(:free(form), false)
        if plain.played.join("").size >= 12 and (plain.has_fallen() or not plain.is_tall()) {
          expect studio.wheel == asked_about
          if not is_agreed { continue }
          expect studio.scrap(asked_about, :free(form), false)
        }

        if plain.is_tall() and not plain.has_fallen() {
          made += 1
          shelf.push((made, plain))
        }

        plain = PlainPot { form }
      }
      :smash(pick) => {
        studio.discard(Int(pick) % 4)
        shelf.retain(entry => entry.0 != Int(pick) % 4)
      }
      :glaze(glaze) => studio.wheel.glaze = glaze
    }

    expect json.decode<Studio>(json.encode(studio)) == studio
    expect plain_of(studio.wheel) == plain
    expect studio.shelf.map(piece => (piece.number, plain_of(piece.recipe))) == shelf
  }
}

fn plain_of(recipe: Recipe) -> PlainPot {
  pot = recipe.pot()
  PlainPot { form: pot.form, played: pot.words() }
}
