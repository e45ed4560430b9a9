import json
import ./book { Book, Candidate }
import ./examples { example }
import ./forms { Form }
import ./glazes { Glaze }
import ./helpers { plain_lean }
import ./hint
import ./words

fn shelve_a_bowl(edit studio: Studio) {
  studio.wheel = example(:bowl)
  studio.start(:free(:bowl), false)
}

test "a smashed pot's number is never given to another" {
  var studio = Studio()
  shelve_a_bowl(edit studio)
  shelve_a_bowl(edit studio)
  smashed = each(1, 2)
  studio.discard(smashed)
  shelve_a_bowl(edit studio)
  expect studio.shelf.map(piece => piece.number) == [3 - smashed, 3]
}

test "a new pot has none of the last one's hints, mends or glaze" {
  var studio = Studio()
  studio.wheel = Recipe { ..example(:bowl), hints: [4], mends: [8] }
  studio.start(:free(:jar), true)
  expect studio.wheel == Recipe { form: :jar, is_by_eye: true }
  expect studio.shelf[0].recipe.hints == [4] and studio.shelf[0].recipe.mends == [8]
}

test "starting a commission again gives a bare wheel for it, with fresh hints and mend" {
  var studio = Studio()
  studio.start(:ordered(:entry(:picnic)), true)
  bare = copy studio.wheel
  expect bare == Recipe { form: :jar, is_by_eye: true, commission: :entry(:picnic) }
  studio.wheel = Recipe { ..bare, words: ["BREAD"], hints: [0], mends: [0] }
  studio.start(studio.wheel.job(), true)
  expect studio.wheel == bare
  studio.start(:free(:jar), false)
  expect studio.wheel == Recipe { form: :jar }
}

// The first and last numbers that a save has on its shelf, and its count of shelved pots.
fn is_readable(first: Int, last: Int, count: Int) -> Bool {
  shelf = json.fill(`[{"number": ?, "recipe": {}}, {"number": ?, "recipe": {}}]`, first, last)
  json.try_decode<Studio>("\{\"shelf\": {shelf}, \"shelved_count\": {count}}") is not none
}

test is_readable {
  1, 2, 2 => true
  2, 5, 9 => true
  2, 2, 2 => false
  1, 2, 1 => false
}

type Step =
  | play(u16)
  | play_hint
  | mend
  | take_back
  | finish
  | start(Form, is_agreed: Bool)
  | take_breakfast(is_agreed: Bool)
  | play_breakfast
  | smash(u8)
  | glaze(Glaze)

type Steps = List<Step> where it.size <= 30

// The game as README.md gives it, with none of the real code's arithmetic.
data PlainPot {
  form: Form = :vase,
  played: List<Text> = [],
  is_breakfast: Bool = false,
  hinted_at: List<Int> = [],
  hinted_on: List<List<Text>> = [],
  mend_count: Int = 0,
  seams: List<Int> = [],
}

fn PlainPot.has_fallen(self) -> Bool {
  plain_lean(@played.join("")) > F64(@form.limit) + 0.000000001
}

fn PlainPot.is_tall(self) -> Bool { @played.join("").size >= 12 * @form.turns }

// Its stars, and its words as a negative number, so that the larger is the better.
fn PlainPot.filling(self) -> (Int, Int)? {
  if not (@is_breakfast and @is_tall() and not @has_fallen()) { return none }
  if not (@played.has("HONEY") and @played.has("CREAM")) { return none }
  leans = List.filled_by(@played.size, last => plain_lean(@played[..last + 1].join("")))
  average = leans.sum() / F64(leans.size)
  (if average <= 20.0 / 3.0 { 3 } else if average <= 12.0 { 2 } else { 1 }, -Int(@played.size))
}

fn play_on_both(edit studio: Studio, edit plain: PlainPot, word: Str) {
  is_allowed = not (plain.has_fallen() or plain.is_tall() or plain.played.has(word))
  expect studio.wheel.add(word) == is_allowed
  if is_allowed { plain.played.push(word) }
}

fn hint_for(studio: Studio) -> Text {
  hint.best_word(studio.wheel.pot()) else panic("there are words left")
}

test "any session, saved and read back at each step, agrees with a plain game" (steps: Steps) {
  set_time_limit(2m)
  expect_plain_game(steps)
}

test "so does one that goes on from a filled Breakfast, with another under way" (steps: Steps) {
  set_time_limit(2m)
  begin: List<Step> = [:take_breakfast(true), :play_breakfast]
  expect_plain_game(begin + [:finish] + begin + steps)
}

// Sessions of all the steps seldom stay on one pot for long enough to come back to a hint or a
// seam.
test "so does one that goes up and down a single pot" (picks: List<u8>, is_ordered: Bool) {
  set_time_limit(2m)
  moves: List<Step> = [:play_hint, :play_breakfast, :mend, :take_back, :take_back]
  begin: Step = if is_ordered { :take_breakfast(true) } else { :start(:vase, true) }
  expect_plain_game([begin] + picks.map(pick => moves.get(Int(pick) % 7) else :play(pick)))
}

fn expect_plain_game(steps: [Step]) {
  var studio = Studio(), plain = PlainPot {}, shelf = List<(Int, PlainPot)>(), made = 0
  var book = Book(), best: (Int, Int)? = none
  for step in steps {
    match step {
      :play(pick) =>
        play_on_both(edit studio, edit plain, words.all[Int(pick) * 37 % words.all.size])
      :play_hint => {
        studio.wheel.count_hint()
        height = plain.played.join("").size
        is_allowed = not plain.is_breakfast or plain.hinted_at.size < 3
        if is_allowed and not plain.hinted_on.has(plain.played) {
          plain.hinted_at.push(height)
          plain.hinted_on.push(plain.played)
        }

        play_on_both(edit studio, edit plain, hint_for(studio))
      }
      :play_breakfast => for word in ["HONEY", "CREAM"] {
        play_on_both(edit studio, edit plain, word)
      }
      :finish => while not (plain.has_fallen() or plain.is_tall()) {
        play_on_both(edit studio, edit plain, hint_for(studio))
      }
      :mend => {
        studio.wheel.mend()
        if plain.has_fallen() and not (plain.is_breakfast and plain.mend_count == 1) {
          _ = plain.played.pop()
          plain.mend_count += 1
          plain.seams.push(plain.played.join("").size)
        }
      }
      :take_back => {
        studio.wheel.take_back()
        is_fixed = if plain.has_fallen() { plain.is_breakfast } else { plain.is_tall() }
        end = plain.played.join("").size
        if not is_fixed and plain.played.pop() is not none {
          plain.seams.retain(seam => seam != end)
        }
      }
      :start(_, is_agreed) | :take_breakfast(is_agreed) => {
        (job, next): (Job, PlainPot) = if step is :start(form, _) {
          (:free(form), PlainPot { form })
        } else {
          (:ordered(:entry(:breakfast)), PlainPot { form: :bowl, is_breakfast: true })
        }

        asked_about = copy studio.wheel
        studio.start(job, false)
        if plain.played.join("").size >= 12 and (plain.has_fallen() or not plain.is_tall()) {
          expect studio.wheel == asked_about
          if not is_agreed { continue }
          expect studio.scrap(asked_about, job, false)
        }

        if plain.is_tall() and not plain.has_fallen() {
          made += 1
          shelf.push((made, PlainPot { ..plain, hinted_on: [] }))
        }

        plain = next
      }
      :smash(pick) => {
        studio.discard(Int(pick) % 4)
        shelf.retain(entry => entry.0 != Int(pick) % 4)
      }
      :glaze(glaze) => studio.wheel.glaze = glaze
    }

    book.record(Candidate { recipe: studio.wheel, shelved_before: studio.shelved_count })
    if plain.filling() is some(filling) and filling > (best else (0, 0)) { best = filling }
    expect book.best(:entry(:breakfast)).map(it => (it.grade.stars, -it.word_count)) == best
    expect json.decode<Book>(json.encode(book)) == book
    expect json.decode<Studio>(json.encode(studio)) == studio
    expect plain_of(studio.wheel) == plain
    expect (studio.wheel.pot().clay.lean.size() - plain_lean(plain.played.join(""))).abs() < 1e-9
    expect studio.shelf.map(piece => (piece.number, plain_of(piece.recipe))) == shelf
  }
}

fn plain_of(recipe: Recipe) -> PlainPot {
  pot = recipe.pot()
  PlainPot {
    form: pot.form,
    played: pot.words(),
    is_breakfast: recipe.commission is not none,
    hinted_at: recipe.hints,
    hinted_on: recipe.words_at_hints else [],
    mend_count: recipe.mends.size,
    seams: recipe.seams(),
  }
}
