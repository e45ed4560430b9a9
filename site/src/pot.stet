// A pot, and the rules for adding a word to it.
import ./clay { Clay, is_lean_of }
import ./forms { Form }
import ./lean { Lean }
import ./words

const fewest_letters_to_ask_about = 12

pub type Stage = growing | finished | collapsed
pub type Refusal = pot_is_over | not_listed | already_used

// A word in the pot, and the lean of the whole pot once it was placed.
pub data Coil { word: Text, lean: Lean }

pub type Pot {
  pub readonly form: Form,
  pub readonly coils: List<Coil> = [],
  pub readonly clay: Clay = Clay(),
}
  // Each word begins where the last one ended, and there's no other clay.
  claim @clay.letters == letters_of(@coils)
  // Each word's lean comes from all the clay up to its end.
  claim every index, coil in @coils { is_lean_of(coil.lean, letters_of(@coils[..index + 1])) }
  claim @clay.lean == (@coils.last()?.lean else Lean {})
  // Every word is from the list, and none is used twice.
  claim every coil in @coils { words.is_listed(coil.word) }
  claim every later in 0..@coils.size {
    every earlier in 0..later { @coils[earlier].word != @coils[later].word }
  }
  // Nothing is ever built on clay that has passed the limit.
  claim every index in 0..@coils.size - 1 { not @coils[index].lean.passes(@form.limit) }
  // Nor on clay that has reached the top.
  claim every index in 0..@coils.size { letters_of(@coils[..index]).size < 12 * @form.turns }

pub spec fn letters_of(coils: [Coil]) -> [u8] { coils.flat_map(coil => coil.word.bytes) }

pub fn Pot.new(form: Form) -> Pot { Pot { form } }

pub fn Pot.words(self) -> List<Text> {
  claim result.size == @coils.size and every index, coil in @coils { result[index] == coil.word }

  @coils.map(coil => coil.word)
}

pub fn Pot.stage(self) -> Stage {
  claim (result == :collapsed) == @clay.lean.passes(@form.limit)
  claim if result == :growing { @clay.letters.size < 12 * @form.turns }
  claim if result == :finished { @clay.letters.size >= 12 * @form.turns }
  claim if result == :finished {
    every coil in @coils { not coil.lean.passes(@form.limit) }
  }

  if @clay.lean.passes(@form.limit) { return :collapsed }
  if @clay.letters.size >= @form.letters_needed() { :finished } else { :growing }
}

// A smaller pot can go without a question, since beginners often topple one in a word or two.
pub fn Pot.needs_yes_to_scrap(self) -> Bool {
  claim result == (@stage() != :finished and letters_of(@coils).size >= 12)

  @stage() != :finished and @clay.letters.size >= fewest_letters_to_ask_about
}

pub fn Pot.has_used(self, word: Str) -> Bool {
  claim result == @words().has(word)

  @coils.any(coil => coil.word == word)
}

// A word that topples the pot is used, but it isn't placed.
pub fn Pot.has_placed(self, word: Str) -> Bool {
  claim result == any coil in @coils { coil.word == word and not coil.lean.passes(@form.limit) }
  claim if @stage() != :collapsed { result == @words().has(word) }

  @coils.any(coil => coil.word == word and not coil.lean.passes(@form.limit))
}

// Why the word can't come next, if it can't. A word that would topple the pot is allowed.
pub fn Pot.refusal(self, word: Str) -> Refusal? {
  claim match result {
    some(:pot_is_over) => @stage() != :growing
    some(:not_listed) => not words.all.has(word)
    some(:already_used) => @words().has(word)
    none => @stage() == :growing and words.all.has(word) and not @words().has(word)
  }

  if @stage() != :growing { return :pot_is_over }
  if not words.is_listed(word) { return :not_listed }
  if @has_used(word) { return :already_used }
  none
}

pub fn Pot.add(edit self, word: Str) {
  spec is_unused = every coil in old @coils { coil.word != word }
  claim succeeds == ((old self).stage() == :growing and words.is_listed(word) and is_unused)
  claim if fails { identical(self, old self) }
  claim if succeeds { @coils == old @coils + [Coil { word, lean: @clay.lean }] }
  claim if succeeds { @clay.lean == (old @clay).lean_with(word) }
  claim @form == old @form

  if @refusal(word) is some(refusal) { fail refusal }
  @clay.add(word)
  @coils.push(Coil { word, lean: @clay.lean })
}

// A pot that's built again from the first words of another is just as that one was then, and so it
// takes that one's next word.
pub proof fn builds_again(again: Pot, first: Pot) {
  spec count = again.coils.size

  require again.form == first.form and count <= first.coils.size
  require every index in 0..count { again.coils[index].word == first.coils[index].word }

  claim again.coils == first.coils[..count]
  claim if count < first.coils.size {
    again.stage() == :growing and again.refusal(first.coils[count].word) is none
  }

  words_decide_coils(again, first, count)
}

// By induction: the same words give the same letters, and the same letters give the same lean.
proof fn words_decide_coils(one: Pot, other: Pot, count: Size) {
  require count <= one.coils.size and count <= other.coils.size
  require every index in 0..count { one.coils[index].word == other.coils[index].word }
  claim one.coils[..count] == other.coils[..count]

  if count == 0 { return }
  words_decide_coils(one, other, count - 1)
}
