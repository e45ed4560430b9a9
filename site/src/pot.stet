// A pot, and the rules for adding a word to it.
import ./clay { Clay }
import ./forms { Form }
import ./lean { Lean }
import ./words

pub type Stage = growing | finished | collapsed
pub type Refusal = pot_is_over | not_listed | already_used

// A word in the pot, and the lean of the whole pot once it was placed.
pub data Coil { word: Text, lean: Lean }

pub type Pot {
  pub readonly form: Form,
  pub readonly coils: List<Coil> = [],
  pub readonly clay: Clay = Clay(),
}
  // Each word begins where the last one ended, and there's no other clay.
  claim @clay.letters == @coils.flat_map(coil => coil.word.bytes)
  claim @clay.lean == (@coils.last()?.lean else Lean {})
  // Every word is from the list, and none is used twice.
  claim every coil in @coils { words.is_listed(coil.word) }
  claim every later in 0..@coils.size {
    every earlier in 0..later { @coils[earlier].word != @coils[later].word }
  }
  // Nothing is ever built on clay that has passed the limit.
  claim every index in 0..@coils.size - 1 { not @coils[index].lean.passes(@form.limit) }

pub fn Pot.new(form: Form) -> Pot { Pot { form } }

pub fn Pot.stage(self) -> Stage {
  claim (result == :collapsed) == @clay.lean.passes(@form.limit)
  claim if result == :growing { @clay.letters.size < 12 * @form.turns }
  claim if result == :finished { @clay.letters.size >= 12 * @form.turns }
  claim if result == :finished {
    every coil in @coils { not coil.lean.passes(@form.limit) }
  }

  if @clay.lean.passes(@form.limit) { return :collapsed }
  if @clay.letters.size >= @form.letters_needed() { :finished } else { :growing }
}

pub fn Pot.has_used(self, word: Str) -> Bool { @coils.any(coil => coil.word == word) }

// Why the word can't come next, if it can't. A word that would topple the pot is allowed.
pub fn Pot.refusal(self, word: Str) -> Refusal? {
  if @stage() != :growing { return :pot_is_over }
  if not words.is_listed(word) { return :not_listed }
  if @has_used(word) { return :already_used }
  none
}

pub fn Pot.add(edit self, word: Str) {
  spec is_unused = every coil in old @coils { coil.word != word }
  claim succeeds == ((old self).stage() == :growing and words.is_listed(word) and is_unused)
  claim if fails { identical(self, old self) }
  claim if succeeds { @coils == old @coils + [Coil { word, lean: @clay.lean }] }
  claim if succeeds { @clay.lean == (old @clay).lean_with(word) }
  claim @form == old @form

  if @refusal(word) is some(refusal) { fail refusal }
  @clay.add(word)
  @coils.push(Coil { word, lean: @clay.lean })
}
