// What's saved of a pot. The pot itself is always built again from its words, by the rules.
import ./clay { is_lean_of }
import ./commissions { Commission, Job, hints_allowed, mends_allowed }
import ./forms { Form }
import ./glazes { Glaze }
import ./pot { Coil, Pot, builds_again, letters_of }

pub data Recipe {
  form: Form = :vase,
  words: List<Text> = [],
  glaze: Glaze = :celadon,
  is_by_eye: Bool = false,
  // These hold how many letters the pot had at each hint, and after each mend. They only grow.
  hints: List<Int> = [],
  mends: List<Int> = [],
  // Only the functions under "The saved form of hints and mends" use these two.
  words_at_hints: List<List<Text>>? = none,
  seams_left: List<Int>? = none,
  // A free pot has none.
  commission: Commission? = none,
}

// The saved form of hints and mends
//
// At first a pot only lost a word to a mend, so the heights in `hints` and `mends` said everything:
// which words each hint was for, and where each seam was. Take back ended that, and added
// `words_at_hints` and `seams_left`. In either, none always means to go by the heights. An older
// save has nothing else, and a new pot needs nothing else yet. The heights still give the counts.

// The words that the pot had at each hint.
fn Recipe.hinted_words(self) -> List<List<Text>> {
  claim if @words_at_hints is some(recorded) { result == recorded }
  claim if @words_at_hints is none and @hints.is_empty() { result.is_empty() }

  if @words_at_hints is some(recorded) { return recorded }
  var found = List<List<Text>>(), height = 0
  for count in 0..=@words.size {
    if @hints.has(height) { found.push(@words[..count]) }
    if count < @words.size { height += @words[count].size }
  }

  found
}

// The heights of the mends that still show.
pub fn Recipe.seams(self) -> List<Int> { @seams_left else @mends }

fn Recipe.record_hint(edit self, pot: Pot) {
  @words_at_hints = @hinted_words() + [pot.words()]
  @hints.push(pot.clay.letters.size)
}

fn Recipe.record_mend(edit self, height: Int) {
  @mends.push(height)
  if edit @seams_left is some(seams) { seams.push(height) }
}

// This has to come before a word is taken back, while the heights still tell the words.
fn Recipe.record_hinted_words(edit self) { @words_at_hints = @hinted_words() }

fn Recipe.remove_seams_above(edit self, height: Int) {
  @seams_left = @seams().filter(seam => seam <= height)
}

// A shelved pot gets no more hints, and the words under its old ones would slow every save.
pub fn Recipe.for_shelf(self) -> Recipe {
  claim identical(result, Recipe { ..self, words_at_hints: none })

  Recipe { ..self, words_at_hints: none }
}

pub spec fn Recipe.has_no_hints_or_mends(self) -> Bool {
  @hints.is_empty() and @mends.is_empty() and @words_at_hints is none and @seams().is_empty()
}

// The rules

pub fn Recipe.job(self) -> Job {
  if @commission is some(commission) { :ordered(commission) } else { :free(@form) }
}

// Saved words may have been changed by hand, so this stops at the first that the rules refuse.
pub fn Recipe.pot(self) -> Pot {
  spec count = result.coils.size
  claim result.form == @form
  claim count <= @words.size and every index, coil in result.coils { coil.word == @words[index] }
  claim if count < @words.size { result.refusal(@words[count]) is not none }

  var pot = Pot(@form)
  for at, word in @words {
    invariant pot.form == @form and pot.coils.size == at

    pot.add(word) catch _ { break }
  }

  pot
}

// Returns false if the rules refuse the word.
pub fn Recipe.add(edit self, word: Str) -> Bool {
  spec before = (old self).pot()
  claim result == (before.refusal(word) is none)
  claim if not result { identical(self, old self) }
  claim if result { @words == before.words() + [word] }
  claim if result {
    @pot().coils == before.coils + [Coil { word, lean: before.clay.lean_with(word) }]
  }

  claim identical(self, Recipe { ..old self, words: @words })

  var pot = @pot()
  pot.add(word) catch _ { return false }
  @words = pot.words()
  proof builds_again(@pot(), pot)
  true
}

// The form and the allowance are checked too, since a save may have been changed by hand.
pub fn Recipe.is_filled(self) -> Bool {
  claim result
    == (@commission is some(commission)
      and @form == commission.form()
      and @pot().stage() == :finished
      and commission.words().all(word => @pot().words().has(word))
      and @hints.size <= 3
      and @mends.size <= 1)

  commission = @commission else return false
  pot = @pot()
  pot.stage() == :finished
    and commission.missing_from(pot).is_empty()
    and @form == commission.form()
    and @hints.size <= hints_allowed
    and @mends.size <= mends_allowed
}

fn Recipe.has_hint_here(self) -> Bool {
  claim result == @hinted_words().has(@pot().words())

  @hinted_words().has(@pot().words())
}

pub fn Recipe.allows_hint(self) -> Bool {
  claim result == (@commission is none or @hints.size < 3 or @has_hint_here())

  @commission is none or @hints.size < hints_allowed or @has_hint_here()
}

pub fn Recipe.allows_mend(self) -> Bool {
  claim result == (@commission is none or @mends.is_empty())

  @commission is none or @mends.size < mends_allowed
}

// Asking again on the same words gives the same hint, so it only counts once. Other words of the
// same height give a new one.
pub fn Recipe.count_hint(edit self) {
  spec here = (old self).pot()
  spec is_counted = (old self).allows_hint() and not (old self).has_hint_here()
  claim if not is_counted { identical(self, old self) }
  claim if is_counted { @hints == old @hints + [here.clay.letters.size] }
  claim if is_counted {
    @hinted_words() == (old self).hinted_words() + [here.words()]
  }

  claim identical(self, Recipe { ..old self, hints: @hints, words_at_hints: @words_at_hints })

  // Asking for hints never spoils a commission.
  claim if @commission is not none and (old @hints).size <= 3 { @hints.size <= 3 }

  if not @allows_hint() or @has_hint_here() { return }
  @record_hint(@pot())
}

// Returns the height that's left.
fn Recipe.remove_last_word(edit self) -> Int {
  spec before = (old self).pot()
  proved require not @pot().coils.is_empty()
  claim @words == before.words()[..before.coils.size - 1]
  claim result == letters_of(before.coils[..before.coils.size - 1]).size
  claim identical(self, Recipe { ..old self, words: @words })

  pot = @pot()
  last = pot.coils.size - 1
  @words.truncate(last)
  pot.clay.letters.size - pot.coils[last].word.size
}

// Takes off the word that toppled the pot. A pot that's standing keeps all its words.
pub fn Recipe.mend(edit self) {
  spec before = (old self).pot()
  spec is_mended = before.stage() == :collapsed and (old self).allows_mend()
  claim if not is_mended { identical(self, old self) }
  claim if is_mended { @pot().coils == before.coils[..before.coils.size - 1] }
  claim if is_mended { @words == @pot().words() and @pot().stage() == :growing }
  claim if is_mended { @mends == old @mends + [@pot().clay.letters.size] }
  claim if is_mended { @seams() == (old self).seams() + [@pot().clay.letters.size] }
  claim identical(self, Recipe {
    ..old self,
    words: @words,
    mends: @mends,
    seams_left: @seams_left,
  })

  // Mending never spoils a commission.
  claim if @commission is not none and (old @mends).size <= 1 { @mends.size <= 1 }

  if @pot().stage() != :collapsed or not @allows_mend() { return }
  height = @remove_last_word()
  @record_mend(height)
  proof builds_again(@pot(), before)
}

// Taking off the word that toppled a commission is a mend, and it only has one of those.
pub fn Recipe.allows_take_back(self) -> Bool {
  claim result
    == (not @pot().coils.is_empty()
      and @pot().stage() != :finished
      and not (@pot().stage() == :collapsed and @commission is not none))

  pot = @pot()
  match pot.stage() {
    :growing => not pot.coils.is_empty()
    :collapsed => @commission is none
    :finished => false
  }
}

pub fn Recipe.take_back(edit self) {
  spec before = (old self).pot()
  spec is_taken = (old self).allows_take_back()
  claim if not is_taken { identical(self, old self) }
  claim if is_taken { @pot().coils == before.coils[..before.coils.size - 1] }
  claim if is_taken { @words == @pot().words() and @pot().stage() == :growing }
  claim if is_taken {
    letters_left = letters_of(before.coils[..before.coils.size - 1]).size
    @seams() == (old self).seams().filter(seam => seam <= letters_left)
  }

  claim identical(self, Recipe {
    ..old self,
    words: @words,
    words_at_hints: @words_at_hints,
    seams_left: @seams_left,
  })

  // A finished pot never loses a word.
  claim if before.stage() == :finished { @words == old @words }

  // The lean comes from all the clay that's left, and the word can be played again.
  claim is_lean_of(@pot().clay.lean, letters_of(@pot().coils))
  claim if is_taken {
    @pot().refusal(before.coils[before.coils.size - 1].word) is none
  }

  // It gives no hint or mend back, and never stands a fallen commission up.
  claim @hints == old @hints and @hinted_words() == (old self).hinted_words()
  claim @mends == old @mends
  claim if @commission is not none { @pot().stage() == before.stage() }

  if not @allows_take_back() { return }
  @record_hinted_words()
  proof builds_again(@pot(), before)
  height = @remove_last_word()
  @remove_seams_above(height)
  proof builds_again(@pot(), before)
}
