// All that's saved: the pot on the wheel, and the finished ones on the shelf.
import json { Json }
import ./commissions { Job }
import ./recipe { Recipe }

// Pots are numbered in the order that they were shelved.
pub data Piece { key number: Int, recipe: Recipe }

// Other files can't write the shelf, so it only changes by the methods here.
pub type Studio {
  pub wheel: Recipe = Recipe {},
  pub readonly shelf: List<Piece> = [],
  pub readonly shelved_count: Int = 0,
}
  // The numbers rise, so no two pots share one, and the next number is a new one.
  claim every index in 1..@shelf.size { @shelf[index - 1].number < @shelf[index].number }
  claim every piece in @shelf { piece.number <= @shelved_count }
  // Only a smash takes a pot off the shelf, or changes one that's there.
  claim every method except [discard] { @shelf.starts_with(old @shelf) }
  // The count never falls, even when the last pot is smashed.
  claim every method { @shelved_count >= old @shelved_count }

pub Studio is Json

pub fn Studio.new() -> Studio { Studio {} }

// Does nothing to a pot that needs a yes, which has to go by `scrap`.
pub fn Studio.start(edit self, job: Job, is_by_eye: Bool) {
  spec is_refused = (old @wheel).pot().needs_yes_to_scrap()
  claim if is_refused { identical(self, old self) }

  // Starting a pot never loses a finished one, and never shelves any other.
  claim if (old @wheel).pot().stage() == :finished {
    @shelf == old @shelf + [Piece { number: @shelved_count, recipe: (old @wheel).for_shelf() }]
  } else {
    @shelf == old @shelf
  }

  // A smashed pot's number isn't given out again, since another tab may still be asking about it.
  claim @shelved_count == old @shelved_count + (@shelf.size - (old @shelf).size)

  // Nothing of the last pot is carried over.
  claim if not is_refused { is_bare(@wheel, job, is_by_eye) }

  pot = @wheel.pot()
  if pot.needs_yes_to_scrap() { return }
  if pot.stage() == :finished {
    @shelved_count += 1
    @shelf.push(Piece { number: @shelved_count, recipe: @wheel.for_shelf() })
  }

  @wheel = Recipe { form: job.form(), is_by_eye, commission: job.commission() }
}

// Starts a new pot in place of the one that the player was asked about, if that's on the wheel.
pub fn Studio.scrap(edit self, asked_about: Recipe, job: Job, is_by_eye: Bool) -> Bool {
  claim result == (old @wheel == asked_about and asked_about.pot().stage() != :finished)
  claim if result { is_bare(@wheel, job, is_by_eye) } else { identical(self, old self) }
  claim @shelf == old @shelf and @shelved_count == old @shelved_count

  if @wheel != asked_about or asked_about.pot().stage() == :finished { return false }
  @wheel = Recipe { form: job.form(), is_by_eye, commission: job.commission() }
  true
}

spec fn is_bare(wheel: Recipe, job: Job, is_by_eye: Bool) -> Bool {
  wheel.job() == job
    and wheel.form == job.form()
    and wheel.is_by_eye == is_by_eye
    and wheel.glaze == :celadon
    and wheel.words.is_empty()
    and wheel.has_no_hints_or_mends()
}

pub fn Studio.discard(edit self, number: Int) {
  claim @shelf == (old @shelf).filter(piece => piece.number != number)
  claim @wheel == old @wheel and @shelved_count == old @shelved_count

  // Smashing one pot never smashes two.
  claim @shelf.size >= (old @shelf).size - 1

  proof taking_one_number_out(@shelf, number)
  @shelf.retain(piece => piece.number != number)
}

// The first two claims are what a smash needs, and the others carry the induction.
proof fn taking_one_number_out(shelf: [Piece], number: Int) {
  require every index in 1..shelf.size { shelf[index - 1].number < shelf[index].number }

  spec others = shelf.filter(piece => piece.number != number)
  claim others.size >= shelf.size - 1
  claim every index in 1..others.size { others[index - 1].number < others[index].number }
  claim if shelf.last() is some(last) and last.number < number { others.size == shelf.size }
  claim if shelf.last() is some(last) {
    every piece in others { piece.number <= last.number }
  }

  if not shelf.is_empty() { taking_one_number_out(shelf[..shelf.size - 1], number) }
}
