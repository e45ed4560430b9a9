// The best filling of each commission, and which commissions that opens.
import json { Json }
import ./commissions { Commission, Entry }
import ./grade { Grade, grade_of }
import ./recipe { Recipe }
import ./studio { Piece }

const open_unfilled_count = 2

// All that decides which of two fillings is the better.
data Score { grade: Grade, word_count: Int }

fn score_of(recipe: Recipe) -> Score {
  pot = recipe.pot()
  Score { grade: grade_of(pot), word_count: pot.coils.size }
}

fn Score.beats(self, other: Score) -> Bool {
  claim result
    == (@grade.stars > other.grade.stars
      or (@grade.stars == other.grade.stars and @word_count < other.word_count))

  (@grade.stars, other.word_count) > (other.grade.stars, @word_count)
}

pub data Filling {
  grade: Grade,
  word_count: Int,
  // This tells the pot from a later one that ties, since every finished pot is shelved.
  shelved_before: Int,
}

fn Filling.score(self) -> Score { Score { grade: @grade, word_count: @word_count } }

// A pot that may hold a best, and how many were shelved before it.
pub data Candidate { recipe: Recipe, shelved_before: Int }

fn Candidate.filling(self) -> Filling {
  score = score_of(@recipe)
  Filling { grade: score.grade, word_count: score.word_count, shelved_before: @shelved_before }
}

pub type Book { bests: Map<Commission, Filling> = Map() }
  // A best is never lost or made worse.
  claim every method {
    every commission, was in old @bests {
      @bests.get(commission) is some(now)
        and now.grade.stars >= was.grade.stars
        and (now.grade.stars > was.grade.stars or now.word_count <= was.word_count)
    }
  }
  // A commission that's open never locks again.
  claim every method {
    every entry: Entry { @is_open(entry) or not (old self).is_open(entry) }
  }

pub Book is Json

pub fn Book.new() -> Book { Book {} }

pub fn Book.best(self, commission: Commission) -> Filling? { @bests.get(commission) }

pub fn Book.dates_filled(self) -> Int { @bests.count((commission, _) => commission is :daily(_)) }

// Whether the book has a best that's at least as good as this pot, if the pot filled anything.
pub fn Book.covers(self, recipe: Recipe) -> Bool {
  spec made = score_of(recipe)
  claim result
    == (not recipe.is_filled()
      or (recipe.commission is some(ordered)
        and @best(ordered) is some(kept)
        and kept.grade.stars >= made.grade.stars
        and (kept.grade.stars > made.grade.stars or kept.word_count <= made.word_count)))

  commission = recipe.commission else return true
  not recipe.is_filled()
    or (@best(commission) is some(best) and not score_of(recipe).beats(best.score()))
}

// Does nothing unless the pot fills its commission, and better than any before it.
pub fn Book.record(edit self, candidate: Candidate) {
  spec recipe = candidate.recipe
  spec filling = candidate.filling()
  claim if not recipe.is_filled() { identical(self, old self) }
  claim if recipe.is_filled() and recipe.commission is some(commission) {
    @best(commission) == match (old self).best(commission) {
      some(was) if filling.grade.stars < was.grade.stars => was
      some(was)
        if filling.grade.stars == was.grade.stars and filling.word_count >= was.word_count => was
      else => filling
    }
  }

  claim every other: Commission {
    recipe.commission == other or @best(other) == (old self).best(other)
  }

  commission = candidate.recipe.commission else return
  if not candidate.recipe.is_filled() { return }
  made = candidate.filling()
  if @best(commission) is some(best) and not made.score().beats(best.score()) { return }
  @bests[commission] = made
}

pub fn Book.record_all(edit self, candidates: [Candidate]) {
  claim every candidate in candidates { @covers(candidate.recipe) }
  claim if candidates.all(candidate => (old self).covers(candidate.recipe)) {
    every commission: Commission { @best(commission) == (old self).best(commission) }
  }

  for candidate in candidates { @record(candidate) }
}

// The shelved pots that did better than the book says. Only a save that was edited by hand numbers
// one below 1.
pub fn Book.uncovered(self, shelf: [Piece]) -> List<Candidate> {
  claim every piece in shelf {
    @covers(piece.recipe) or any candidate in result { candidate.recipe == piece.recipe }
  }

  claim every candidate in result {
    any piece in shelf { candidate.recipe == piece.recipe }
  }

  shelf
    .filter(piece => not @covers(piece.recipe))
    .map(piece => Candidate { recipe: piece.recipe, shelved_before: max(piece.number, 1) - 1 })
}

pub fn Book.has_as_best(self, candidate: Candidate) -> Bool {
  commission = candidate.recipe.commission else return false
  candidate.recipe.is_filled() and @best(commission) == candidate.filling()
}

fn Book.has_filled(self, entry: Entry) -> Bool { @bests.has(:entry(entry)) }

pub fn Book.is_open(self, entry: Entry) -> Bool {
  unfilled_before = Entry.all[..Int(entry)].count(earlier => not @has_filled(earlier))
  @has_filled(entry) or unfilled_before < open_unfilled_count
}
