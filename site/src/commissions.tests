import math { tau }
import ./helpers { one_cycle, plain_lean }
import ./pot { Pot }
import ./words

test "the book's eight commissions come in order, each with its form and its words" {
  expect Entry.all.map(entry => describe(:entry(entry), entry.title)) == [
    "Breakfast bowl HONEY CREAM",
    "Market bowl LEMON MANGO GUMBO",
    "Picnic jar BREAD MEADOW SUMMER",
    "Museum jar MUMMY TOMB CROWN MAMMOTH",
    "Florist vase GARDEN BLOOM BRAMBLE",
    "Stargazer vase MOON COMET SHADOW COSMOS",
    "Sailor bottle WAVE WHALE RAINBOW",
    "Sorcerer bottle WIZARD MAGIC THUNDER STORM",
  ]
}

fn describe(commission: Commission, title: Str) -> Text {
  "{title} {commission.form().name} {commission.words().join(" ")}"
}

// The search below only proposes words, so it can use floats. The real rules then judge them.
data Pull { x: F64 = 0.0, y: F64 = 0.0 }

fn Pull.plus(self, other: Pull) -> Pull { Pull { x: @x + other.x, y: @y + other.y } }
fn Pull.squared(self) -> F64 { @x * @x + @y * @y }

// What a word adds to the lean, from each position where it could start.
data Move { word: Text, pulls: List<Pull> }

fn move_of(word: Str) -> Move {
  pulls = List.filled_by(12, start => {
    var pull = Pull {}
    for index, letter in word.bytes {
      (heft, angle) = (plain_lean([letter]), F64(start + index) * tau / 12.0)
      pull = pull.plus(Pull { x: heft * angle.cos(), y: heft * angle.sin() })
    }

    pull
  })

  Move { word, pulls }
}

// Plays an ordered word whenever one would stand. Otherwise it plays the word that stands and best
// prepares for one, or that best centers the pot once they're all in.
fn search(commission: Commission, moves: [Move]) -> List<Text> {
  limit = F64(commission.form().limit).pow(2.0) - 0.01
  var missing = commission.words().map(word => move_of(word))
  var played = List<Text>(), lean = Pull {}, height = 0
  while height < commission.form().letters_needed() {
    at = height % 12
    var best: Move? = missing.first_where(move => lean.plus(move.pulls[at]).squared() < limit)
    if best is none {
      var least = 10_000.0
      for move in moves {
        after = lean.plus(move.pulls[at])
        if after.squared() >= limit { continue }
        var cost = if missing.is_empty() { after.squared() } else { least }
        for next in missing {
          cost = min(cost, after.plus(next.pulls[(at + move.word.size) % 12]).squared())
        }

        if cost < least and not played.has(move.word) { (least, best) = (cost, move) }
      }
    }

    move = best else break
    played.push(move.word)
    missing.retain(other => other.word != move.word)
    lean = lean.plus(move.pulls[at])
    height += move.word.size
  }

  played
}

fn expect_fillable(commissions: [Commission]) {
  moves = words.all.map(word => move_of(word))
  for commission in commissions {
    var pot = Pot(commission.form())
    for word in search(commission, moves) { pot.add(word) }
    is_filled = pot.stage() == :finished and commission.words().all(word => pot.has_used(word))
    expect (commission, is_filled) == (commission, true)
  }
}

test "every commission in the book can be filled without a hint or a mend" {
  expect_fillable(Entry.all.map(entry => Commission.entry(entry)))
}

test "every date's commission can be filled without a hint or a mend" {
  expect_fillable(one_cycle().map(date => Commission.daily(date)))
}
