import json
import ./helpers { all_but_cream, breakfast, date_of, three_in_8, two_in_6, two_in_8 }

fn best_breakfast(book: Book) -> (Int, Int)? {
  best = try book.best(:entry(:breakfast))
  (best.grade.stars, best.word_count)
}

test "the best has the most stars, and then the fewest words, and a tie isn't a new best" {
  var book = Book()
  made = [
    (two_in_8, true, (2, 8)), (two_in_6, true, (2, 6)), (two_in_8, false, (2, 6)),
    (three_in_8, true, (3, 8)), (two_in_6, false, (3, 8)), (three_in_8, false, (3, 8)),
  ]
  for shelved_before, (text, is_new_best, best) in made {
    candidate = Candidate { recipe: breakfast(text), shelved_before }

    // Recording a pot twice is the same as recording it once.
    for _ in 0..2 {
      book.record(candidate)
      expect book.has_as_best(candidate) == is_new_best
      expect best_breakfast(book) == best
    }
  }

  expect book.dates_filled() == 0
}

test "a pot that fills nothing isn't recorded" {
  var book = Book()
  recipes = [
    Recipe { ..breakfast(each(two_in_8, two_in_6, three_in_8)), commission: none },
    breakfast("{all_but_cream} WHEEL"),
    breakfast("{all_but_cream} TILT CREAM"),
    breakfast("HONEY CREAM"),
  ]
  for recipe in recipes { book.record(Candidate { recipe, shelved_before: 0 }) }
  expect book == Book()
}

const any_filling = Filling { grade: :steady, word_count: 9, shelved_before: 0 }

test "whichever are filled, those and the first two others are open" {
  for bits in 0..256 {
    var book = Book(), expected = List<Entry>(), unfilled = 0
    for index, entry in Entry.all {
      is_filled = (bits >> index) & 1 == 1
      if is_filled { book.bests[:entry(entry)] = any_filling } else { unfilled += 1 }
      if is_filled or unfilled <= 2 { expected.push(entry) }
    }

    expect Entry.all.filter(entry => book.is_open(entry)) == expected
  }
}

// Players' browsers hold books like this one, so it has to go on reading the same.
test "a saved book reads as it was left, and each date has its own best" {
  book = json.decode<Book>("""
    \{"bests": [
      [\{"entry": "breakfast"}, \{"grade": "masterly", "word_count": 8, "shelved_before": 2}],
      [\{"daily": "2027-03-01"}, \{"grade": "steady", "word_count": 9, "shelved_before": 0}],
      [\{"daily": "2027-03-03"}, \{"grade": "wobbly", "word_count": 7, "shelved_before": 1}]]}
    """)
  expect best_breakfast(book) == (3, 8) and book.dates_filled() == 2
  expect book.best(:daily(date_of("2027-03-01"))) == any_filling
  expect book.best(:daily(date_of("2027-03-02"))) is none
  expect json.decode<Book>(json.encode(book)) == book
}
