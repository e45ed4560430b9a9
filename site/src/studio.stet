// All that's saved: the pot on the wheel, and the finished ones on the shelf.
import json { Json }
import ./forms { Form }
import ./recipe { Recipe }

// Pots are numbered in the order that they were shelved.
pub data Piece { key number: Int, recipe: Recipe }

pub data Studio { wheel: Recipe = Recipe {}, shelf: List<Piece> = [], shelved_count: Int = 0 }
Studio is Json

pub fn Studio.start(edit self, form: Form, is_by_eye: Bool) {
  // Starting a pot never loses a finished one, and never shelves any other.
  claim if (old @wheel).pot().stage() == :finished {
    @shelf == old @shelf + [Piece { number: @shelved_count, recipe: old @wheel }]
  } else {
    @shelf == old @shelf
  }

  claim @wheel.words.is_empty() and @wheel.form == form

  if @wheel.pot().stage() == :finished {
    @shelved_count += 1
    @shelf.push(Piece { number: @shelved_count, recipe: @wheel })
  }

  @wheel = Recipe { form, is_by_eye }
}

pub fn Studio.discard(edit self, number: Int) { @shelf.retain(piece => piece.number != number) }
