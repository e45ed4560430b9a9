// The coil itself: every letter placed so far, and the lean that they add up to.
import ./lean { Lean, Position, position_count, pull }
import ./letters { weight }

pub type Clay { pub readonly letters: List<u8> = [], pub readonly lean: Lean = Lean {} }
  claim is_lean_of(@lean, @letters)

pub fn Clay.new() -> Clay { Clay {} }

pub fn position_of(index: Size) -> Position { index % position_count }

pub fn Clay.next_position(self) -> Position { position_of(@letters.size) }

// The lean that there would be if this word came next.
pub fn Clay.lean_with(self, word: [u8]) -> Lean {
  claim is_lean_of(result, @letters + word)

  var lean = @lean
  for index, letter in word {
    invariant is_lean_of(lean, @letters + word[..index])

    lean = lean.plus(pull(position_of(@letters.size + index)), weight(letter))
  }

  lean
}

pub fn Clay.add(edit self, word: [u8]) {
  claim @letters == old @letters + word
  claim @lean == (old self).lean_with(word)

  @lean = @lean_with(word)
  @letters.extend(word)
}

// The lean is the sum, over all the letters, of each one's weight times its position's pull.
pub spec fn is_lean_of(lean: Lean, letters: [u8]) -> Bool {
  lean.x.whole == total(letters, part => part.x.whole)
    and lean.x.roots == total(letters, part => part.x.roots)
    and lean.y.whole == total(letters, part => part.y.whole)
    and lean.y.roots == total(letters, part => part.y.roots)
}

spec fn total(letters: [u8], part_of: fn(Lean) -> Int) -> Int {
  last = letters.last() else return 0
  below = letters[..letters.size - 1]
  total(below, part_of) + weight(last) * part_of(pull(below.size % 12))
}
