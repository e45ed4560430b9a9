// The wheel's twelve positions, and the lean that clay on them gives a pot.
import math { tau }
import ./surd { Surd }

pub const position_count = 12

// The page numbers these from 1. They run counterclockwise, as seen from above.
pub type Position = Int where 0 <= it < position_count

// A pull away from the wheel's center, in halves of a unit of weight, which keeps its parts whole.
// x points at position 0, and y at position 3.
pub data Lean { x: Surd = Surd {}, y: Surd = Surd {} }

// Twice the cosine of a position's angle.
table double_cosine(position: Position) -> Surd {
  0       => Surd { whole: 2 }
  1 or 11 => Surd { roots: 1 }
  2 or 10 => Surd { whole: 1 }
  3 or 9  => Surd {}
  4 or 8  => Surd { whole: -1 }
  5 or 7  => Surd { roots: -1 }
  6       => Surd { whole: -2 }
}

// The lean that one unit of weight gives at a position.
pub fn pull(position: Position) -> Lean {
  Lean { x: double_cosine(position), y: double_cosine((position + 9) % position_count) }
}

pub proof fn positions_are_evenly_spaced(position: Position) {
  spec here = pull(position)
  spec next = pull((position + 1) % position_count)
  spec opposite = pull((position + 6) % position_count)

  claim here.squared() == Surd { whole: 4 }
  claim here.plus(opposite, 1) == Lean {}

  // The cross product and the dot product are four times the sine and cosine of 30°.
  claim here.x.times(next.y).plus(here.y.times(next.x).scaled(-1)) == Surd { whole: 2 }
  claim here.x.times(next.x).plus(here.y.times(next.y)) == Surd { roots: 2 }
}

pub fn Lean.plus(self, other: Lean, times: Int) -> Lean {
  Lean { x: @x.plus(other.x.scaled(times)), y: @y.plus(other.y.scaled(times)) }
}

// The square of the lean's size, in quarters.
pub fn Lean.squared(self) -> Surd {
  // This is x² + y², since (a + b√3)² is a² + 3b² + 2ab√3.
  claim result.whole
    == @x.whole * @x.whole + @y.whole * @y.whole + 3 * (@x.roots * @x.roots + @y.roots * @y.roots)
  claim result.roots == 2 * (@x.whole * @x.roots + @y.whole * @y.roots)

  @x.times(@x).plus(@y.times(@y))
}

pub fn Lean.is_at_most(self, other: Lean) -> Bool { @squared().is_at_most(other.squared()) }

// A lean that's exactly on the limit hasn't passed it.
pub fn Lean.passes(self, limit: Int) -> Bool {
  claim result == not @is_at_most(Lean {}.plus(pull(0), limit))

  not @squared().is_at_most(Surd { whole: 4 * limit * limit })
}

// The rest are rounded, so they're only for showing.

pub fn Lean.size(self) -> F64 { @x.to_float().hypot(@y.to_float()) / 2.0 }

// In radians from position 0.
pub fn Lean.angle(self) -> F64 { @y.to_float().atan2(@x.to_float()) }

// The nearest position, or none if the pot is dead center.
pub fn Lean.toward(self) -> Position? {
  if self == Lean {} { return none }
  steps = (@angle() / tau * F64(position_count)).round()
  steps.to_int_clamped(-position_count, position_count).floor_mod(position_count)
}
