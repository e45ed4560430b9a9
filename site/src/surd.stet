// Exact numbers of the form a + b√3.
//
// The wheel's positions are 30° apart, so every sine and cosine on it is such a number. Working
// with them, and not with floats, means that rounding never decides whether a pot falls.

pub data Surd { whole: Int = 0, roots: Int = 0 }

pub fn Surd.plus(self, other: Surd) -> Surd {
  Surd { whole: @whole + other.whole, roots: @roots + other.roots }
}

pub fn Surd.times(self, other: Surd) -> Surd {
  Surd {
    whole: @whole * other.whole + 3 * @roots * other.roots,
    roots: @whole * other.roots + @roots * other.whole,
  }
}

pub fn Surd.scaled(self, factor: Int) -> Surd {
  Surd { whole: @whole * factor, roots: @roots * factor }
}

// Squaring keeps numbers in order as long as it keeps their signs, and it gets rid of the root.
pub fn Surd.is_at_most(self, other: Surd) -> Bool {
  claim result == is_nonnegative(other.whole - @whole, other.roots - @roots)

  whole = other.whole - @whole
  roots = other.roots - @roots
  whole * whole.abs() + 3 * roots * roots.abs() >= 0
}

// This is rounded, so it's only for showing.
pub fn Surd.to_float(self) -> F64 { F64(@whole) + F64(@roots) * F64(3).sqrt() }

// Where the smallest number is. A tie goes to the earliest.
pub fn find_smallest(numbers: [Surd]) -> Size? {
  claim (result is none) == numbers.is_empty()
  claim if result is some(at) {
    at < numbers.size and every number in numbers { numbers[at].is_at_most(number) }
  }

  claim if result is some(at) {
    every earlier in 0..at { not numbers[earlier].is_at_most(numbers[at]) }
  }

  if numbers.is_empty() { return none }
  var best: Size = 0
  for index, number in numbers {
    invariant best < numbers.size
    invariant every earlier in 0..index { numbers[best].is_at_most(numbers[earlier]) }
    invariant every earlier in 0..best { not numbers[earlier].is_at_most(numbers[best]) }

    if numbers[best].is_at_most(number) { continue }
    prove every earlier in 0..index { number.is_at_most(numbers[earlier]) } by {
      order_is_transitive(number, numbers[best], numbers[earlier])
    }

    prove every earlier in 0..index { not numbers[earlier].is_at_most(number) } by {
      if numbers[earlier].is_at_most(number) {
        order_is_transitive(numbers[best], numbers[earlier], number)
      }
    }

    best = index
  }

  best
}

// a + b√3 is at least 0 when the term with the larger square isn't negative.
spec fn is_nonnegative(a: Int, b: Int) -> Bool { whole_leads(a, b) or roots_lead(a, b) }
spec fn whole_leads(a: Int, b: Int) -> Bool { a >= 0 and a * a >= 3 * b * b }
spec fn roots_lead(a: Int, b: Int) -> Bool { b >= 0 and 3 * b * b >= a * a }

// A search for the smallest surd relies on this, since it only compares each with the best so far.
proof fn order_is_transitive(low: Surd, middle: Surd, high: Surd) {
  require low.is_at_most(middle) and middle.is_at_most(high)
  claim low.is_at_most(high)

  sum_is_nonnegative(
    middle.whole - low.whole,
    middle.roots - low.roots,
    high.whole - middle.whole,
    high.roots - middle.roots,
  )
}

proof fn sum_is_nonnegative(a: Int, b: Int, c: Int, d: Int) {
  require is_nonnegative(a, b) and is_nonnegative(c, d)
  claim is_nonnegative(a + c, b + d)

  if whole_leads(a, b) and whole_leads(c, d) {
    compare_by_squares(3 * b * d, a * c)
  } else if roots_lead(a, b) and roots_lead(c, d) {
    compare_by_squares(a * c, 3 * b * d)
  } else if whole_leads(a, b) {
    mixed_sum_is_nonnegative(a, b, c, d)
  } else {
    mixed_sum_is_nonnegative(c, d, a, b)
  }
}

// If a part of the sum is negative, the other part is large enough to outweigh it.
proof fn mixed_sum_is_nonnegative(a: Int, b: Int, c: Int, d: Int) {
  require whole_leads(a, b) and roots_lead(c, d)
  claim is_nonnegative(a + c, b + d)

  product_grows(3 * b * b, c * c, a * a, 3 * d * d)
  if a + c < 0 {
    scaled_squares(-(a + c), b + d, -c, d, 1, 3)
  } else if b + d < 0 {
    scaled_squares(-(b + d), a + c, -b, a, 3, 1)
  }
}

proof fn compare_by_squares(low: Int, high: Int) {
  require high >= 0 and low * low <= high * high
  claim low <= high
}

// If x/y is at most p/q, then a bound on the square of p/q holds for x/y too.
proof fn scaled_squares(x: Int, y: Int, p: Int, q: Int, m: Int, n: Int) {
  require q > 0 and m > 0 and 0 <= q * x <= p * y and m * p * p <= n * q * q
  claim m * x * x <= n * y * y
}
