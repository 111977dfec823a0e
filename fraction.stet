// Exact fractions, for times, lengths and speeds. Arithmetic gives the exact answer in its lowest
// terms, or fails. It never rounds.

// A fraction that the library gives out is in its lowest terms, so equal ones have equal fields.
pub data Fraction { numerator: Int, denominator: Int } where denominator > 0

pub type Positive = Fraction where it.numerator > 0

// The exact answer's numerator or denominator doesn't fit in 64 bits.
pub data Overflow {}

Fraction is Shown {
  fn text(self) -> Text {
    if @denominator == 1 { "{@numerator}" } else { "{@numerator}/{@denominator}" }
  }
}

pub fn whole(number: Int) -> Fraction {
  claim has_value(result, number, 1)

  Fraction { numerator: number, denominator: 1 }
}

// Whether the fraction has the same value as `numerator / denominator`.
pub spec fn has_value(fraction: Fraction, numerator: Int, denominator: Int) -> Bool {
  fraction.numerator * denominator == numerator * fraction.denominator
}

// Whether `a + b` is exactly `total`.
pub spec fn is_sum(total: Fraction, a: Fraction, b: Fraction) -> Bool {
  numerator = a.numerator * b.denominator + b.numerator * a.denominator
  has_value(total, numerator, a.denominator * b.denominator)
}

pub fn Fraction.plus(self, other: Fraction) -> Fraction fails Overflow {
  claim if succeeds { is_sum(result, self, other) }

  numerator = i128(@numerator) * other.denominator + i128(other.numerator) * @denominator
  reduced(numerator, i128(@denominator) * other.denominator)
}

pub fn Fraction.minus(self, other: Fraction) -> Fraction fails Overflow {
  claim if succeeds { is_sum(self, other, result) }

  numerator = i128(@numerator) * other.denominator - i128(other.numerator) * @denominator
  reduced(numerator, i128(@denominator) * other.denominator)
}

pub fn Fraction.times(self, other: Fraction) -> Fraction fails Overflow {
  claim if succeeds {
    has_value(result, @numerator * other.numerator, @denominator * other.denominator)
  }

  reduced(i128(@numerator) * other.numerator, i128(@denominator) * other.denominator)
}

pub fn Fraction.over(self, divisor: Fraction) -> Fraction fails Overflow {
  require divisor.numerator != 0
  claim if succeeds {
    has_value(result, @numerator * divisor.denominator, @denominator * divisor.numerator)
  }

  numerator = i128(@numerator) * divisor.denominator
  denominator = i128(@denominator) * divisor.numerator
  if denominator > 0 { reduced(numerator, denominator) } else { reduced(-numerator, -denominator) }
}

// Compares by value. Rust's own `<` on a Fraction compares the fields, so it puts 1/2 before 1/3.
export fn Fraction.is_less_than(self, other: Fraction) -> Bool {
  // Other claims call this, so it has one of its own.
  claim every gap: Fraction {
    if is_sum(other, self, gap) { result == (gap.numerator > 0) }
  }

  i128(@numerator) * other.denominator < i128(other.numerator) * @denominator
}

// Unlike `==`, this also works for a fraction from the editor that isn't in its lowest terms.
pub fn Fraction.is_same_as(self, other: Fraction) -> Bool {
  i128(@numerator) * other.denominator == i128(other.numerator) * @denominator
}

// Returns none if the fraction isn't a whole number.
pub fn Fraction.to_int(self) -> Int? {
  if @numerator % @denominator == 0 { @numerator / @denominator } else { none }
}

fn reduced(numerator: i128, denominator: i128) -> Fraction fails Overflow {
  require numerator > i128.min_value(), denominator > 0
  claim if succeeds { has_value(result, numerator, denominator) }

  factor = common_factor(numerator.abs(), denominator)
  top = Int.of(numerator / factor) else fail Overflow {}
  bottom = Int.of(denominator / factor) else fail Overflow {}
  prove numerator == top * factor
  Fraction { numerator: top, denominator: bottom }
}

// Returns the greatest common divisor, by Euclid's algorithm. std has it only for an Int.
fn common_factor(a: i128, b: i128) -> i128 {
  require a >= 0, b > 0
  claim 0 < result <= b and a % result == 0 and b % result == 0
  decreases b

  remainder = a % b

  // allow(deep-input): b at least halves in every two calls, so there are fewer than 256.
  if remainder == 0 { b } else { common_factor(b, remainder) }
}
