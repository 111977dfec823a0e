// Numbers for claims. Unlike a Fraction, a Ratio has no limit and is never reduced, so what's
// claimed of a time doesn't rest on the code that works it out.

import ./fraction { Fraction, has_value, is_sum }

pub spec data Ratio { numerator: Int, denominator: Int } where denominator > 0

pub spec fn ratio_of(number: Int) -> Ratio { Ratio { numerator: number, denominator: 1 } }

pub spec fn Ratio.plus(self, other: Ratio) -> Ratio {
  Ratio {
    numerator: @numerator * other.denominator + other.numerator * @denominator,
    denominator: @denominator * other.denominator,
  }
}

pub spec fn Ratio.minus(self, other: Ratio) -> Ratio { @plus(other.times(-1)) }

pub spec fn Ratio.times(self, factor: Int) -> Ratio {
  Ratio { numerator: @numerator * factor, denominator: @denominator }
}

pub spec fn Ratio.rounded_up(self) -> Int { @numerator.ceil_div(@denominator) }

pub spec fn Ratio.rounded_down(self) -> Int { @numerator.floor_div(@denominator) }

pub spec fn Ratio.is_same_as(self, other: Ratio) -> Bool {
  @numerator * other.denominator == other.numerator * @denominator
}

spec fn exact(fraction: Fraction) -> Ratio {
  Ratio { numerator: fraction.numerator, denominator: fraction.denominator }
}

pub spec fn is_exactly(fraction: Fraction, ratio: Ratio) -> Bool {
  has_value(fraction, ratio.numerator, ratio.denominator)
}

pub proof fn sum_is_exact(total: Fraction, a: Fraction, b: Fraction, x: Ratio, y: Ratio) {
  require is_sum(total, a, b), is_exactly(a, x), is_exactly(b, y)
  claim is_exactly(total, x.plus(y))

  // a + b is x + y,
  sums_are_equal(exact(a), exact(b), x, y)

  // and the total is a + b.
  equals_carries_over(exact(total), exact(a).plus(exact(b)), x.plus(y))
}

pub proof fn difference_is_exact(total: Fraction, a: Fraction, b: Fraction, x: Ratio, y: Ratio) {
  require is_sum(total, a, b), is_exactly(total, x), is_exactly(a, y)
  claim is_exactly(b, x.minus(y))

  // total - a is x - y,
  sums_are_equal(exact(total), exact(a).times(-1), x, y.times(-1))

  // and b is total - a.
  equals_carries_over(exact(b), exact(total).minus(exact(a)), x.minus(y))
}

// Two stretches that are equally long still are, once the same is added to the end of each.
pub proof fn grow_alike(
  start: Ratio,
  end: Ratio,
  other_start: Ratio,
  other_end: Ratio,
  more: Ratio,
) {
  require end.minus(start).is_same_as(other_end.minus(other_start))
  claim end.plus(more).minus(start).is_same_as(other_end.plus(more).minus(other_start))
}

pub proof fn stays_after(start: Ratio, end: Ratio, more: Ratio) {
  require end.minus(start).numerator >= 0, more.numerator > 0
  claim end.plus(more).minus(start).numerator >= 0
}

// A stretch has this many beats, once what it lacks is added to its end.
pub proof fn reaches(start: Ratio, end: Ratio, beats: Int) {
  spec longer = end.plus(ratio_of(beats).minus(end.minus(start))).minus(start)
  claim longer.is_same_as(ratio_of(beats)) and longer.rounded_up() == beats
}

pub proof fn rest_rounds_up(total: Int, part: Ratio) {
  claim ratio_of(total).minus(part).rounded_up() == total - part.rounded_down()
}

// Equal numbers compare with whole numbers in the same way.
pub proof fn compares_alike(fraction: Fraction, ratio: Ratio, number: Int) {
  require is_exactly(fraction, ratio)
  claim has_value(fraction, number, 1) == ratio.is_same_as(ratio_of(number))
}

pub proof fn rounds_alike(fraction: Fraction, ratio: Ratio) {
  require is_exactly(fraction, ratio)
  claim fraction.numerator.ceil_div(fraction.denominator) == ratio.rounded_up()

  spec up = ratio.rounded_up()
  keeps_order(ratio, exact(fraction), up)
  keeps_order(ratio, exact(fraction), up - 1)
}

pub proof fn rounds_down_alike(fraction: Fraction, ratio: Ratio) {
  require is_exactly(fraction, ratio)
  claim fraction.numerator.floor_div(fraction.denominator) == ratio.rounded_down()

  spec down = ratio.rounded_down()
  keeps_order(ratio.times(-1), exact(fraction).times(-1), -down)
  keeps_order(ratio.times(-1), exact(fraction).times(-1), -down - 1)
}

proof fn keeps_order(a: Ratio, b: Ratio, number: Int) {
  require a.is_same_as(b)
  claim (a.numerator <= number * a.denominator) == (b.numerator <= number * b.denominator)
}

proof fn sums_are_equal(a: Ratio, b: Ratio, x: Ratio, y: Ratio) {
  require a.is_same_as(x), b.is_same_as(y)
  claim a.plus(b).is_same_as(x.plus(y))
}

proof fn equals_carries_over(a: Ratio, b: Ratio, c: Ratio) {
  require a.is_same_as(b), b.is_same_as(c)
  claim a.is_same_as(c)
}
