fn ratio(numerator: Int, denominator: Int) -> Fraction { Fraction { numerator, denominator } }

expect ratio(1, 2).plus(ratio(1, 3)) == ratio(5, 6)
expect ratio(1, 3).minus(ratio(5, 6)) == ratio(-1, 2)
expect ratio(2, 3).times(ratio(9, 2)) == whole(3)
expect ratio(1, 2).over(ratio(-3, 4)) == ratio(-2, 3)
expect ratio(1, 3).is_less_than(ratio(1, 2)) and not ratio(2, 4).is_less_than(ratio(1, 2))
expect ratio(6, 3).to_int() == 2 and ratio(7, 3).to_int() is none
expect "{ratio(3, 2)} {whole(4)}" == "3/2 4"

test "an answer that doesn't fit is refused, and one that does isn't" {
  largest = Int.max_value()
  expect whole(largest).plus(whole(1)) fails Overflow {}
  expect ratio(1, largest).plus(ratio(1, largest - 1)) fails Overflow {}
  expect ratio(1, largest).plus(ratio(largest - 1, largest)) == whole(1)
  expect ratio(Int.min_value(), largest).minus(ratio(Int.min_value(), largest)) == whole(0)
}

test "answers are in their lowest terms" (a: i16, b: u16, c: i16, d: u16) {
  (x, y) = (ratio(a, Int(b) + 1), ratio(c, Int(d) + 1))
  for answer in [x.plus(y), x.minus(y), x.times(y)] {
    expect answer.numerator.gcd(answer.denominator) == 1
  }
}
