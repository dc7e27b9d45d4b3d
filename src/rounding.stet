// Rounds the three numbers of a row together. Rounded one by one, they could gain or lose a step
// between them, and that would tint gray.
import big { Integer }
import ./vector { Axis, Values, Vector, total }

// How far a whole number is above `numerator / denominator`, times the denominator.
pub spec fn excess(whole: Integer, numerator: Int, denominator: Integer) -> Int {
  whole.value() * denominator.value() - numerator
}

// The three distances added up, times the denominator.
pub spec fn distance(row: Vector, numerators: Values, denominator: Integer) -> Int {
  first = excess(row[0], numerators.first, denominator)
  second = excess(row[1], numerators.second, denominator)
  third = excess(row[2], numerators.third, denominator)
  max(first, -first) + max(second, -second) + max(third, -third)
}

// Each number is less than 1 from its exact value, and their sum is at most 1/2 from the exact sum.
// No number is more than 1 further above its exact value than another is. If it's just 1, the two
// were tied, and it's the earlier one that was raised.
pub spec fn is_rounded(row: Vector, numerators: Values, denominator: Integer) -> Bool {
  one = denominator.value()
  first = excess(row[0], numerators.first, denominator)
  second = excess(row[1], numerators.second, denominator)
  third = excess(row[2], numerators.third, denominator)
  lowest = min(first, min(second, third))
  highest = max(first, max(second, third))
  -one < lowest
    and highest < one
    and -one < first - second <= one
    and -one < first - third <= one
    and -one < second - third <= one
    and -one < 2 * (first + second + third) <= one
}

// Rounds all three down, and then raises those that lost the most until the sum is right.
pub fn round_row(numerators: Vector, denominator: Integer) -> Vector {
  proved require denominator.value() > 0
  claim is_rounded(result, vector.values(numerators), denominator)

  first = divide(numerators[0], denominator)
  second = divide(numerators[1], denominator)
  third = divide(numerators[2], denominator)
  lost = [first.remainder, second.remainder, third.remainder]
  [
    first.quotient.add_int(raise(lost, 0, denominator)),
    second.quotient.add_int(raise(lost, 1, denominator)),
    third.quotient.add_int(raise(lost, 2, denominator)),
  ]
}

fn divide(numerator: Integer, denominator: Integer) -> big.Division {
  numerator.div_rem_floor(denominator) else panic("the denominator is positive")
}

// The number that lost the most is raised if the losses add up to 1/2, the next one at 3/2, and the
// last at 5/2. Of two that lost the same, the earlier goes first.
fn raise(lost: Vector, at: Axis, denominator: Integer) -> Int {
  threshold = denominator.mul_int(2 * rank(lost, at) + 1)
  if vector.sum(lost).mul_int(2).compare(threshold) >= 0 { 1 } else { 0 }
}

fn rank(lost: Vector, at: Axis) -> Int {
  var ahead = 0
  for other in 0..3 {
    order = lost[other].compare(lost[at])
    if order > 0 or (order == 0 and other < at) { ahead += 1 }
  }

  ahead
}

// No other row with the same sum is closer to the exact one.
pub proof fn no_row_is_closer(
  row: Vector,
  other: Vector,
  numerators: Values,
  denominator: Integer,
) {
  require is_rounded(row, numerators, denominator), total(other) == total(row)
  claim distance(row, numerators, denominator) <= distance(other, numerators, denominator)

  // Another row moves whole steps from some numbers to others, and no such move gains anything.
  whole_steps(row[0].value(), other[0].value(), denominator.value())
  whole_steps(row[1].value(), other[1].value(), denominator.value())
  whole_steps(row[2].value(), other[2].value(), denominator.value())
}

// `is_rounded` leaves no choice, even in a tie.
pub proof fn only_one_row_is_rounded(
  row: Vector,
  other: Vector,
  numerators: Values,
  denominator: Integer,
) {
  require is_rounded(row, numerators, denominator), is_rounded(other, numerators, denominator)
  claim every at in 0..3 { row[at].value() == other[at].value() }

  // Another row would differ by whole steps, which would put its sum or a gap out of range.
  whole_steps(total(row), total(other), denominator.value())
  whole_steps(row[0].value(), other[0].value(), denominator.value())
  whole_steps(row[1].value(), other[1].value(), denominator.value())
  whole_steps(row[2].value(), other[2].value(), denominator.value())
}

proof fn whole_steps(a: Int, b: Int, step: Int) {
  require step > 0
  claim a == b or a * step >= b * step + step or a * step <= b * step - step
}

// If the exact numbers add up to a whole number, the rounded ones add up to just that.
pub proof fn whole_sum_is_kept(row: Vector, numerators: Values, denominator: Integer, sum: Int) {
  require is_rounded(row, numerators, denominator),
    numerators.first + numerators.second + numerators.third == sum * denominator.value()
  claim total(row) == sum
}
