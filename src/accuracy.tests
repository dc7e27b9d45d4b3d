import ./samples { SmallMatrix, every_input, int, matrix_of }

test "coefficients that are exact cause no error" {
  exact = matrix_of(samples.bt709, samples.bt709)
  worst = worst_error(exact, coefficients.choose(exact, 8), 10)
  expect worst.before_shift.text() == "0" and worst.after_shift.text() == "1/2"
}

test "the worst error is the worst over every input" (small: SmallMatrix, size: u8) {
  exact = small.exact()
  chosen = coefficients.choose(exact, 9 + Int(size) % 4)
  one = 1 << chosen.shift

  // In units of 1 / (one * denominator).
  var errors = Map<(Int, [Int; 3]), Int>()
  for input in every_input(2) {
    for channel in 0..3 {
      sum = [0, 1, 2].sum(at => int(chosen.rows[channel][at]) * input[at])
      exact_sum = [0, 1, 2].sum(at => Int(small.rows[channel][at]) * input[at])
      errors[(channel, input)] = (sum * small.denominator - exact_sum * one).abs()
    }
  }

  largest = errors.values().max() else panic("there are inputs")
  code = one * small.denominator
  worst = worst_error(exact, chosen, 2)
  expect worst.before_shift.text() == Fraction.of(largest, code).text()
  expect worst.after_shift.text() == Fraction.of(largest + one / 2 * small.denominator, code).text()
  expect errors[(worst.channel, [int(worst.input[0]), int(worst.input[1]), int(worst.input[2])])]
    == largest
}
