// How far the integer matrix's outputs can be from the exact ones.
import big { Integer, power }
import ./coefficients { Coefficients }
import ./conversion { Matrix }
import ./fraction { Fraction }
import ./inputs { Extreme, is_valid }
import ./pixel { output, weighted_sum }
import ./vector { Axis, Vector }

// Both errors are in output codes. `before_shift` is just what the coefficients cause, and it's
// reached on this channel for this input. `after_shift` is a bound that allows for the rounding
// too.
pub data WorstError { before_shift: Fraction, after_shift: Fraction, channel: Axis, input: Vector }

// Whether an output is no further than `bound` from what the exact matrix gives.
pub spec fn is_within(
  bound: Fraction,
  exact: Matrix,
  chosen: Coefficients,
  channel: Axis,
  input: Vector,
) -> Bool {
  denominator = exact.denominator.value()
  error = output(chosen, channel, input) * denominator - weighted_sum(exact.rows[channel], input)
  max(error, -error) * bound.denominator.value() <= bound.numerator.value() * denominator
}

// How far a row's sum is above the exact output, times 2^shift and the matrix's denominator.
spec fn drift(exact: Matrix, chosen: Coefficients, channel: Axis, input: Vector) -> Int {
  weighted_sum(chosen.rows[channel], input) * exact.denominator.value()
    - weighted_sum(exact.rows[channel], input) * power(2, chosen.shift)
}

pub fn worst_error(exact: Matrix, chosen: Coefficients, input_bits: Size) -> WorstError {
  claim every input: Vector {
    every channel in 0..3 {
      if is_valid(input, input_bits) {
        is_within(result.after_shift, exact, chosen, channel, input)
      }
    }
  }

  drifts = [
    worst_drift(exact, chosen, 0, input_bits),
    worst_drift(exact, chosen, 1, input_bits),
    worst_drift(exact, chosen, 2, input_bits),
  ]

  var channel: Axis = 0
  if drifts[1].sum.compare(drifts[channel].sum) > 0 { channel = 1 }
  if drifts[2].sum.compare(drifts[channel].sum) > 0 { channel = 2 }

  largest = drifts[channel].sum
  code = exact.denominator.shl(chosen.shift)
  after_shift = Fraction {
    numerator: largest.add(chosen.half().mul(exact.denominator)),
    denominator: code,
  }

  prove every input: Vector {
    every at in 0..3 {
      if is_valid(input, input_bits) { is_within(after_shift, exact, chosen, at, input) }
    }
  } by {
    if is_valid(input, input_bits) {
      shift_adds_half(after_shift, largest.value(), exact, chosen, at, input)
    }
  }

  WorstError {
    before_shift: Fraction { numerator: largest, denominator: code },
    after_shift,
    channel,
    input: drifts[channel].input,
  }
}

// The input that takes one channel furthest from the exact output, up or down, and how far.
fn worst_drift(exact: Matrix, chosen: Coefficients, channel: Axis, input_bits: Size) -> Extreme {
  claim every input: Vector {
    if is_valid(input, input_bits) {
      -result.sum.value() <= drift(exact, chosen, channel, input) <= result.sum.value()
    }
  }

  errors = vector.subtract(
    vector.scale(chosen.rows[channel], exact.denominator),
    coefficients.scaled_row(exact, channel, chosen.shift),
  )

  prove every input: Vector {
    weighted_sum(errors, input) == drift(exact, chosen, channel, input)
  }

  reach = inputs.reach(errors, input_bits)
  below = Extreme { input: reach.lowest.input, sum: reach.lowest.sum.neg() }
  if below.sum.compare(reach.highest.sum) >= 0 { below } else { reach.highest }
}

proof fn shift_adds_half(
  bound: Fraction,
  largest: Int,
  exact: Matrix,
  chosen: Coefficients,
  channel: Axis,
  input: Vector,
) {
  require -largest <= drift(exact, chosen, channel, input) <= largest
  require bound.numerator.value()
    == largest + power(2, chosen.shift) / 2 * exact.denominator.value()
  require bound.denominator.value() == exact.denominator.value() * power(2, chosen.shift)
  claim is_within(bound, exact, chosen, channel, input)

  one = power(2, chosen.shift)
  denominator = exact.denominator.value()
  rounded_by = output(chosen, channel, input) * one - weighted_sum(chosen.rows[channel], input)
  prove -(one / 2) <= rounded_by <= one / 2
  mul_monotonic(rounded_by, one / 2, denominator)
  error = output(chosen, channel, input) * denominator - weighted_sum(exact.rows[channel], input)

  // The error is what the shift rounds off, plus what the coefficients cause.
  prove error * one == rounded_by * denominator + drift(exact, chosen, channel, input)
  mul_monotonic(max(error, -error) * one, bound.numerator.value(), denominator)
}
