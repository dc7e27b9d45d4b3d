// How far the integer matrix's outputs can be from the exact ones.
part proofs/accuracy

import big { Integer, power }
import ./coefficients { Coefficients }
import ./conversion { Matrix }
import ./fraction { Fraction }
import ./inputs { Extreme, is_valid }
import ./numeral
import ./pixel { output, weighted_sum }
import ./vector { Axis, Vector }

// Both errors are in output codes. `before_shift` is just what the coefficients cause, and it's
// reached on this channel for this input. `after_shift` is a bound that allows for the rounding
// too.
pub data WorstError { before_shift: Fraction, after_shift: Fraction, channel: Axis, input: Vector }

// How far an output is from what the exact matrix gives, times the matrix's denominator.
pub spec fn output_error(exact: Matrix, chosen: Coefficients, channel: Axis, input: Vector) -> Int {
  error = output(chosen, channel, input) * exact.denominator.value()
    - weighted_sum(exact.rows[channel], input)
  max(error, -error)
}

// Whether an output is no further than `bound` from what the exact matrix gives.
pub spec fn is_within(
  bound: Fraction,
  exact: Matrix,
  chosen: Coefficients,
  channel: Axis,
  input: Vector,
) -> Bool {
  output_error(exact, chosen, channel, input) * bound.denominator.value()
    <= bound.numerator.value() * exact.denominator.value()
}

// Whether the text is a number, and no output for a valid input is further off than that.
pub spec fn is_bound(figure: [u8], exact: Matrix, chosen: Coefficients, input_bits: Size) -> Bool {
  bound = numeral.value_of(figure) else return false
  every input: Vector {
    every channel in 0..3 {
      if is_valid(input, input_bits) {
        output_error(exact, chosen, channel, input) * bound.denominator
          <= bound.numerator * exact.denominator.value()
      }
    }
  }
}

// Whether `bound` is at most one code above an output's error.
pub spec fn is_nearly_reached(
  bound: Fraction,
  exact: Matrix,
  chosen: Coefficients,
  channel: Axis,
  input: Vector,
) -> Bool {
  denominator = exact.denominator.value()
  bound.numerator.value() * denominator
    <= (output_error(exact, chosen, channel, input) + denominator) * bound.denominator.value()
}

// How far a row's sum is above the exact output, times 2^shift and the matrix's denominator.
pub spec fn drift(exact: Matrix, chosen: Coefficients, channel: Axis, input: Vector) -> Int {
  weighted_sum(chosen.rows[channel], input) * exact.denominator.value()
    - weighted_sum(exact.rows[channel], input) * power(2, chosen.shift)
}

// Whether the channel and the input are the worst before the shift, and `before_shift` is their
// error.
pub spec fn is_worst(
  worst: WorstError,
  exact: Matrix,
  chosen: Coefficients,
  input_bits: Size,
) -> Bool {
  named = drift(exact, chosen, worst.channel, worst.input)
  largest = max(named, -named)
  is_valid(worst.input, input_bits)
    and worst.before_shift.equals(largest, exact.denominator.value() * power(2, chosen.shift))
    and every input: Vector {
      every channel in 0..3 {
        if is_valid(input, input_bits) {
          -largest <= drift(exact, chosen, channel, input) <= largest
        }
      }
    }
}

pub fn worst_error(exact: Matrix, chosen: Coefficients, input_bits: Size) -> WorstError {
  claim every input: Vector {
    every channel in 0..3 {
      if is_valid(input, input_bits) {
        is_within(result.after_shift, exact, chosen, channel, input)
      }
    }
  }

  claim is_worst(result, exact, chosen, input_bits)

  // The bound adds just what the shift can round off, which is half a code if there is a shift.
  claim result.after_shift.denominator == result.before_shift.denominator
  claim 2 * (result.after_shift.numerator.value() - result.before_shift.numerator.value())
    == if chosen.shift == 0 { 0 } else { result.after_shift.denominator.value() }

  // Nobody buys a wider word for an error that's far from any real one.
  claim is_nearly_reached(result.after_shift, exact, chosen, result.channel, result.input)

  drifts = [
    worst_drift(exact, chosen, 0, input_bits),
    worst_drift(exact, chosen, 1, input_bits),
    worst_drift(exact, chosen, 2, input_bits),
  ]

  var channel: Axis = 0
  if drifts[1].sum.compare(drifts[channel].sum) > 0 { channel = 1 }
  if drifts[2].sum.compare(drifts[channel].sum) > 0 { channel = 2 }

  largest = drifts[channel].sum
  code = exact.denominator.shl(chosen.shift)
  after_shift = Fraction {
    numerator: largest.add(chosen.half().mul(exact.denominator)),
    denominator: code,
  }

  prove every input: Vector {
    every at in 0..3 {
      if is_valid(input, input_bits) { is_within(after_shift, exact, chosen, at, input) }
    }
  } by {
    if is_valid(input, input_bits) {
      shift_adds_half(after_shift, largest.value(), exact, chosen, at, input)
    }
  }

  proof shift_hides_half(
    after_shift,
    largest.value(),
    exact,
    chosen,
    channel,
    drifts[channel].input,
  )

  WorstError {
    before_shift: Fraction { numerator: largest, denominator: code },
    after_shift,
    channel,
    input: drifts[channel].input,
  }
}

// The input that takes one channel furthest from the exact output, up or down, and how far.
fn worst_drift(exact: Matrix, chosen: Coefficients, channel: Axis, input_bits: Size) -> Extreme {
  claim every input: Vector {
    if is_valid(input, input_bits) {
      -result.sum.value() <= drift(exact, chosen, channel, input) <= result.sum.value()
    }
  }

  claim is_valid(result.input, input_bits) and result.sum.value() >= 0
  claim result.sum.value() == max(
    drift(exact, chosen, channel, result.input),
    -drift(exact, chosen, channel, result.input),
  )

  errors = vector.subtract(
    vector.scale(chosen.rows[channel], exact.denominator),
    coefficients.scaled_row(exact, channel, chosen.shift),
  )

  prove every input: Vector {
    weighted_sum(errors, input) == drift(exact, chosen, channel, input)
  }

  reach = inputs.reach(errors, input_bits)
  below = Extreme { input: reach.lowest.input, sum: reach.lowest.sum.neg() }
  if below.sum.compare(reach.highest.sum) >= 0 { below } else { reach.highest }
}
