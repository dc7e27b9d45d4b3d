// What the shift's rounding does to the error that the coefficients cause.
part of accuracy

// Whether `bound` is a drift of `largest`, plus the most that the shift can round off.
spec fn is_drift_plus_half(bound: Fraction, largest: Int, exact: Matrix, shift: Size) -> Bool {
  bound.numerator.value() == largest + power(2, shift) / 2 * exact.denominator.value()
    and bound.denominator.value() == exact.denominator.value() * power(2, shift)
}

proof fn shift_moves_by_half(exact: Matrix, chosen: Coefficients, channel: Axis, input: Vector) {
  spec one = power(2, chosen.shift)
  spec size = max(drift(exact, chosen, channel, input), -drift(exact, chosen, channel, input))
  spec half = one / 2 * exact.denominator.value()
  claim size - half <= output_error(exact, chosen, channel, input) * one <= size + half

  denominator = exact.denominator.value()
  rounded_by = output(chosen, channel, input) * one - weighted_sum(chosen.rows[channel], input)
  prove -(one / 2) <= rounded_by <= one / 2
  mul_monotonic(-(one / 2), rounded_by, denominator)
  error = output(chosen, channel, input) * denominator - weighted_sum(exact.rows[channel], input)

  // The error is what the shift rounds off, plus what the coefficients cause.
  prove error * one == rounded_by * denominator + drift(exact, chosen, channel, input)
}

proof fn shift_adds_half(
  bound: Fraction,
  largest: Int,
  exact: Matrix,
  chosen: Coefficients,
  channel: Axis,
  input: Vector,
) {
  require -largest <= drift(exact, chosen, channel, input) <= largest
  require is_drift_plus_half(bound, largest, exact, chosen.shift)
  claim is_within(bound, exact, chosen, channel, input)

  shift_moves_by_half(exact, chosen, channel, input)
}

proof fn shift_hides_half(
  bound: Fraction,
  largest: Int,
  exact: Matrix,
  chosen: Coefficients,
  channel: Axis,
  input: Vector,
) {
  require largest
    == max(drift(exact, chosen, channel, input), -drift(exact, chosen, channel, input))
  require is_drift_plus_half(bound, largest, exact, chosen.shift)
  claim is_nearly_reached(bound, exact, chosen, channel, input)

  one = power(2, chosen.shift)
  denominator = exact.denominator.value()
  shift_moves_by_half(exact, chosen, channel, input)
  mul_monotonic(2 * (one / 2), one, denominator)
}

pub proof fn rounding_up_keeps_bound(
  figure: [u8],
  bound: Fraction,
  exact: Matrix,
  chosen: Coefficients,
  input_bits: Size,
) {
  require bound.is_rounded_up_to(figure)
  require every input: Vector {
    every channel in 0..3 {
      if is_valid(input, input_bits) { is_within(bound, exact, chosen, channel, input) }
    }
  }

  claim is_bound(figure, exact, chosen, input_bits)
}
