// Why `choose` misses no shift that fits, and why no word below `smallest_word` would do.
part of coefficients

proof fn same_shift_same_fit(chosen: Coefficients, other: Coefficients, exact: Matrix, bits: Int) {
  require is_rounding_of(chosen, exact), is_rounding_of(other, exact), other.shift == chosen.shift
  claim fits_word(other, bits) == fits_word(chosen, bits)

  prove every at in 0..3 {
    every column in 0..3 {
      chosen.rows[at][column].value() == other.rows[at][column].value()
    }
  } by {
    numerators = scaled_values(exact, at, chosen.shift)
    rounding.only_one_row_is_rounded(chosen.rows[at], other.rows[at], numerators, exact.denominator)
  }
}

// Whether a whole number is less than 1 from `numerator * 2^shift / denominator`.
spec fn is_near(whole: Int, numerator: Int, denominator: Int, shift: Int) -> Bool {
  -denominator < whole * denominator - numerator * power(2, shift) < denominator
}

proof fn every_entry_limits_shift(chosen: Coefficients, exact: Matrix, bits: Int) {
  require is_rounding_of(chosen, exact), fits_word(chosen, bits)
  claim every at in 0..3 {
    every column in 0..3 {
      size = exact.rows[at][column].magnitude.value()
      size == 0
        or chosen.shift + big.bit_size(size) <= bits + big.bit_size(exact.denominator.value())
    }
  } by {
    entry_limits_shift(
      chosen.rows[at][column].value(),
      exact.rows[at][column].value(),
      exact.denominator.value(),
      chosen.shift,
      bits,
    )
  }
}

// An entry that fits is under 2^bits, so its numerator can only be so much longer than the
// denominator.
proof fn entry_limits_shift(whole: Int, numerator: Int, denominator: Int, shift: Int, bits: Int) {
  require denominator > 0,
    shift >= 0,
    fits(whole, bits),
    is_near(whole, numerator, denominator, shift)
  claim numerator == 0
    or shift + big.bit_size(max(numerator, -numerator)) <= bits + big.bit_size(denominator)

  size = max(numerator, -numerator)
  if size > 0 {
    above = big.bit_size(size) - 1
    below = big.bit_size(denominator)
    big.bit_size_lower_bound(size)
    big.bit_size_upper_bound(denominator)
    prove size * power(2, shift) < power(2, bits) * denominator
    big.exponents_add(2, above, shift)
    big.exponents_add(2, bits, below)
    if bits + below <= above + shift { big.power_of_two_is_monotonic(bits + below, above + shift) }
  }
}

proof fn shift_of_zero_decides(unshifted: Coefficients, exact: Matrix, bits: Int) {
  require is_rounding_of(unshifted, exact), unshifted.shift == 0
  claim can_hold(exact, bits) == fits_word(unshifted, bits)

  prove every other: Coefficients {
    if is_rounding_of(other, exact) and fits_word(other, bits) { fits_word(unshifted, bits) }
  } by {
    no_shift_takes_less_room(unshifted, other, exact, bits)
  }
}

// What fits at some shift also fits at a shift of 0.
proof fn no_shift_takes_less_room(
  unshifted: Coefficients,
  other: Coefficients,
  exact: Matrix,
  bits: Int,
) {
  require is_rounding_of(unshifted, exact), is_rounding_of(other, exact), unshifted.shift == 0
  claim if fits_word(other, bits) { fits_word(unshifted, bits) }

  if other.shift == 0 {
    same_shift_same_fit(unshifted, other, exact, bits)
  } else if fits_word(other, bits) and bits == 1 {
    prove every at in 0..3 {
      every column in 0..3 { fits(unshifted.rows[at][column].value(), 1) }
    } by {
      shift_spreads_out(exact, at, other.shift)
      row_fits_one_bit_unshifted(
        unshifted.rows[at],
        other.rows[at],
        scaled_values(exact, at, 0),
        scaled_values(exact, at, other.shift),
        exact.denominator,
      )
    }
  } else if fits_word(other, bits) {
    prove every at in 0..3 {
      every column in 0..3 { fits(unshifted.rows[at][column].value(), bits) }
    } by {
      entry_fits_unshifted(
        unshifted.rows[at][column].value(),
        other.rows[at][column].value(),
        exact.rows[at][column].value(),
        exact.denominator.value(),
        other.shift,
        bits,
      )
    }
  }
}

// One bit holds only -1 and 0. Unshifted, such a row could only get a 1 beside a -1, for entries
// that are at least 1 apart. Any shift takes those too far apart to be rounded to 0 and -1.
proof fn row_fits_one_bit_unshifted(
  row: Vector,
  shifted_row: Vector,
  entries: Values,
  shifted: Values,
  denominator: Integer,
) {
  require is_spread_out(shifted, entries)
  require every number in shifted_row { -1 <= number.value() <= 0 }
  require rounding.is_rounded(row, entries, denominator)
  require rounding.is_rounded(shifted_row, shifted, denominator)
  claim every number in row { -1 <= number.value() <= 0 }

  prove every number in row { -1 <= number.value() <= 1 }
}

// Whether each entry, each gap between two, and their sum have all at least doubled.
spec fn is_spread_out(after: Values, before: Values) -> Bool {
  has_doubled(after.first, before.first)
    and has_doubled(after.second, before.second)
    and has_doubled(after.third, before.third)
    and has_doubled(after.first - after.second, before.first - before.second)
    and has_doubled(after.first - after.third, before.first - before.third)
    and has_doubled(after.second - after.third, before.second - before.third)
    and has_doubled(
      after.first + after.second + after.third,
      before.first + before.second + before.third,
    )
}

spec fn has_doubled(after: Int, before: Int) -> Bool {
  (before < 0 or after >= 2 * before) and (before > 0 or after <= 2 * before)
}

proof fn shift_spreads_out(exact: Matrix, at: vector.Axis, shift: Int) {
  require shift >= 1
  claim is_spread_out(scaled_values(exact, at, shift), scaled_values(exact, at, 0))
}

// An entry that's too large is at least 1, so a shift adds more to it than rounding can take off.
proof fn entry_fits_unshifted(
  whole: Int,
  shifted: Int,
  numerator: Int,
  denominator: Int,
  shift: Int,
  bits: Int,
) {
  require denominator > 0, shift >= 1, bits >= 2, fits(shifted, bits)
  require is_near(whole, numerator, denominator, 0), is_near(shifted, numerator, denominator, shift)
  claim fits(whole, bits)
}
