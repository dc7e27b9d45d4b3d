// Why `choose` misses no shift that fits, and names the smallest word.
part of coefficients

proof fn same_shift_same_fit(chosen: Coefficients, other: Coefficients, exact: Matrix, bits: Int) {
  require is_rounding_of(chosen, exact), is_rounding_of(other, exact), other.shift == chosen.shift
  claim fits_word(other, bits) == fits_word(chosen, bits)

  prove every at in 0..3 {
    every column in 0..3 {
      chosen.rows[at][column].value() == other.rows[at][column].value()
    }
  } by {
    numerators = scaled_values(exact, at, chosen.shift)
    rounding.only_one_row_is_rounded(chosen.rows[at], other.rows[at], numerators, exact.denominator)
  }
}

// Whether a whole number is less than 1 from `numerator * 2^shift / denominator`.
spec fn is_near(whole: Int, numerator: Int, denominator: Int, shift: Int) -> Bool {
  -denominator < whole * denominator - numerator * power(2, shift) < denominator
}

proof fn every_entry_limits_shift(chosen: Coefficients, exact: Matrix, bits: Int) {
  require is_rounding_of(chosen, exact), fits_word(chosen, bits)
  claim every at in 0..3 {
    every column in 0..3 {
      size = exact.rows[at][column].magnitude.value()
      size == 0
        or chosen.shift + big.bit_size(size) <= bits + big.bit_size(exact.denominator.value())
    }
  } by {
    entry_limits_shift(
      chosen.rows[at][column].value(),
      exact.rows[at][column].value(),
      exact.denominator.value(),
      chosen.shift,
      bits,
    )
  }
}

// An entry that fits is under 2^bits, so its numerator can only be so much longer than the
// denominator.
proof fn entry_limits_shift(whole: Int, numerator: Int, denominator: Int, shift: Int, bits: Int) {
  require denominator > 0,
    shift >= 0,
    fits(whole, bits),
    is_near(whole, numerator, denominator, shift)
  claim numerator == 0
    or shift + big.bit_size(max(numerator, -numerator)) <= bits + big.bit_size(denominator)

  size = max(numerator, -numerator)
  if size > 0 {
    above = big.bit_size(size) - 1
    below = big.bit_size(denominator)
    big.bit_size_lower_bound(size)
    big.bit_size_upper_bound(denominator)
    prove size * power(2, shift) < power(2, bits) * denominator
    big.exponents_add(2, above, shift)
    big.exponents_add(2, bits, below)
    if bits + below <= above + shift { big.power_of_two_is_monotonic(bits + below, above + shift) }
  }
}

// What fits at some shift also fits at a shift of 0.
proof fn no_shift_takes_less_room(
  unshifted: Coefficients,
  other: Coefficients,
  exact: Matrix,
  bits: Int,
) {
  require is_rounding_of(unshifted, exact),
    is_rounding_of(other, exact),
    unshifted.shift == 0,
    bits >= 2
  claim if fits_word(other, bits) { fits_word(unshifted, bits) }

  if other.shift == 0 {
    same_shift_same_fit(unshifted, other, exact, bits)
  } else if fits_word(other, bits) {
    prove every at in 0..3 {
      every column in 0..3 { fits(unshifted.rows[at][column].value(), bits) }
    } by {
      entry_fits_unshifted(
        unshifted.rows[at][column].value(),
        other.rows[at][column].value(),
        exact.rows[at][column].value(),
        exact.denominator.value(),
        other.shift,
        bits,
      )
    }
  }
}

// An entry that's too large is at least 1, so a shift adds more to it than rounding can take off.
proof fn entry_fits_unshifted(
  whole: Int,
  shifted: Int,
  numerator: Int,
  denominator: Int,
  shift: Int,
  bits: Int,
) {
  require denominator > 0, shift >= 1, bits >= 2, fits(shifted, bits)
  require is_near(whole, numerator, denominator, 0), is_near(shifted, numerator, denominator, shift)
  claim fits(whole, bits)
}
