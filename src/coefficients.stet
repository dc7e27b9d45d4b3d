// Chooses the integers that stand for an exact matrix in a word of a given size.
part proofs/coefficients

import big { Integer, power }
import ./conversion { Matrix, is_zero, rows_add_up_to_one }
import ./rounding
import ./vector { Values, Vector, total }
import ./word { WordSize, fits }

// Each number stands for itself over 2^shift.
pub data Coefficients { rows: [Vector; 3], shift: Size }

// The integer that stands for 1.
pub fn Coefficients.one(self) -> Integer {
  claim result.value() == power(2, @shift)

  Integer.from_int(1).shl(@shift)
}

// What's added to a sum before it's shifted, so that the shift rounds to the nearest.
pub fn Coefficients.half(self) -> Integer {
  claim result.value() == power(2, @shift) / 2

  if @shift == 0 { Integer.from_int(0) } else { Integer.from_int(1).shl(@shift - 1) }
}

// A row of the exact matrix in the coefficients' units. It's still over the matrix's denominator.
pub fn scaled_row(exact: Matrix, row: vector.Axis, shift: Size) -> Vector {
  claim every column in 0..3 {
    result[column].value() == exact.rows[row][column].value() * power(2, shift)
  }

  vector.scale(exact.rows[row], Integer.from_int(1).shl(shift))
}

// The same for claims, which can then speak of shifts that are too large to compute.
spec fn scaled_values(exact: Matrix, at: vector.Axis, shift: Int) -> Values {
  row = exact.rows[at]
  one = power(2, shift)
  Values { first: row[0].value() * one, second: row[1].value() * one, third: row[2].value() * one }
}

pub spec fn is_rounding_of(chosen: Coefficients, exact: Matrix) -> Bool {
  every at, row in chosen.rows {
    rounding.is_rounded(row, scaled_values(exact, at, chosen.shift), exact.denominator)
  }
}

pub spec fn Coefficients.rows_add_up_to_one(self) -> Bool {
  every row in @rows { total(row) == power(2, @shift) }
}

pub spec fn fits_word(chosen: Coefficients, bits: Int) -> Bool {
  every row in chosen.rows {
    every number in row { fits(number.value(), bits) }
  }
}

// Whether a word of this size can hold the matrix, at any shift.
pub spec fn can_hold(exact: Matrix, bits: Int) -> Bool {
  any chosen: Coefficients { is_rounding_of(chosen, exact) and fits_word(chosen, bits) }
}

// The size of the smallest word that can hold the matrix. No shift takes less room than 0 does.
pub fn smallest_word(exact: Matrix) -> Size {
  claim every bits: Int { can_hold(exact, bits) == (bits >= result) } by {
    shift_of_zero_decides(round_at(exact, 0), exact, bits)
  }

  word_size(round_at(exact, 0))
}

// Uses the largest shift at which every coefficient fits in `bits`, sign included.
pub fn choose(exact: Matrix, bits: WordSize) -> Coefficients {
  proved require can_hold(exact, bits)
  claim terminates
  claim fits_word(result, bits) and is_rounding_of(result, exact)
  claim if rows_add_up_to_one(exact) { result.rows_add_up_to_one() }

  // No larger shift fits. All shifts would fit a matrix of zeros, but no two panels have one.
  claim every other: Coefficients {
    if is_rounding_of(other, exact) and fits_word(other, bits) and not is_zero(exact) {
      other.shift <= result.shift
    }
  }

  var shift = shift_limit(exact, bits)
  loop {
    // No shift that has been passed over fits.
    invariant every other: Coefficients {
      if is_rounding_of(other, exact) and fits_word(other, bits) and not is_zero(exact) {
        other.shift <= shift
      }
    }

    candidate = round_at(exact, shift)
    prove every other: Coefficients {
      if is_rounding_of(other, exact) and other.shift == shift {
        fits_word(other, bits) == fits_word(candidate, bits)
      }
    } by {
      same_shift_same_fit(candidate, other, exact, bits)
    }

    if word_size(candidate) <= bits { return candidate }

    // The word holds the matrix at a shift of 0, so the search stops there at the latest.
    prove shift > 0 by {
      if shift == 0 { shift_of_zero_decides(candidate, exact, bits) }
    }

    shift -= 1
  }
}

// With any larger shift, the largest entry would be over 2^bits. The best is a few steps below it.
fn shift_limit(exact: Matrix, bits: WordSize) -> Size {
  claim every other: Coefficients {
    if is_rounding_of(other, exact) and fits_word(other, bits) and not is_zero(exact) {
      other.shift <= result
    }
  } by {
    every_entry_limits_shift(other, exact, bits)
  }

  longest =
    max(row_length(exact.rows[0]), max(row_length(exact.rows[1]), row_length(exact.rows[2])))
  max(bits + exact.denominator.magnitude.bit_length() - longest, 0)
}

fn row_length(row: Vector) -> Size {
  max(
    row[0].magnitude.bit_length(),
    max(row[1].magnitude.bit_length(), row[2].magnitude.bit_length()),
  )
}

pub fn round_at(exact: Matrix, shift: Size) -> Coefficients {
  claim result.shift == shift and is_rounding_of(result, exact)
  claim if rows_add_up_to_one(exact) { result.rows_add_up_to_one() }

  rows = [round_row(exact, 0, shift), round_row(exact, 1, shift), round_row(exact, 2, shift)]
  Coefficients { rows, shift }
}

fn round_row(exact: Matrix, at: vector.Axis, shift: Size) -> Vector {
  claim rounding.is_rounded(result, scaled_values(exact, at, shift), exact.denominator)
  claim if rows_add_up_to_one(exact) { total(result) == power(2, shift) }

  numerators = scaled_row(exact, at, shift)
  row = rounding.round_row(numerators, exact.denominator)

  // A row that adds up to 1 adds up to 2^shift once it's scaled, and that's a whole number.
  prove if rows_add_up_to_one(exact) { total(row) == power(2, shift) } by {
    rounding.whole_sum_is_kept(row, vector.values(numerators), exact.denominator, power(2, shift))
  }

  row
}

// The size of the smallest word that holds all nine.
pub fn word_size(chosen: Coefficients) -> Size {
  claim every bits: Int { fits_word(chosen, bits) == (bits >= result) }

  max(row_bits(chosen.rows[0]), max(row_bits(chosen.rows[1]), row_bits(chosen.rows[2])))
}

fn row_bits(row: Vector) -> Size {
  max(word.signed_bits(row[0]), max(word.signed_bits(row[1]), word.signed_bits(row[2])))
}
