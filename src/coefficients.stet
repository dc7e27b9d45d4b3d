// Chooses the integers that stand for an exact matrix in a word of a given size.
import big { Integer, power }
import ./conversion { Matrix, rows_add_up_to_one }
import ./rounding
import ./vector { Vector, total }
import ./word { fits }

// Each number stands for itself over 2^shift.
pub data Coefficients { rows: [Vector; 3], shift: Size }

pub data WordTooSmall { needed_bits: Size }

// What's added to a sum before it's shifted, so that the shift rounds to the nearest.
pub fn Coefficients.half(self) -> Integer {
  claim result.value() == power(2, @shift) / 2

  if @shift == 0 { Integer.from_int(0) } else { Integer.from_int(1).shl(@shift - 1) }
}

// A row of the exact matrix in the coefficients' units. It's still over the matrix's denominator.
pub fn scaled_row(exact: Matrix, row: vector.Axis, shift: Size) -> Vector {
  claim every column in 0..3 {
    result[column].value() == exact.rows[row][column].value() * power(2, shift)
  }

  vector.scale(exact.rows[row], Integer.from_int(1).shl(shift))
}

pub spec fn is_rounding_of(chosen: Coefficients, exact: Matrix) -> Bool {
  every at, row in chosen.rows {
    rounding.is_rounded(row, scaled_row(exact, at, chosen.shift), exact.denominator)
  }
}

pub spec fn keeps_gray(chosen: Coefficients) -> Bool {
  every row in chosen.rows { total(row) == power(2, chosen.shift) }
}

// Uses the largest shift at which every coefficient fits in `bits`, sign included.
pub fn choose(exact: Matrix, bits: Size) -> Coefficients {
  claim if succeeds {
    every row in result.rows {
      every number in row { fits(number.value(), bits) }
    }
  }

  claim if succeeds { is_rounding_of(result, exact) }
  claim if succeeds and rows_add_up_to_one(exact) { keeps_gray(result) }

  var shift = shift_limit(exact, bits)
  loop {
    candidate = round_at(exact, shift)
    needed_bits = max(
      row_bits(candidate.rows[0]),
      max(row_bits(candidate.rows[1]), row_bits(candidate.rows[2])),
    )
    if needed_bits <= bits { return candidate }
    if shift == 0 { fail WordTooSmall { needed_bits } }
    shift -= 1
  }
}

// With any larger shift, the largest entry would be over 2^bits. The best is a few steps below it.
fn shift_limit(exact: Matrix, bits: Size) -> Size {
  var longest = 0
  for row in exact.rows {
    for numerator in row { longest = max(longest, numerator.magnitude.bit_length()) }
  }

  max(bits + exact.denominator.magnitude.bit_length() - longest, 0)
}

fn round_at(exact: Matrix, shift: Size) -> Coefficients {
  claim result.shift == shift and is_rounding_of(result, exact)
  claim if rows_add_up_to_one(exact) { keeps_gray(result) }

  rows = [round_row(exact, 0, shift), round_row(exact, 1, shift), round_row(exact, 2, shift)]
  Coefficients { rows, shift }
}

fn round_row(exact: Matrix, at: vector.Axis, shift: Size) -> Vector {
  claim rounding.is_rounded(result, scaled_row(exact, at, shift), exact.denominator)
  claim if rows_add_up_to_one(exact) { total(result) == power(2, shift) }

  numerators = scaled_row(exact, at, shift)
  row = rounding.round_row(numerators, exact.denominator)

  // A row that adds up to 1 adds up to 2^shift once it's scaled, and that's a whole number.
  prove if rows_add_up_to_one(exact) { total(row) == power(2, shift) } by {
    rounding.whole_sum_is_kept(row, numerators, exact.denominator, power(2, shift))
  }

  row
}

fn row_bits(row: Vector) -> Size {
  max(word.signed_bits(row[0]), max(word.signed_bits(row[1]), word.signed_bits(row[2])))
}
