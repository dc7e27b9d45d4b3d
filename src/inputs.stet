// The valid inputs, and which of them take a row's sum the furthest.
import big { Integer, power }
import ./pixel { weighted_sum }
import ./vector { Vector, is_negative }

// Each channel is an unsigned number of this many bits.
pub spec fn is_valid(input: Vector, input_bits: Size) -> Bool {
  every level in input { 0 <= level.value() < power(2, input_bits) }
}

// The brightest that a channel of a valid input can be.
pub fn full_level(input_bits: Size) -> Integer {
  claim result.value() == power(2, input_bits) - 1

  Integer.from_int(1).shl(input_bits).sub_int(1)
}

// A valid input, and a row's sum for it.
pub data Extreme { input: Vector, sum: Integer }

pub data Reach { lowest: Extreme, highest: Extreme }

// The sum is highest with the channels that add to it full on and the rest off, and the other way
// round for the lowest.
pub fn reach(row: Vector, input_bits: Size) -> Reach {
  claim every end in [result.lowest, result.highest] {
    is_valid(end.input, input_bits) and end.sum.value() == weighted_sum(row, end.input)
  }

  claim every input: Vector {
    if is_valid(input, input_bits) {
      result.lowest.sum.value() <= weighted_sum(row, input) <= result.highest.sum.value()
    }
  } by {
    product_is_between(row[0].value(), input[0].value(), power(2, input_bits) - 1)
    product_is_between(row[1].value(), input[1].value(), power(2, input_bits) - 1)
    product_is_between(row[2].value(), input[2].value(), power(2, input_bits) - 1)
  }

  full = full_level(input_bits)
  Reach { lowest: lowest_at(row, full), highest: highest_at(row, full) }
}

fn lowest_at(row: Vector, full: Integer) -> Extreme {
  at_corner(row, full, [is_negative(row[0]), is_negative(row[1]), is_negative(row[2])])
}

fn highest_at(row: Vector, full: Integer) -> Extreme {
  at_corner(row, full, [not is_negative(row[0]), not is_negative(row[1]), not is_negative(row[2])])
}

fn at_corner(row: Vector, full: Integer, is_on: [Bool; 3]) -> Extreme {
  input = [level(is_on[0], full), level(is_on[1], full), level(is_on[2], full)]
  Extreme { input, sum: row[0].mul(input[0]).add(row[1].mul(input[1])).add(row[2].mul(input[2])) }
}

fn level(is_on: Bool, full: Integer) -> Integer {
  if is_on { full } else { Integer.from_int(0) }
}

proof fn product_is_between(factor: Int, level: Int, full: Int) {
  claim if 0 <= level <= full {
    if factor < 0 {
      factor * full <= factor * level <= 0
    } else {
      0 <= factor * level <= factor * full
    }
  }
}
