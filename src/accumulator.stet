// How large a sum can get while a row is added up.
import big { Integer, power }
import ./coefficients { Coefficients }
import ./inputs { is_valid }
import ./pixel { weighted_sum }
import ./vector { Vector, larger, smaller }
import ./word { fits }

// A signed word, and the range of the sums that it has to hold.
pub data Accumulator { bits: Size, lowest: Integer, highest: Integer }

pub spec fn holds(accumulator: Accumulator, sum: Int) -> Bool {
  accumulator.lowest.value() <= sum <= accumulator.highest.value() and fits(sum, accumulator.bits)
}

// Whether no valid input overflows a word of this size, with or without the half for rounding.
pub spec fn is_wide_enough(bits: Int, chosen: Coefficients, input_bits: Size) -> Bool {
  every input: Vector {
    every row in chosen.rows {
      if is_valid(input, input_bits) {
        fits(weighted_sum(row, input), bits)
          and fits(weighted_sum(row, input) + power(2, chosen.shift) / 2, bits)
      }
    }
  }
}

pub spec fn is_reached(sum: Int, chosen: Coefficients, input_bits: Size) -> Bool {
  any input: Vector {
    is_valid(input, input_bits) and any row in chosen.rows { weighted_sum(row, input) == sum }
  }
}

pub fn needed(chosen: Coefficients, input_bits: Size) -> Accumulator {
  // A product or a partial sum is the whole sum of a valid input whose other channels are 0. So
  // this covers adding in any order, with the half for rounding first, last or in between.
  claim every input: Vector {
    every row in chosen.rows {
      if is_valid(input, input_bits) {
        holds(result, weighted_sum(row, input))
          and holds(result, weighted_sum(row, input) + power(2, chosen.shift) / 2)
      }
    }
  }

  // Both ends of the range are reached, and no smaller word holds them.
  claim is_reached(result.lowest.value(), chosen, input_bits)
  claim is_reached(result.highest.value() - power(2, chosen.shift) / 2, chosen, input_bits)
  claim not fits(result.lowest.value(), result.bits - 1)
    or not fits(result.highest.value(), result.bits - 1)

  red = inputs.reach(chosen.rows[0], input_bits)
  green = inputs.reach(chosen.rows[1], input_bits)
  blue = inputs.reach(chosen.rows[2], input_bits)
  lowest = smaller(red.lowest.sum, smaller(green.lowest.sum, blue.lowest.sum))
  highest = larger(red.highest.sum, larger(green.highest.sum, blue.highest.sum)).add(chosen.half())
  Accumulator { bits: max(word.signed_bits(lowest), word.signed_bits(highest)), lowest, highest }
}
