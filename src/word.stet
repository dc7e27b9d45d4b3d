// Sizes of the words that hold coefficients, inputs and sums.
import big { Integer, power }
import ./vector { is_negative, larger, smaller }

pub const max_bits = 4096

// The sizes that the command accepts, for a coefficient or an input.
pub type WordSize = Int where 1 <= it <= max_bits

// Whether a two's complement word with this many bits can hold the number.
pub spec fn fits(number: Int, bits: Int) -> Bool {
  bits >= 1 and -power(2, bits - 1) <= number < power(2, bits - 1)
}

// The size of the smallest two's complement word that holds the number.
pub fn signed_bits(number: Integer) -> Size {
  claim every bits: Int { fits(number.value(), bits) == (bits >= result) } by {
    big.power_of_two_is_monotonic(result - 1, bits - 1)
    if bits < result { big.power_of_two_is_monotonic(bits - 1, result - 2) }
  }

  size = if is_negative(number) { number.add_int(1).neg() } else { number }
  size.magnitude.bit_length() + 1
}

// Whether `held` is the number if that fits, and otherwise the nearer end of the word's range.
pub spec fn is_held(held: Int, number: Int, bits: WordSize) -> Bool {
  if fits(number, bits) {
    held == number
  } else if number < 0 {
    held == -power(2, bits - 1)
  } else {
    held == power(2, bits - 1) - 1
  }
}

pub fn hold(number: Integer, bits: WordSize) -> Integer {
  claim is_held(result.value(), number.value(), bits) and fits(result.value(), bits)

  limit = Integer.from_int(1).shl(bits - 1)
  larger(limit.neg(), smaller(number, limit.sub_int(1)))
}

test "the ends of a word's range fit, and the next numbers don't" {
  bits = each(1..=62)
  limit = 1 << (bits - 1)
  expect signed_bits(Integer.from_int(limit - 1)) == bits
  expect signed_bits(Integer.from_int(-limit)) == bits
  expect signed_bits(Integer.from_int(limit)) == bits + 1
  expect signed_bits(Integer.from_int(-limit - 1)) == bits + 1
}

test "a number is held only past an end of the word's range" {
  bits = each(1, 2, 12, 62)
  limit = 1 << (bits - 1)
  (number, held) =
    each((-limit - 1, -limit), (-limit, -limit), (0, 0), (limit - 1, limit - 1), (limit, limit - 1))

  expect hold(Integer.from_int(number), bits).to_int() == held
}
