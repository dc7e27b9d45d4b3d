// Why a printed decimal has the value that it should.
part of fraction

proof fn padding_keeps_value(number: Int, width: Int) {
  require number >= 0

  spec digits = signed_decimal(number).pad_start(width, '0')
  claim numeral.is_digits(digits) and value_of_digits(digits, 10) == number and digits.size >= width

  count = width - signed_decimal(number).char_count()
  decimal_back(number)
  zeros_are_zero(repeated_byte('0', count))
  numeral.joined_digits(repeated_byte('0', count), signed_decimal(number))
}

proof fn zeros_are_zero(zeros: [u8]) {
  require every byte in zeros { byte == '0' }
  claim value_of_digits(zeros, 10) == 0

  if zeros.size > 0 { zeros_are_zero(zeros[..zeros.size - 1]) }
}

proof fn point_divides(digits: [u8], point: Int) {
  require numeral.is_digits(digits), 0 < point <= digits.size

  spec text = if point == digits.size { digits } else { digits[..point] + "." + digits[point..] }
  claim numeral.is_unsigned(text, value_of_digits(digits, 10), power(10, digits.size - point))

  prove digits[..point] + digits[point..] == digits
  numeral.joined_digits(digits[..point], digits[point..])
  prove text.find('/') is none
  prove point == digits.size or text.find('.') == some(point)
}

proof fn slash_divides(numerator: Int, denominator: Int) {
  require numerator >= 0, denominator > 0

  spec text = decimal(numerator) + "/" + decimal(denominator)
  claim numeral.is_unsigned(text, numerator, denominator)

  decimal_back(numerator)
  decimal_back(denominator)
  prove text.find('/') == some(decimal(numerator).size)
}

proof fn length_bounds(number: Int) {
  require number > 0
  claim power(10, decimal(number).size - 1) <= number < power(10, decimal(number).size)

  if number >= 10 { length_bounds(number / 10) }
}

proof fn lengths_give_four_digits(numerator: Int, denominator: Int, places: Int) {
  require numerator > 0, denominator > 0, places >= 0
  require places >= 4 + decimal(denominator).size - decimal(numerator).size
  claim numerator * power(10, places) >= 1000 * denominator

  above = decimal(numerator).size - 1
  below = decimal(denominator).size
  length_bounds(numerator)
  length_bounds(denominator)
  mul_monotonic(power(10, above), numerator, power(10, places))
  big.exponents_add(10, above, places)
  big.exponents_add(10, below + 3, above + places - below - 3)
  big.exponents_add(10, below, 3)
  prove power(10, 3) == 1000
  prove power(10, above + places) >= power(10, below + 3)
}

// Rounding up adds less than one unit, to at least a thousand.
proof fn rounding_up_is_close(fraction: Fraction, units: Int, one: Int, text: [u8]) {
  spec size = fraction.numerator.magnitude.value()
  spec denominator = fraction.denominator.value()

  require one > 0, size * one >= 1000 * denominator
  require big.is_rounded_quotient(units, size * one, denominator, :up)
  require numeral.value_of(text) is some(printed)
    and printed.denominator > 0
    and printed.numerator * one == units * printed.denominator

  claim fraction.is_rounded_up_to(text)

  if numeral.value_of(text) is some(printed) {
    mul_monotonic(size * one, units * denominator, printed.denominator)
    mul_monotonic(1000 * units * denominator, 1001 * size * one, printed.denominator)
    multiply_both_sides(printed.numerator * one, units * printed.denominator, denominator)
    cancel(size * printed.denominator, printed.numerator * denominator, one)
    cancel(1000 * printed.numerator * denominator, 1001 * size * printed.denominator, one)
  }
}

proof fn cancel(a: Int, b: Int, factor: Int) {
  require factor > 0, a * factor <= b * factor
  claim a <= b
}
