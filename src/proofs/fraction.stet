// Why a printed decimal has the value that it should.
part of fraction

proof fn padding_keeps_value(number: Int, width: Int) {
  require number >= 0

  spec digits = signed_decimal(number).pad_start(width, '0')
  claim numeral.is_digits(digits) and value_of_digits(digits, 10) == number and digits.size >= width

  count = width - signed_decimal(number).char_count()
  zeros_are_zero(repeated_byte('0', count))
  numeral.joined_digits(repeated_byte('0', count), signed_decimal(number))
}

proof fn zeros_are_zero(zeros: [u8]) {
  require every byte in zeros { byte == '0' }
  claim value_of_digits(zeros, 10) == 0

  if zeros.size > 0 { zeros_are_zero(zeros[..zeros.size - 1]) }
}

proof fn point_divides(digits: [u8], point: Int) {
  require numeral.is_digits(digits), 0 < point <= digits.size

  spec text = if point == digits.size { digits } else { digits[..point] + "." + digits[point..] }
  claim numeral.is_unsigned(text, value_of_digits(digits, 10), power(10, digits.size - point))

  numeral.joined_digits(digits[..point], digits[point..])
}

proof fn length_bounds(number: Int) {
  require number > 0
  claim power(10, decimal(number).size - 1) <= number < power(10, decimal(number).size)

  if number >= 10 { length_bounds(number / 10) }
}

proof fn lengths_give_four_digits(numerator: Int, denominator: Int, places: Int) {
  require numerator > 0, denominator > 0, places >= 0
  require places >= 4 + decimal(denominator).size - decimal(numerator).size
  claim numerator * power(10, places) >= 1000 * denominator

  above = decimal(numerator).size - 1
  below = decimal(denominator).size
  length_bounds(numerator)
  length_bounds(denominator)
  big.exponents_add(10, above, places)
  big.exponents_add(10, below + 3, above + places - below - 3)
}
