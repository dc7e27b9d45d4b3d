// Exact fractions of any size, and how they're read and printed.
part proofs/fraction

import big { Integer, Nat, power }
import system
import ./numeral { Ratio }

// A fraction needn't be in lowest terms, so `==` doesn't compare values. Only `text` reduces one.
pub data Fraction { numerator: Integer, denominator: Integer } where denominator.sign() > 0

pub fn Fraction.of(numerator: Int, denominator: Int) -> Fraction {
  require denominator > 0

  Fraction { numerator: Integer.from_int(numerator), denominator: Integer.from_int(denominator) }
}

// Whether the value is `numerator / denominator`.
pub spec fn Fraction.equals(self, numerator: Int, denominator: Int) -> Bool {
  denominator > 0 and @numerator.value() * denominator == numerator * @denominator.value()
}

// Whether both are none, or both have the same value.
pub spec fn has_value(fraction: Fraction?, value: Ratio?) -> Bool {
  match value {
    some(ratio) => fraction is some(found) and found.equals(ratio.numerator, ratio.denominator)
    none => fraction is none
  }
}

// Reads a decimal such as -0.077 or a fraction such as 1/3, and keeps every digit.
pub fn parse(text: Str) -> Fraction? {
  claim has_value(result, numeral.value_of(text))

  if text.strip_prefix("-") is some(rest) {
    size = try parse_unsigned(rest)
    return Fraction { ..size, numerator: size.numerator.neg() }
  }

  parse_unsigned(text.strip_prefix("+") else text)
}

fn parse_unsigned(text: Str) -> Fraction? {
  claim has_value(result, numeral.unsigned_value_of(text))

  if text.cut('/') is (above, some(below)) {
    numerator = try parse_digits(above)
    denominator = try parse_digits(below)
    if denominator.is_zero() { return none }
    return Fraction { numerator, denominator }
  }

  (whole, after_point) = text.cut('.')
  places = after_point else ""
  proof numeral.joined_digits(whole, places)
  numerator = try parse_digits("{whole}{places}")
  Fraction { numerator, denominator: power_of_ten(places.size) }
}

fn parse_digits(text: Str) -> Integer? {
  claim (result is not none) == (text.size > 0 and numeral.is_digits(text))
  claim if result is some(number) { number.value() == value_of_digits(text, 10) }

  (try Nat.parse_decimal(text, system.no_limit)).to_integer()
}

fn power_of_ten(exponent: Size) -> Integer { Integer.from_int(10).pow(exponent) }

// The fraction in lowest terms, or just the numerator if it's a whole number.
pub fn Fraction.text(self) -> Text {
  claim has_value(self, numeral.value_of(result))

  common = @numerator.magnitude.gcd(@denominator.magnitude).to_integer()
  numerator = divide_exactly(@numerator.abs(), common)
  denominator = divide_exactly(@denominator, common)
  @with_sign(with_slash(numerator, denominator))
}

// The nearest decimal with this many places. A negative number keeps its sign, however small it is.
pub fn Fraction.to_fixed(self, places: Size) -> Text {
  claim numeral.value_of(result) is some(printed)
    and printed.denominator == power(10, places)
    and @is_nearest(printed)

  @with_sign(with_point(@units(places, :half_up), places))
}

// Whether no other ratio with this denominator is closer.
pub spec fn Fraction.is_nearest(self, printed: Ratio) -> Bool {
  error = printed.numerator * @denominator.value() - @numerator.value() * printed.denominator
  2 * max(error, -error) <= @denominator.value()
}

// Whether the text is a number that's never below the fraction's size, nor over 0.1% above it.
pub spec fn Fraction.is_rounded_up_to(self, text: [u8]) -> Bool {
  printed = numeral.value_of(text) else return false
  size = @numerator.magnitude.value() * printed.denominator
  bound = printed.numerator * @denominator.value()
  size <= bound and 1000 * bound <= 1001 * size
}

// The number without its sign, to four significant digits or as a whole number. It's rounded up, so
// a bound stays a bound, and only 0 prints as 0.
pub fn Fraction.size_rounded_up(self) -> Text {
  claim @is_rounded_up_to(result)

  if @numerator.is_zero() { return with_point(@numerator, 0) }

  // The lengths place the first digit to within one.
  var places = max(3 + @denominator.decimal().size - @numerator.magnitude.decimal().size, 0)
  proof lengths_give_four_digits(@numerator.magnitude.value(), @denominator.value(), places + 1)
  if @units(places, :down).compare(Integer.from_int(1000)) < 0 { places += 1 }
  prove @numerator.magnitude.value() * power(10, places) >= 1000 * @denominator.value()

  shortest(@units(places, :up), places)
}

// The number without its sign, times 10^places.
fn Fraction.units(self, places: Size, rounding: Round) -> Integer {
  claim result.value() >= 0
  claim big.is_rounded_quotient(
    result.value(),
    @numerator.magnitude.value() * power(10, places),
    @denominator.value(),
    rounding,
  )

  divide(@numerator.abs().mul(power_of_ten(places)), @denominator, rounding)
}

// Like `with_point`, but with no zeros at the end of the places.
fn shortest(units: Integer, places: Size) -> Text {
  proved require units.value() >= 0
  claim numeral.value_of(result) is some(printed)
    and printed.denominator > 0
    and printed.numerator * power(10, places) == units.value() * printed.denominator

  var kept = units, kept_places = places
  while kept_places > 0 {
    // Dropping a zero from the end leaves the value as it was.
    invariant kept.value() * power(10, places) == units.value() * power(10, kept_places)

    tens = kept.div_rem_floor(Integer.from_int(10)) else panic("10 isn't 0")
    if not tens.remainder.is_zero() { break }
    kept = tens.quotient
    kept_places -= 1
  }

  with_point(kept, kept_places)
}

fn Fraction.with_sign(self, size: Str) -> Text {
  proved require numeral.unsigned_value_of(size) is not none
  claim numeral.unsigned_value_of(size) is some(unsigned)
    and numeral.value_of(result) is some(printed)
    and printed.numerator
      == (if @numerator.negative { -unsigned.numerator } else { unsigned.numerator })
    and printed.denominator == unsigned.denominator

  if @numerator.negative { "-{size}" } else { size }
}

fn with_slash(numerator: Integer, denominator: Integer) -> Text {
  proved require numerator.value() >= 0, denominator.value() > 0
  claim numeral.is_unsigned(result, numerator.value(), denominator.value())

  if denominator.to_int() == 1 { return with_point(numerator, 0) }
  "{numerator.decimal()}/{denominator.decimal()}"
}

fn with_point(units: Integer, places: Size) -> Text {
  proved require units.value() >= 0
  claim numeral.is_unsigned(result, units.value(), power(10, places))

  digits = units.decimal().pad_start(places + 1, '0')
  point = digits.size - places
  proof {
    padding_keeps_value(units.value(), places + 1)
    point_divides(digits, point)
  }

  if places == 0 { digits } else { "{digits[..point]}.{digits[point..]}" }
}

fn divide(dividend: Integer, divisor: Integer, rounding: Round) -> Integer {
  dividend.div_rounded(divisor, rounding) else panic("the divisor isn't 0")
}

// big's gcd isn't proved, so a wrong one stops the command and can't change a printed value.
fn divide_exactly(dividend: Integer, divisor: Integer) -> Integer {
  claim result.value() * divisor.value() == dividend.value()

  division = dividend.div_rem_floor(divisor) else panic("the divisor isn't 0")
  if not division.remainder.is_zero() { panic("a common divisor leaves no remainder") }
  division.quotient
}
