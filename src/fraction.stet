// Exact fractions of any size, and how they're read and printed.
import big { Integer, Nat }
import system

// A fraction needn't be in lowest terms, so `==` doesn't compare values. Only `text` reduces one.
pub data Fraction { numerator: Integer, denominator: Integer } where denominator.sign() > 0

pub fn Fraction.of(numerator: Int, denominator: Int) -> Fraction {
  require denominator > 0

  Fraction { numerator: Integer.from_int(numerator), denominator: Integer.from_int(denominator) }
}

// Whether the value is `numerator / denominator`.
pub spec fn Fraction.equals(self, numerator: Int, denominator: Int) -> Bool {
  denominator > 0 and @numerator.value() * denominator == numerator * @denominator.value()
}

// Reads a decimal such as -0.077 or a fraction such as 1/3, and keeps every digit.
pub fn parse(text: Str) -> Fraction? {
  if text.cut('/') is (above, some(below)) {
    numerator = try Integer.parse_decimal(above, system.no_limit)
    denominator = (try Nat.parse_decimal(below, system.no_limit)).to_integer()
    if denominator.is_zero() { return none }
    return Fraction { numerator, denominator }
  }

  (whole, after_point) = text.cut('.')
  places = after_point else ""
  if not places.bytes.all(byte => byte.is_digit()) { return none }
  numerator = try Integer.parse_decimal("{whole}{places}", system.no_limit)
  Fraction { numerator, denominator: power_of_ten(places.size) }
}

fn power_of_ten(exponent: Size) -> Integer { Integer.from_int(10).pow(exponent) }

// The fraction in lowest terms, or just the numerator if it's a whole number.
pub fn Fraction.text(self) -> Text {
  common = @numerator.magnitude.gcd(@denominator.magnitude).to_integer()
  numerator = divide(@numerator, common, :down)
  denominator = divide(@denominator, common, :down)
  if denominator.to_int() == 1 { "{numerator}" } else { "{numerator}/{denominator}" }
}

// The nearest decimal with this many places. A negative number keeps its sign, however small it is.
pub fn Fraction.to_fixed(self, places: Size) -> Text {
  sign = if @numerator.negative { "-" } else { "" }
  "{sign}{with_point(@units(places, :half_up), places)}"
}

// The number without its sign, to four significant digits or as a whole number. It's rounded up, so
// a bound stays a bound, and only 0 prints as 0.
pub fn Fraction.size_rounded_up(self) -> Text {
  if @numerator.is_zero() { return "0" }

  // The lengths place the first digit to within one.
  var places = max(3 + @denominator.decimal().size - @numerator.magnitude.decimal().size, 0)
  if @units(places, :down).decimal().size < 4 { places += 1 }
  with_point(@units(places, :up), places).without_trailing_zeros()
}

// The number without its sign, times 10^places.
fn Fraction.units(self, places: Size, rounding: Round) -> Integer {
  divide(@numerator.abs().mul(power_of_ten(places)), @denominator, rounding)
}

fn with_point(units: Integer, places: Size) -> Text {
  digits = units.decimal().pad_start(places + 1, '0')
  point = digits.size - places
  if places == 0 { digits } else { "{digits[..point]}.{digits[point..]}" }
}

fn divide(dividend: Integer, divisor: Integer, rounding: Round) -> Integer {
  dividend.div_rounded(divisor, rounding) else panic("the divisor isn't 0")
}
