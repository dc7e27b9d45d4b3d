// What a written number means, whether a panel's file or the report has it. This is only for
// claims.
import big { power }

pub spec data Ratio { numerator: Int, denominator: Int }

pub spec fn is_digits(text: [u8]) -> Bool {
  every byte in text { '0' <= byte <= '9' }
}

// The value of a decimal or a fraction, with or without a sign, or none for any other text.
pub spec fn value_of(text: [u8]) -> Ratio? {
  claim if result is some(ratio) { ratio.denominator > 0 }

  if text.starts_with("-") {
    size = try unsigned_value_of(text[1..])
    return Ratio { numerator: -size.numerator, denominator: size.denominator }
  }

  unsigned_value_of(if text.starts_with("+") { text[1..] } else { text })
}

pub spec fn unsigned_value_of(text: [u8]) -> Ratio? {
  if text.cut('/') is (above, some(below)) { return quotient(above, below) }

  (whole, places) = text.cut('.')
  decimal_value(whole, places else "")
}

pub spec fn quotient(above: [u8], below: [u8]) -> Ratio? {
  if above.size == 0 or not is_digits(above) or not is_digits(below) { return none }
  if value_of_digits(below, 10) == 0 { return none }
  Ratio { numerator: value_of_digits(above, 10), denominator: value_of_digits(below, 10) }
}

// The digits before the point, and those after it. Either may be left out, but not both.
pub spec fn decimal_value(whole: [u8], places: [u8]) -> Ratio? {
  if whole.size + places.size == 0 or not is_digits(whole) or not is_digits(places) { return none }
  one = power(10, places.size)
  Ratio {
    numerator: value_of_digits(whole, 10) * one + value_of_digits(places, 10),
    denominator: one,
  }
}

// Whether the text has no sign, and spells just this numerator over this denominator.
pub spec fn is_unsigned(text: [u8], numerator: Int, denominator: Int) -> Bool {
  unsigned_value_of(text) == Ratio { numerator, denominator }
    and value_of(text) == Ratio { numerator, denominator }
}

// Each digit that's put after a number makes it ten times as large.
pub proof fn joined_digits(front: [u8], back: [u8]) {
  claim value_of_digits(front + back, 10)
    == value_of_digits(front, 10) * power(10, back.size) + value_of_digits(back, 10)

  if back.size > 0 { joined_digits(front, back[..back.size - 1]) }
}
