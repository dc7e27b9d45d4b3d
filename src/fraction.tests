fn reduced(text: Str) -> Text? { parse(text)?.text() }

test "decimals and fractions are read exactly" {
  expect reduced("0.3127") == "3127/10000"
  expect reduced("0.640") == "16/25"
  expect reduced("-0.077") == "-77/1000"
  expect reduced("+.5") == "1/2"
  expect reduced("-0.0") == "0"
  expect reduced("1") == "1"
  expect reduced("2/6") == "1/3"
  expect reduced("-6/2") == "-3"
  expect reduced("0.1000000000000000000000001")
    == "1000000000000000000000001/10000000000000000000000000"
}

test "anything else isn't a number" {
  text = each("", ".", "-", ".-5", "1.2.3", "0,64", "1e3", "1/0", "1/-3", "1/", "0.5/2", "nan")
  expect parse(text) is none
}

test "a printed fraction reads back as the same value" (numerator: Int, below: u32) {
  original = Fraction.of(numerator, Int(below) + 1)
  again = parse(original.text()) else panic("it doesn't parse")
  expect again.numerator.mul(original.denominator) == original.numerator.mul(again.denominator)
}

expect Fraction.of(2, 3).to_fixed(6) == "0.666667"
expect Fraction.of(-25, 2).to_fixed(2) == "-12.50"
expect Fraction.of(9999, 10000).to_fixed(3) == "1.000"
expect Fraction.of(-1, 10000).to_fixed(2) == "-0.00"
expect Fraction.of(0, 7).to_fixed(2) == "0.00"
