fn reduced(text: Str) -> Text? { parse(text)?.text() }

test "decimals and fractions are read exactly" {
  expect reduced("0.3127") == "3127/10000"
  expect reduced("0.640") == "16/25"
  expect reduced("-0.077") == "-77/1000"
  expect reduced("+.5") == "1/2"
  expect reduced("-0.0") == "0"
  expect reduced("1") == "1"
  expect reduced("2/6") == "1/3"
  expect reduced("-6/2") == "-3"
  expect reduced("0.1000000000000000000000001")
    == "1000000000000000000000001/10000000000000000000000000"
}

test "a number has at most one sign, at its front" {
  expect reduced("-.5") == "-1/2"
  expect reduced("-05.") == "-5"
  expect reduced("+01/02") == "1/2"
  expect parse(each("+", "--1", "-+1", "+-1", "+-1/2", "1/+2", "-/2", "1-", "-.", "1/00")) is none
}

test "anything else isn't a number" {
  text = each("", ".", "-", ".-5", "1.2.3", "0,64", "1e3", "1/0", "1/-3", "1/", "0.5/2", "nan")
  expect parse(text) is none
}

test "a printed fraction reads back as the same value" (numerator: Int, below: u32) {
  original = Fraction.of(numerator, Int(below) + 1)
  again = parse(original.text()) else panic("it doesn't parse")
  expect again.numerator.mul(original.denominator) == original.numerator.mul(again.denominator)
}

expect Fraction.of(2, 3).to_fixed(6) == "0.666667"
expect Fraction.of(-25, 2).to_fixed(2) == "-12.50"
expect Fraction.of(9999, 10000).to_fixed(3) == "1.000"
expect Fraction.of(-1, 10000).to_fixed(2) == "-0.00"
expect Fraction.of(0, 7).to_fixed(2) == "0.00"

test "a size is rounded up to four digits" {
  expect Fraction.of(1, 3).size_rounded_up() == "0.3334"
  expect Fraction.of(-10, 3).size_rounded_up() == "3.334"
  expect Fraction.of(1, 2).size_rounded_up() == "0.5"
  expect Fraction.of(100, 1).size_rounded_up() == "100"
  expect Fraction.of(12000, 1).size_rounded_up() == "12000"
  expect Fraction.of(123451, 10).size_rounded_up() == "12346"
  expect Fraction.of(99991, 100000).size_rounded_up() == "1"
  expect Fraction.of(1, 3_000_000_000).size_rounded_up() == "0.0000000003334"
  expect Fraction.of(0, 9).size_rounded_up() == "0"
}

test "a size has four digits on both sides of a power of ten" {
  expect Fraction.of(9999, 10000).size_rounded_up() == "0.9999"
  expect Fraction.of(1, 1).size_rounded_up() == "1"
  expect Fraction.of(100001, 100000).size_rounded_up() == "1.001"
  expect Fraction.of(99981, 100).size_rounded_up() == "999.9"
  expect Fraction.of(99991, 100).size_rounded_up() == "1000"
  expect Fraction.of(100001, 100).size_rounded_up() == "1001"
  expect Fraction.of(1, 1_000_000).size_rounded_up() == "0.000001"
}
