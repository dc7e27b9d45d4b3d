test "gray is exact just if trying every valid gray finds no change" {
  shift = each(0..=5)
  input_bits = each(1..=5)
  channel = each(0..3)
  one = 1 << shift
  for sum in -1..=2 * one + 1 {
    var rows = [vector.of([one, 0, 0]), vector.of([0, one, 0]), vector.of([0, 0, one])]
    rows[channel] = vector.of([sum - 2, 5, -3])
    outputs = List.filled_by(1 << input_bits, level => (sum * level + one / 2) >> shift)
    verdict = judge(Coefficients { rows, shift }, input_bits)
    expect (verdict is :changed) == (outputs != List.filled_by(1 << input_bits, level => level))
    expect (verdict is :exact) == (sum == one)
  }
}
