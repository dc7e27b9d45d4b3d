import ./samples { SmallMatrix, int, matrix_of }

fn numbers(chosen: Coefficients) -> List<Int> { chosen.rows.flat_map(row => row.map(int)) }

test "BT.2020 to BT.709 in 12 bits" {
  chosen = choose(matrix_of(samples.bt2020, samples.bt709), 12)
  expect chosen.shift == 10

  // By itself, green's -127.54 would round to -128, and the row would add up to 1023.
  expect numbers(chosen) == [1700, -602, -74, -127, 1160, -9, -19, -103, 1146]
}

test "1 needs two bits beside the shift, and a number below 1 only needs the sign" {
  expect numbers(choose(matrix_of(samples.bt709, samples.bt709), 8))
    == [64, 0, 0, 0, 64, 0, 0, 0, 64]
  expect choose(matrix_of(samples.bt709, samples.bt2020), 8).shift == 7
}

test "BT.2020 to BT.709 needs a word of 3 bits" {
  exact = matrix_of(samples.bt2020, samples.bt709)
  expect smallest_word(exact) == 3
  expect numbers(choose(exact, 3)) == [3, -1, 0, 0, 2, 0, 0, 0, 2]
}

test "no larger shift fits, and a word is only too small if none does" (
  small: SmallMatrix,
  size: u8,
) {
  if small.rows.all(row => row.all(number => number == 0)) { return }  // Every shift would fit.

  exact = small.exact()
  bits = 1 + Int(size) % 16
  limit = 1 << (bits - 1)
  var best: Int? = none
  for shift in 0..30 {
    if numbers(round_at(exact, shift)).all(number => -limit <= number < limit) { best = shift }
  }

  match best {
    some(shift) => expect bits >= smallest_word(exact) and choose(exact, bits).shift == shift
    none => expect bits < smallest_word(exact)
  }
}
