import ./samples { SmallMatrix, int, matrix_of }

fn numbers(chosen: Coefficients) -> List<Int> { chosen.rows.flat_map(row => row.map(int)) }

test "BT.2020 to BT.709 in 12 bits" {
  chosen = choose(matrix_of(samples.bt2020, samples.bt709), 12)
  expect chosen.shift == 10

  // By itself, green's -127.54 would round to -128, and the row would add up to 1023.
  expect numbers(chosen) == [1700, -602, -74, -127, 1160, -9, -19, -103, 1146]
}

test "1 needs two bits beside the shift, and a number below 1 only needs the sign" {
  expect numbers(choose(matrix_of(samples.bt709, samples.bt709), 8))
    == [64, 0, 0, 0, 64, 0, 0, 0, 64]
  expect choose(matrix_of(samples.bt709, samples.bt2020), 8).shift == 7
}

test "a word that's too small is refused, with the size that would do" {
  exact = matrix_of(samples.bt2020, samples.bt709)
  expect choose(exact, 2) fails WordTooSmall { needed_bits: 3 }
  expect numbers(choose(exact, 3)) == [3, -1, 0, 0, 2, 0, 0, 0, 2]
}

test "no larger shift fits, and a word is only refused if none does" (
  small: SmallMatrix,
  size: u8,
) {
  if small.rows.all(row => row.all(number => number == 0)) { return }  // Every shift would fit.

  exact = small.exact()
  bits = 2 + Int(size) % 15
  limit = 1 << (bits - 1)
  var best: Int? = none
  for shift in 0..30 {
    if numbers(round_at(exact, shift)).all(number => -limit <= number < limit) { best = shift }
  }

  match best {
    some(shift) => expect choose(exact, bits).shift == shift
    none => expect choose(exact, bits) fails WordTooSmall { .. }
  }
}

test "the size that a refusal names is the first that's accepted" (small: SmallMatrix) {
  exact = small.exact()
  _ = choose(exact, 1) catch refusal {
    expect choose(exact, refusal.needed_bits) succeeds
    expect choose(exact, refusal.needed_bits - 1) fails WordTooSmall { .. }
    return
  }
}
