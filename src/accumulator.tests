import ./samples { SmallMatrix, every_input, int }

test "the half for rounding can cost a bit" {
  rows = [vector.of([1, 0, 0]), vector.of([0, 1, 0]), vector.of([0, 0, 1])]
  expect needed(Coefficients { rows, shift: 0 }, 8).bits == 9
  expect needed(Coefficients { rows, shift: 1 }, 8).bits == 10
}

test "it's just what the running sums of every input need" (small: SmallMatrix, size: u8) {
  shift = Int(size) % 10
  half = (1 << shift) / 2
  var sums = List<Int>()
  for input in every_input(2) {
    for row in small.rows {
      [red, green, blue] =
        [0, 1, 2].map(at => Int(row[at]) * input[at]) else panic("there are three")
      for sum in [red, green, blue, red + green, red + blue, green + blue, red + green + blue] {
        sums.extend([sum, sum + half])
      }
    }
  }

  var bits = 1
  while sums.any(sum => sum < -(1 << (bits - 1)) or sum >= 1 << (bits - 1)) { bits += 1 }

  accumulator = needed(Coefficients { rows: small.exact().rows, shift }, 2)
  expect accumulator.bits == bits
  expect sums.min() == int(accumulator.lowest) and sums.max() == int(accumulator.highest)
}
