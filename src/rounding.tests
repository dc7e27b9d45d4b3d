fn rounded(numerators: [Int; 3], denominator: Int) -> List<Int> {
  row = round_row(vector.of(numerators), Integer.from_int(denominator))
  row.map(number => number.to_int() else panic("it's small"))
}

test "a row keeps its sum where rounding each number wouldn't" {
  expect rounded([33, 34, 33], 100) == [0, 1, 0]
  expect rounded([66, 67, 67], 100) == [0, 1, 1]
  expect rounded([166, -59, -7], 100) == [2, -1, 0]
  expect rounded([174, -37, -37], 100) == [2, 0, -1]
}

test "whole numbers are left alone" {
  expect rounded([0, 15, -5], 10) == [0, 2, -1]
  expect rounded([30, -20, 0], 10) == [3, -2, 0]
}

test "a sum that isn't whole goes to the nearest, and up from a half" {
  expect rounded([9, 9, 9], 10) == [1, 1, 1]
  expect rounded([1, 2, 1], 10) == [0, 0, 0]
  expect rounded([1, 2, 2], 10) == [0, 1, 0]
  expect rounded([-1, -2, -2], 10) == [0, 0, 0]
}

test "in a tie, the leftmost is raised first" {
  expect rounded([1, 1, 1], 3) == [1, 0, 0]
  expect rounded([2, 2, 2], 3) == [1, 1, 0]
  expect rounded([-1, 0, 1], 2) == [0, 0, 0]
}
