import ./samples { matrix_of }

fn rows_as(matrix: Matrix, format: fn(Fraction) -> Text) -> List<Text> {
  [0, 1, 2].map(row => [0, 1, 2].map(column => format(matrix.entry(row, column))).join(" "))
}

test "BT.709 to BT.2020 is the matrix in ITU-R BT.2087" {
  expect rows_as(matrix_of(samples.bt709, samples.bt2020), entry => entry.to_fixed(4))
    == ["0.6274 0.3293 0.0433", "0.0691 0.9195 0.0114", "0.0164 0.0880 0.8956"]
}

test "BT.2020 to BT.709 is the matrix in ITU-R BT.2407" {
  expect rows_as(matrix_of(samples.bt2020, samples.bt709), entry => entry.to_fixed(4))
    == ["1.6605 -0.5876 -0.0728", "-0.1246 1.1329 -0.0083", "-0.0182 -0.1006 1.1187"]
}

test "BT.709 to XYZ, whose white differs, has the fractions in CSS Color 4" {
  expect rows_as(matrix_of(samples.bt709, samples.cie_xyz), entry => entry.text()) == [
    "506752/1228815 87881/245763 12673/70218",
    "87098/409605 175762/245763 12673/175545",
    "7918/409605 87881/737289 1001167/1053270",
  ]
}

test "a panel converts to itself unchanged" {
  coordinates = each(samples.bt709, samples.dci_p3, samples.cie_xyz)
  expect rows_as(matrix_of(coordinates, coordinates), entry => entry.text())
    == ["1 0 0", "0 1 0", "0 0 1"]
}

test "a target with red and blue swapped gets those channels swapped" {
  swapped = "0.15 0.06  0.30 0.60  0.64 0.33  0.3127 0.3290"
  expect rows_as(matrix_of(samples.bt709, swapped), entry => entry.text())
    == ["0 0 1", "0 1 0", "1 0 0"]
}
