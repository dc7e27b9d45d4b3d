import ./samples { matrix_of }

test "a wider panel shows every color of a narrower one, and a panel shows its own" {
  expect missing_colors(matrix_of(samples.bt709, each(samples.bt2020, samples.bt709))).is_empty()
}

test "a narrower panel shows only the white of a wider one" {
  expect missing_colors(matrix_of(samples.bt2020, samples.bt709))
    == [:red, :green, :blue, :yellow, :cyan, :magenta]
}

test "Display P3's red is just outside BT.2020, so white without it is just too bright" {
  exact = matrix_of("0.680 0.320  0.265 0.690  0.150 0.060  0.3127 0.3290", samples.bt2020)
  expect missing_colors(exact) == [:red, :cyan]
  expect overrun(exact, :red, 2) is some(:below_zero(by)) and by.to_fixed(5) == "0.00121"
}

test "a white that differs is too bright for some channel" {
  exact = matrix_of(samples.bt709, samples.cie_xyz)
  expect missing_colors(exact) == [:cyan, :white]
  expect overrun(exact, :white, 1) is none
  expect overrun(exact, :white, 2) is some(:above_full(by)) and by.text() == "293/3290"
}
