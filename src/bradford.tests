import ./samples { panel_of }

test "BT.709 to XYZ with a D50 white has the Y row that Lindbloom gives for sRGB" {
  // His whites are the XYZ 0.95047 1 1.08883 and 0.96422 1 0.82521.
  source = panel_of("0.64 0.33  0.30 0.60  0.15 0.06  95047/303930 100000/303930")
  target = panel_of("1 0  0 1  0 0  96422/278943 100000/278943")

  // This target's green is Y, and full drive gives a Y of 1.
  exact = between(source, target)
  expect [0, 1, 2].map(column => exact.entry(1, column).to_fixed(7))
    == ["0.2225045", "0.7168786", "0.0606169"]
}

test "each of the three responses has to be above 0" {
  // Each of these whites has one response of just 0, and the next is a step to the good side.
  (on_the_line, beside_it) = each(
    ("1/20 4343/17112", "1/20 4344/17112"),
    ("1/2 7135/33536", "1/2 7136/33536"),
    ("1/2 10685/21962", "1/2 10684/21962"),
  )

  expect not can_adapt(panel_of("2 0  0 2  -2 -2  {on_the_line}"))
  expect can_adapt(panel_of("2 0  0 2  -2 -2  {beside_it}"))
}
