// The algebra behind fitting.
part of whites

spec fn keeps_all_light(kept: Matrix, source: Panel, target: Panel) -> Bool {
  every primary in 0..3 {
    every axis in 0..3 { conversion.keeps_light(kept, source, target, primary, axis) }
  }
}

// The rows' sums mix the target's primaries into the source's white.
proof fn white_is_mixed(kept: Matrix, source: Panel, target: Panel, axis: Axis) {
  require keeps_all_light(kept, source, target)
  claim driven_light(kept.rows, target, axis) * white_light(source.lights, 1)
    == white_light(source.lights, axis) * white_light(target.lights, 1) * kept.denominator.value()

  multiply_both_sides(
    driven_light(kept.rows, target, axis),
    converted_light(kept, target, 0, axis)
      + converted_light(kept, target, 1, axis)
      + converted_light(kept, target, 2, axis),
    white_light(source.lights, 1),
  )
}

proof fn division_scales_light(
  exact: Matrix,
  factor: Fraction,
  kept: Matrix,
  source: Panel,
  target: Panel,
) {
  require keeps_all_light(kept, source, target), exact.rows == kept.rows
  require factor.numerator == kept.denominator, factor.denominator == exact.denominator
  claim scales_light(exact, factor, source, target)
}

proof fn gray_has_light(chosen: Coefficients, target: Panel) {
  require lights_gray(chosen)
  claim driven_light(chosen.rows, target, 0)
      + driven_light(chosen.rows, target, 1)
      + driven_light(chosen.rows, target, 2)
    > 0

  prove total(target.lights[0]) * total(chosen.rows[0])
      + total(target.lights[1]) * total(chosen.rows[1])
      + total(target.lights[2]) * total(chosen.rows[2])
    > 0
}

// Rounding takes no row's sum past a whole number, so it stays from 0 to 2^shift.
pub proof fn rounded_white_just_fits(chosen: Coefficients, exact: Matrix) {
  require white_just_fits(exact), coefficients.is_rounding_of(chosen, exact)
  claim lights_gray(chosen)
  claim every row in chosen.rows { 0 <= total(row) <= big.power(2, chosen.shift) }

  one = big.power(2, chosen.shift)
  prove every at in 0..3 {
    0 <= total(chosen.rows[at]) <= one
      and if total(exact.rows[at]) == exact.denominator.value() { total(chosen.rows[at]) == one }
  } by {
    nearest_sum_fits(total(chosen.rows[at]), total(exact.rows[at]), exact.denominator.value(), one)
  }
}

proof fn nearest_sum_fits(sum: Int, numerator: Int, denominator: Int, one: Int) {
  require one > 0, denominator > 0, 0 <= numerator <= denominator
  require -denominator < 2 * (sum * denominator - numerator * one) <= denominator
  claim 0 <= sum <= one
  claim if numerator == denominator { sum == one }
}
