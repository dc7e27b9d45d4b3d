// The algebra behind fitting.
part of whites

spec fn keeps_all_light(kept: Matrix, source: Panel, target: Panel) -> Bool {
  every primary in 0..3 {
    every axis in 0..3 { conversion.keeps_light(kept, source, target, primary, axis) }
  }
}

// The rows' sums mix the target's primaries into the source's white.
proof fn white_is_mixed(kept: Matrix, source: Panel, target: Panel, axis: Axis) {
  require keeps_all_light(kept, source, target)
  claim driven_light(kept.rows, target, axis) * white_light(source.lights, 1)
    == white_light(source.lights, axis) * white_light(target.lights, 1) * kept.denominator.value()

  multiply_both_sides(
    driven_light(kept.rows, target, axis),
    converted_light(kept, target, 0, axis)
      + converted_light(kept, target, 1, axis)
      + converted_light(kept, target, 2, axis),
    white_light(source.lights, 1),
  )
}

proof fn division_scales_light(
  exact: Matrix,
  factor: Fraction,
  kept: Matrix,
  source: Panel,
  target: Panel,
) {
  require keeps_all_light(kept, source, target), exact.rows == kept.rows
  require factor.numerator == kept.denominator, factor.denominator == exact.denominator
  claim scales_light(exact, factor, source, target)
}

proof fn gray_has_light(chosen: Coefficients, target: Panel) {
  require lights_gray(chosen)
  claim driven_light(chosen.rows, target, 0)
      + driven_light(chosen.rows, target, 1)
      + driven_light(chosen.rows, target, 2)
    > 0

  prove total(target.lights[0]) * total(chosen.rows[0])
      + total(target.lights[1]) * total(chosen.rows[1])
      + total(target.lights[2]) * total(chosen.rows[2])
    > 0
}

// Rounding takes no row's sum past a whole number, so it stays from 0 to 2^shift.
pub proof fn rounded_white_just_fits(chosen: Coefficients, exact: Matrix) {
  require white_just_fits(exact), coefficients.is_rounding_of(chosen, exact)
  claim lights_gray(chosen)
  claim every row in chosen.rows { 0 <= total(row) <= big.power(2, chosen.shift) }

  one = big.power(2, chosen.shift)
  prove every at in 0..3 {
    0 <= total(chosen.rows[at]) <= one
      and if total(exact.rows[at]) == exact.denominator.value() { total(chosen.rows[at]) == one }
  } by {
    nearest_sum_fits(total(chosen.rows[at]), total(exact.rows[at]), exact.denominator.value(), one)
  }
}

proof fn nearest_sum_fits(sum: Int, numerator: Int, denominator: Int, one: Int) {
  require one > 0, denominator > 0, 0 <= numerator <= denominator
  require -denominator < 2 * (sum * denominator - numerator * one) <= denominator
  claim 0 <= sum <= one
  claim if numerator == denominator { sum == one }
}

proof fn sums_follow_sides(kept: Matrix, source: Panel, target: Panel, measured: Measurements) {
  require keeps_all_light(kept, source, target), panel.has_white(source, measured.white)
  require every at, light in target.lights {
    panel.is_at(light[0].value(), light[1].value(), light[2].value(), measured.primaries[at])
  }

  claim every edge in 0..3 {
    (total(kept.rows[edge]) < 0) == (panel.white_side(measured, edge) < 0)
  }

  [red, green, blue] = measured.primaries
  (r, g, b) = (
    vector.values(target.lights[0]),
    vector.values(target.lights[1]),
    vector.values(target.lights[2]),
  )
  white = Values {
    first: white_light(source.lights, 0),
    second: white_light(source.lights, 1),
    third: white_light(source.lights, 2),
  }

  panel.volume_has_sign_of_turn(r, g, b, red, green, blue)
  panel.volume_has_sign_of_turn(white, g, b, measured.white, green, blue)
  panel.volume_has_sign_of_turn(r, white, b, red, measured.white, blue)
  panel.volume_has_sign_of_turn(r, g, white, red, green, measured.white)

  white_is_mixed(kept, source, target, 0)
  white_is_mixed(kept, source, target, 1)
  white_is_mixed(kept, source, target, 2)
  (p, q, s) = (total(kept.rows[0]), total(kept.rows[1]), total(kept.rows[2]))
  scale = white_light(target.lights, 1) * kept.denominator.value()
  prove r.volume(g, b) == volume(target.lights[0], target.lights[1], target.lights[2])
  weight_follows_volume(white, scale, r, g, b, p, q, s)
  weight_follows_volume(white, scale, g, b, r, q, s, p)
  weight_follows_volume(white, scale, b, r, g, s, p, q)
}

// By Cramer's rule, a's weight is negative just if the white in its place flips the volume.
proof fn weight_follows_volume(
  white: Values,
  scale: Int,
  a: Values,
  b: Values,
  c: Values,
  p: Int,
  q: Int,
  r: Int,
) {
  require scale > 0, white.second > 0, a.volume(b, c) != 0
  require (a.first * p + b.first * q + c.first * r) * white.second == white.first * scale
  require (a.second * p + b.second * q + c.second * r) * white.second == white.second * scale
  require (a.third * p + b.third * q + c.third * r) * white.second == white.third * scale
  claim (p < 0) == if a.volume(b, c) > 0 { white.volume(b, c) < 0 } else { white.volume(b, c) > 0 }

  // A volume is linear in the white's three parts, and b and c add nothing to it.
  multiply_both_sides(
    (a.first * p + b.first * q + c.first * r) * white.second,
    white.first * scale,
    b.second * c.third - b.third * c.second,
  )
  multiply_both_sides(
    (a.second * p + b.second * q + c.second * r) * white.second,
    white.second * scale,
    b.third * c.first - b.first * c.third,
  )
  multiply_both_sides(
    (a.third * p + b.third * q + c.third * r) * white.second,
    white.third * scale,
    b.first * c.second - b.second * c.first,
  )
  prove white.volume(b, c) * scale == a.volume(b, c) * p * white.second
}
