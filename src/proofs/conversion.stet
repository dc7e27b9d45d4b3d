// The algebra behind `between`.
part of conversion

spec fn is_cramers(matrix: Matrix, source: Panel, target: Panel) -> Bool {
  [red, green, blue] = target.lights
  divisor = volume(red, green, blue)
  sign = if divisor > 0 { 1 } else { -1 }
  factor = white_light(target.lights, 1) * sign
  matrix.denominator.value() == divisor * sign * white_light(source.lights, 1)
    and every primary, light in source.lights {
      matrix.rows[0][primary].value() == volume(light, green, blue) * factor
        and matrix.rows[1][primary].value() == volume(red, light, blue) * factor
        and matrix.rows[2][primary].value() == volume(red, green, light) * factor
    }
}

proof fn light_is_kept(matrix: Matrix, source: Panel, target: Panel, primary: Axis, axis: Axis) {
  require is_cramers(matrix, source, target)
  claim keeps_light(matrix, source, target, primary, axis)

  [red, green, blue] = target.lights
  light = source.lights[primary]
  divisor = volume(red, green, blue)
  factor = white_light(target.lights, 1) * (if divisor > 0 { 1 } else { -1 })
  mix = red[axis].value() * volume(light, green, blue)
    + green[axis].value() * volume(red, light, blue)
    + blue[axis].value() * volume(red, green, light)
  prove mix == divisor * light[axis].value()
  multiply_both_sides(
    matrix.rows[0][primary].value(),
    volume(light, green, blue) * factor,
    red[axis].value(),
  )
  multiply_both_sides(
    matrix.rows[1][primary].value(),
    volume(red, light, blue) * factor,
    green[axis].value(),
  )
  multiply_both_sides(
    matrix.rows[2][primary].value(),
    volume(red, green, light) * factor,
    blue[axis].value(),
  )
}

// Some primary of the source has a Y above 0, and a matrix of zeros would lose it.
proof fn some_light_is_kept(matrix: Matrix, source: Panel, target: Panel) {
  require every primary in 0..3 { keeps_light(matrix, source, target, primary, 1) }
  claim not is_zero(matrix)

  primary = if source.lights[0][1].value() > 0 {
    0
  } else if source.lights[1][1].value() > 0 {
    1
  } else {
    2
  }

  prove source.lights[primary][1].value() * white_light(target.lights, 1)
      * matrix.denominator.value()
    > 0
  prove converted_light(matrix, target, primary, 1) != 0
}

// A volume is linear in each vector, so a row adds up to the volume with the source's white in
// place of `a`. If that's the target's white, a + b + c, then b and c add nothing to it.
proof fn row_is_volume_of_white(source: Panel, target: Panel, a: Vector, b: Vector, c: Vector) {
  require share_white(source, target)
  require every axis in 0..3 {
    white_light(target.lights, axis) == a[axis].value() + b[axis].value() + c[axis].value()
  }

  claim (
    volume(source.lights[0], b, c) + volume(source.lights[1], b, c) + volume(source.lights[2], b, c)
  ) * white_light(target.lights, 1) == volume(a, b, c) * white_light(source.lights, 1)

  source_y = white_light(source.lights, 1)
  target_y = white_light(target.lights, 1)
  multiply_both_sides(
    white_light(source.lights, 0) * target_y,
    (a[0].value() + b[0].value() + c[0].value()) * source_y,
    b[1].value() * c[2].value() - b[2].value() * c[1].value(),
  )
  multiply_both_sides(
    white_light(source.lights, 1) * target_y,
    (a[1].value() + b[1].value() + c[1].value()) * source_y,
    b[2].value() * c[0].value() - b[0].value() * c[2].value(),
  )
  multiply_both_sides(
    white_light(source.lights, 2) * target_y,
    (a[2].value() + b[2].value() + c[2].value()) * source_y,
    b[0].value() * c[1].value() - b[1].value() * c[0].value(),
  )
}

proof fn white_is_kept(matrix: Matrix, source: Panel, target: Panel) {
  require is_cramers(matrix, source, target), share_white(source, target)
  claim rows_add_up_to_one(matrix)

  [red, green, blue] = target.lights
  row_is_volume_of_white(source, target, red, green, blue)
  row_is_volume_of_white(source, target, green, blue, red)
  row_is_volume_of_white(source, target, blue, red, green)
  prove every light in source.lights {
    volume(red, light, blue) == volume(light, blue, red)
      and volume(red, green, light) == volume(light, red, green)
  }

  prove volume(green, blue, red) == volume(red, green, blue)
    and volume(blue, red, green) == volume(red, green, blue)
  prove vector.total(matrix.rows[0]) == matrix.denominator.value()
  prove vector.total(matrix.rows[1]) == matrix.denominator.value()
  prove vector.total(matrix.rows[2]) == matrix.denominator.value()
}

pub proof fn same_point_is_shared(source: Panel, target: Panel, a: Point, b: Point) {
  require has_white(source, a), has_white(target, b), is_same_point(a, b)
  claim share_white(source, target)

  (sx, sy, sz) =
    (white_light(source.lights, 0), white_light(source.lights, 1), white_light(source.lights, 2))
  (tx, ty, tz) =
    (white_light(target.lights, 0), white_light(target.lights, 1), white_light(target.lights, 2))
  same_share(sx, sx + sy + sz, tx, tx + ty + tz, a.x, b.x)
  same_share(sy, sx + sy + sz, ty, tx + ty + tz, a.y, b.y)
  same_ratio(sx, sy, sx + sy + sz, tx, ty, tx + ty + tz)
}

proof fn same_share(
  part: Int,
  whole: Int,
  other_part: Int,
  other_whole: Int,
  a: Fraction,
  b: Fraction,
) {
  require part * a.denominator.value() == a.numerator.value() * whole
  require other_part * b.denominator.value() == b.numerator.value() * other_whole
  require b.numerator.value() * a.denominator.value() == a.numerator.value() * b.denominator.value()
  claim part * other_whole == other_part * whole
}

proof fn same_ratio(x: Int, y: Int, whole: Int, other_x: Int, other_y: Int, other_whole: Int) {
  require whole > 0, x * other_whole == other_x * whole, y * other_whole == other_y * whole
  claim x * other_y == other_x * y
}
