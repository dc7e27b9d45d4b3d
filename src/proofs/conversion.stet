// The algebra behind `between` and `solve`.
part of conversion

spec fn is_cramers(matrix: Matrix, from: [Vector; 3], to: [Vector; 3]) -> Bool {
  [red, green, blue] = to
  divisor = volume(red, green, blue)
  sign = if divisor > 0 { 1 } else { -1 }
  matrix.denominator.value() == divisor * sign and every primary, light in from {
    matrix.rows[0][primary].value() == volume(light, green, blue) * sign
      and matrix.rows[1][primary].value() == volume(red, light, blue) * sign
      and matrix.rows[2][primary].value() == volume(red, green, light) * sign
  }
}

proof fn light_is_kept(
  matrix: Matrix,
  from: [Vector; 3],
  to: [Vector; 3],
  primary: Axis,
  axis: Axis,
) {
  require is_cramers(matrix, from, to)
  claim mixed_column(matrix, to, primary, axis)
    == from[primary][axis].value() * matrix.denominator.value()

  [red, green, blue] = to
  light = from[primary]
  divisor = volume(red, green, blue)
  factor = if divisor > 0 { 1 } else { -1 }
  mix = red[axis].value() * volume(light, green, blue)
    + green[axis].value() * volume(red, light, blue)
    + blue[axis].value() * volume(red, green, light)
  prove mix == divisor * light[axis].value()
  multiply_both_sides(
    matrix.rows[0][primary].value(),
    volume(light, green, blue) * factor,
    red[axis].value(),
  )
  multiply_both_sides(
    matrix.rows[1][primary].value(),
    volume(red, light, blue) * factor,
    green[axis].value(),
  )
  multiply_both_sides(
    matrix.rows[2][primary].value(),
    volume(red, green, light) * factor,
    blue[axis].value(),
  )
}

// Some primary of the source has a Y above 0, and a matrix of zeros would lose it.
proof fn some_light_is_kept(matrix: Matrix, source: Panel, target: Panel) {
  require every primary in 0..3 { keeps_light(matrix, source, target, primary, 1) }
  claim not is_zero(matrix)

  primary = if source.lights[0][1].value() > 0 {
    0
  } else if source.lights[1][1].value() > 0 {
    1
  } else {
    2
  }

  prove source.lights[primary][1].value() * white_light(target.lights, 1)
      * matrix.denominator.value()
    > 0
  prove converted_light(matrix, target, primary, 1) != 0
}

// A volume is linear in each vector, so a row adds up to the volume with the source's white in
// place of `a`. If that's the target's white, a + b + c, then b and c add nothing to it.
proof fn row_is_volume_of_white(
  from: [Vector; 3],
  to: [Vector; 3],
  a: Vector,
  b: Vector,
  c: Vector,
) {
  require sums_are_parallel(from, to)
  require every axis in 0..3 {
    white_light(to, axis) == a[axis].value() + b[axis].value() + c[axis].value()
  }

  claim (volume(from[0], b, c) + volume(from[1], b, c) + volume(from[2], b, c)) * white_light(to, 1)
    == volume(a, b, c) * white_light(from, 1)

  source_y = white_light(from, 1)
  target_y = white_light(to, 1)
  multiply_both_sides(
    white_light(from, 0) * target_y,
    (a[0].value() + b[0].value() + c[0].value()) * source_y,
    b[1].value() * c[2].value() - b[2].value() * c[1].value(),
  )
  multiply_both_sides(
    white_light(from, 1) * target_y,
    (a[1].value() + b[1].value() + c[1].value()) * source_y,
    b[2].value() * c[0].value() - b[0].value() * c[2].value(),
  )
  multiply_both_sides(
    white_light(from, 2) * target_y,
    (a[2].value() + b[2].value() + c[2].value()) * source_y,
    b[0].value() * c[1].value() - b[1].value() * c[0].value(),
  )
}

proof fn white_is_kept(matrix: Matrix, from: [Vector; 3], to: [Vector; 3]) {
  require is_cramers(matrix, from, to), sums_are_parallel(from, to)
  claim every row in matrix.rows {
    vector.total(row) * white_light(to, 1) == matrix.denominator.value() * white_light(from, 1)
  }

  [red, green, blue] = to
  prove every light in from {
    volume(red, light, blue) == volume(light, blue, red)
      and volume(red, green, light) == volume(light, red, green)
  }

  sign = if volume(red, green, blue) > 0 { 1 } else { -1 }
  sign_keeps_sum(matrix.rows[0], matrix.denominator, sign, from, to, red, green, blue)
  sign_keeps_sum(matrix.rows[1], matrix.denominator, sign, from, to, green, blue, red)
  sign_keeps_sum(matrix.rows[2], matrix.denominator, sign, from, to, blue, red, green)
}

proof fn sign_keeps_sum(
  row: Vector,
  denominator: Integer,
  sign: Int,
  from: [Vector; 3],
  to: [Vector; 3],
  a: Vector,
  b: Vector,
  c: Vector,
) {
  require sums_are_parallel(from, to), denominator.value() == volume(a, b, c) * sign
  require every axis in 0..3 {
    white_light(to, axis) == a[axis].value() + b[axis].value() + c[axis].value()
  }

  require every at in 0..3 { row[at].value() == volume(from[at], b, c) * sign }
  claim vector.total(row) * white_light(to, 1) == denominator.value() * white_light(from, 1)

  row_is_volume_of_white(from, to, a, b, c)
  volumes = volume(from[0], b, c) + volume(from[1], b, c) + volume(from[2], b, c)
  multiply_both_sides(vector.total(row), volumes * sign, white_light(to, 1))
}

pub proof fn same_point_is_shared(source: Panel, target: Panel, a: Point, b: Point) {
  require has_white(source, a), has_white(target, b), is_same_point(a, b)
  claim share_white(source, target)

  (sx, sy, sz) =
    (white_light(source.lights, 0), white_light(source.lights, 1), white_light(source.lights, 2))
  (tx, ty, tz) =
    (white_light(target.lights, 0), white_light(target.lights, 1), white_light(target.lights, 2))
  same_share(sx, sx + sy + sz, tx, tx + ty + tz, a.x, b.x)
  same_share(sy, sx + sy + sz, ty, tx + ty + tz, a.y, b.y)
  same_ratio(sx, sy, sx + sy + sz, tx, ty, tx + ty + tz)
}

proof fn same_share(
  part: Int,
  whole: Int,
  other_part: Int,
  other_whole: Int,
  a: Fraction,
  b: Fraction,
) {
  require part * a.denominator.value() == a.numerator.value() * whole
  require other_part * b.denominator.value() == b.numerator.value() * other_whole
  require b.numerator.value() * a.denominator.value() == a.numerator.value() * b.denominator.value()
  claim part * other_whole == other_part * whole
}

proof fn same_ratio(x: Int, y: Int, whole: Int, other_x: Int, other_y: Int, other_whole: Int) {
  require whole > 0, x * other_whole == other_x * whole, y * other_whole == other_y * whole
  claim x * other_y == other_x * y
}

// The converse, so whites that differ at all are never taken for a shared one.
pub proof fn shared_is_same_point(source: Panel, target: Panel, a: Point, b: Point) {
  require has_white(source, a), has_white(target, b), share_white(source, target)
  claim is_same_point(a, b)

  (sx, sy, sz) =
    (white_light(source.lights, 0), white_light(source.lights, 1), white_light(source.lights, 2))
  (tx, ty, tz) =
    (white_light(target.lights, 0), white_light(target.lights, 1), white_light(target.lights, 2))
  prove (sx + sy + sz) * ty == (tx + ty + tz) * sy
  same_coordinate(sx, sx + sy + sz, tx, tx + ty + tz, a.x, b.x)
  same_coordinate(sy, sx + sy + sz, ty, tx + ty + tz, a.y, b.y)
}

proof fn same_coordinate(
  part: Int,
  whole: Int,
  other_part: Int,
  other_whole: Int,
  a: Fraction,
  b: Fraction,
) {
  require whole > 0, other_whole > 0, part * other_whole == other_part * whole
  require part * a.denominator.value() == a.numerator.value() * whole
  require other_part * b.denominator.value() == b.numerator.value() * other_whole
  claim b.numerator.value() * a.denominator.value() == a.numerator.value() * b.denominator.value()
}
