// The algebra behind `between`.
part of bradford

spec fn are_weighted(weighted: [Vector; 3], panel: Panel, other: Panel) -> Bool {
  every primary in 0..3 {
    every at in 0..3 {
      weighted[primary][at].value()
        == light_response(panel.lights[primary], at) * white_response(other, at)
    }
  }
}

// The volume is multiplied by each weight, and by the determinant of Bradford's rows.
proof fn weighting_keeps_volume(weighted: [Vector; 3], panel: Panel, other: Panel) {
  require are_weighted(weighted, panel, other), is_adaptable(other)
  claim volume(weighted[0], weighted[1], weighted[2]) != 0

  [red, green, blue] = panel.lights
  factor = white_response(other, 0) * white_response(other, 1) * white_response(other, 2)
  prove factor > 0
  prove volume(weighted[0], weighted[1], weighted[2])
    == factor * 1_790_016_463_355 * volume(red, green, blue)
}

proof fn white_is_weighted(weighted: [Vector; 3], panel: Panel, other: Panel, at: Axis) {
  require are_weighted(weighted, panel, other)
  claim white_light(weighted, at) == white_response(panel, at) * white_response(other, at)

  [red, green, blue] = panel.lights
  multiply_both_sides(
    light_response(red, at) + light_response(green, at) + light_response(blue, at),
    white_response(panel, at),
    white_response(other, at),
  )
}

proof fn light_is_adapted(
  matrix: Matrix,
  from: [Vector; 3],
  to: [Vector; 3],
  source: Panel,
  target: Panel,
  primary: Axis,
  at: Axis,
) {
  require are_weighted(from, source, target), are_weighted(to, target, source)
  require conversion.mixed_column(matrix, to, primary, at)
    == from[primary][at].value() * matrix.denominator.value()
  claim adapts_light(matrix, source, target, primary, at)

  [red, green, blue] = target.lights
  weight = white_response(source, at)
  multiply_both_sides(
    response(
      at,
      converted_light(matrix, target, primary, 0),
      converted_light(matrix, target, primary, 1),
      converted_light(matrix, target, primary, 2),
    ),
    light_response(red, at) * matrix.rows[0][primary].value()
      + light_response(green, at) * matrix.rows[1][primary].value()
      + light_response(blue, at) * matrix.rows[2][primary].value(),
    weight,
  )
}
