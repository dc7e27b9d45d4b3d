// The exact matrix that takes one panel's linear red, green and blue to another's.
part proofs/conversion

import big { Integer }
import ./fraction { Fraction }
import ./panel { Panel, Point, has_white, is_same_point, white_light }
import ./vector { Axis, Vector, volume }

// A row gives one output channel. All nine entries share the denominator.
pub data Matrix { rows: [Vector; 3], denominator: Integer } where denominator.sign() > 0

pub fn Matrix.entry(self, row: Axis, column: Axis) -> Fraction {
  Fraction { numerator: @rows[row][column], denominator: @denominator }
}

// The X, Y or Z of the target's light, times the denominator, when one source primary is full on.
pub spec fn converted_light(matrix: Matrix, target: Panel, primary: Axis, axis: Axis) -> Int {
  target.lights[0][axis].value() * matrix.rows[0][primary].value()
    + target.lights[1][axis].value() * matrix.rows[1][primary].value()
    + target.lights[2][axis].value() * matrix.rows[2][primary].value()
}

// Whether both panels give off the same light, each measured against its own white's brightness.
pub spec fn keeps_light(
  matrix: Matrix,
  source: Panel,
  target: Panel,
  primary: Axis,
  axis: Axis,
) -> Bool {
  converted_light(matrix, target, primary, axis) * white_light(source.lights, 1)
    == source.lights[primary][axis].value() * white_light(target.lights, 1)
      * matrix.denominator.value()
}

// Whether the two whites have the same X and Z, once each is scaled so that its Y is 1.
pub spec fn share_white(source: Panel, target: Panel) -> Bool {
  every axis in 0..3 {
    white_light(source.lights, axis) * white_light(target.lights, 1)
      == white_light(target.lights, axis) * white_light(source.lights, 1)
  }
}

pub spec fn rows_add_up_to_one(matrix: Matrix) -> Bool {
  every row in matrix.rows { vector.total(row) == matrix.denominator.value() }
}

pub spec fn is_zero(matrix: Matrix) -> Bool {
  every row in matrix.rows {
    every number in row { number.value() == 0 }
  }
}

pub fn between(source: Panel, target: Panel) -> Matrix {
  claim terminates
  claim every primary in 0..3 {
    every axis in 0..3 { keeps_light(result, source, target, primary, axis) }
  }

  claim if share_white(source, target) { rows_add_up_to_one(result) }
  claim not is_zero(result)

  unscaled = solve(source.lights, target.lights)
  factor = target.brightness()
  matrix = Matrix {
    rows: [
      vector.scale(unscaled.rows[0], factor),
      vector.scale(unscaled.rows[1], factor),
      vector.scale(unscaled.rows[2], factor),
    ],
    denominator: unscaled.denominator.mul(source.brightness()),
  }

  proof {
    prove is_cramers(matrix, source, target)
    prove every primary in 0..3 {
      every axis in 0..3 { keeps_light(matrix, source, target, primary, axis) }
    } by {
      light_is_kept(matrix, source, target, primary, axis)
    }

    prove if share_white(source, target) { rows_add_up_to_one(matrix) } by {
      white_is_kept(matrix, source, target)
    }

    some_light_is_kept(matrix, source, target)
  }

  matrix
}

// Each column of the result mixes the `to` vectors into one of the `from` vectors.
pub fn solve(from: [Vector; 3], to: [Vector; 3]) -> Matrix {
  proved require volume(to[0], to[1], to[2]) != 0

  from_red = vector.solve(to, from[0])
  from_green = vector.solve(to, from[1])
  from_blue = vector.solve(to, from[2])
  divisor = vector.determinant(to[0], to[1], to[2])

  // The divisor's sign moves to the numerators, so that the denominator is positive.
  sign = Integer.from_int(divisor.sign())
  Matrix {
    rows: [
      vector.scale([from_red[0], from_green[0], from_blue[0]], sign),
      vector.scale([from_red[1], from_green[1], from_blue[1]], sign),
      vector.scale([from_red[2], from_green[2], from_blue[2]], sign),
    ],
    denominator: divisor.abs(),
  }
}
