// The exact matrix that takes one panel's linear red, green and blue to another's.
part proofs/conversion

import big { Integer }
import ./fraction { Fraction }
import ./panel { Panel, Point, has_white, is_same_point, white_light }
import ./vector { Axis, Vector, volume }

// A row gives one output channel. All nine entries share the denominator.
pub data Matrix { rows: [Vector; 3], denominator: Integer } where denominator.sign() > 0

pub fn Matrix.entry(self, row: Axis, column: Axis) -> Fraction {
  Fraction { numerator: @rows[row][column], denominator: @denominator }
}

// One part of the mix of three vectors that a column of the matrix gives, times the denominator.
pub spec fn mixed_column(matrix: Matrix, vectors: [Vector; 3], column: Axis, axis: Axis) -> Int {
  vectors[0][axis].value() * matrix.rows[0][column].value()
    + vectors[1][axis].value() * matrix.rows[1][column].value()
    + vectors[2][axis].value() * matrix.rows[2][column].value()
}

// The X, Y or Z of the target's light, times the denominator, when one source primary is full on.
pub spec fn converted_light(matrix: Matrix, target: Panel, primary: Axis, axis: Axis) -> Int {
  mixed_column(matrix, target.lights, primary, axis)
}

// Whether both panels give off the same light, each measured against its own white's brightness.
pub spec fn keeps_light(
  matrix: Matrix,
  source: Panel,
  target: Panel,
  primary: Axis,
  axis: Axis,
) -> Bool {
  converted_light(matrix, target, primary, axis) * white_light(source.lights, 1)
    == source.lights[primary][axis].value() * white_light(target.lights, 1)
      * matrix.denominator.value()
}

// Whether the two sums are the same, once each is scaled so that its middle part is 1.
pub spec fn sums_are_parallel(from: [Vector; 3], to: [Vector; 3]) -> Bool {
  every axis in 0..3 {
    white_light(from, axis) * white_light(to, 1) == white_light(to, axis) * white_light(from, 1)
  }
}

// Whether the two whites have the same X and Z, once each is scaled so that its Y is 1.
pub spec fn share_white(source: Panel, target: Panel) -> Bool {
  sums_are_parallel(source.lights, target.lights)
}

pub spec fn rows_add_up_to_one(matrix: Matrix) -> Bool {
  every row in matrix.rows { vector.total(row) == matrix.denominator.value() }
}

pub spec fn is_zero(matrix: Matrix) -> Bool {
  every row in matrix.rows {
    every number in row { number.value() == 0 }
  }
}

pub fn between(source: Panel, target: Panel) -> Matrix {
  claim terminates
  claim every primary in 0..3 {
    every axis in 0..3 { keeps_light(result, source, target, primary, axis) }
  }

  claim if share_white(source, target) { rows_add_up_to_one(result) }
  claim not is_zero(result)

  unscaled = solve(source.lights, target.lights)
  factor = target.brightness()
  matrix = Matrix {
    rows: [
      vector.scale(unscaled.rows[0], factor),
      vector.scale(unscaled.rows[1], factor),
      vector.scale(unscaled.rows[2], factor),
    ],
    denominator: unscaled.denominator.mul(source.brightness()),
  }

  proof {
    prove every primary in 0..3 {
      every axis in 0..3 { keeps_light(matrix, source, target, primary, axis) }
    } by {
      prove converted_light(matrix, target, primary, axis)
        == converted_light(unscaled, target, primary, axis) * factor.value()
    }

    some_light_is_kept(matrix, source, target)
  }

  matrix
}

// Each column of the result mixes the `to` vectors into one of the `from` vectors.
pub fn solve(from: [Vector; 3], to: [Vector; 3]) -> Matrix {
  proved require volume(to[0], to[1], to[2]) != 0
  claim every primary in 0..3 {
    every axis in 0..3 {
      mixed_column(result, to, primary, axis)
        == from[primary][axis].value() * result.denominator.value()
    }
  } by {
    light_is_kept(result, from, to, primary, axis)
  }

  claim if sums_are_parallel(from, to) {
    every row in result.rows {
      vector.total(row) * white_light(to, 1) == result.denominator.value() * white_light(from, 1)
    }
  } by {
    white_is_kept(result, from, to)
  }

  from_red = vector.solve(to, from[0])
  from_green = vector.solve(to, from[1])
  from_blue = vector.solve(to, from[2])
  divisor = vector.determinant(to[0], to[1], to[2])

  // The divisor's sign moves to the numerators, so that the denominator is positive.
  sign = Integer.from_int(divisor.sign())
  Matrix {
    rows: [
      vector.scale([from_red[0], from_green[0], from_blue[0]], sign),
      vector.scale([from_red[1], from_green[1], from_blue[1]], sign),
      vector.scale([from_red[2], from_green[2], from_blue[2]], sign),
    ],
    denominator: divisor.abs(),
  }
}
