// The linear Bradford transform, which takes one white to another.
part proofs/bradford

import ./conversion { Matrix, converted_light, rows_add_up_to_one }
import ./panel { Panel, white_light }
import ./vector { Axis, Vector, volume }

// One of the three responses to light with this X, Y and Z, times 10,000.
pub spec fn response(at: Axis, x: Int, y: Int, z: Int) -> Int {
  match at {
    0 => 8951 * x + 2664 * y - 1614 * z
    1 => -7502 * x + 17135 * y + 367 * z
    else => 389 * x - 685 * y + 10296 * z
  }
}

pub spec fn light_response(light: Vector, at: Axis) -> Int {
  response(at, light[0].value(), light[1].value(), light[2].value())
}

pub spec fn white_response(panel: Panel, at: Axis) -> Int {
  lights = panel.lights
  response(at, white_light(lights, 0), white_light(lights, 1), white_light(lights, 2))
}

pub spec fn is_adaptable(panel: Panel) -> Bool {
  every at in 0..3 { white_response(panel, at) > 0 }
}

// Whether each response to the target's light is that to the source's, times the target white's and
// over the source white's. Each panel's scale cancels out.
pub spec fn adapts_light(
  matrix: Matrix,
  source: Panel,
  target: Panel,
  primary: Axis,
  at: Axis,
) -> Bool {
  x = converted_light(matrix, target, primary, 0)
  y = converted_light(matrix, target, primary, 1)
  z = converted_light(matrix, target, primary, 2)
  response(at, x, y, z) * white_response(source, at)
    == light_response(source.lights[primary], at) * white_response(target, at)
      * matrix.denominator.value()
}

pub spec fn is_adaptation(matrix: Matrix, source: Panel, target: Panel) -> Bool {
  every primary in 0..3 {
    every at in 0..3 { adapts_light(matrix, source, target, primary, at) }
  }
}

// The three responses to a light's XYZ, times 10,000.
fn responses(light: Vector) -> Vector {
  claim every at in 0..3 { result[at].value() == light_response(light, at) }

  [
    vector.dot(vector.of([8951, 2664, -1614]), light),
    vector.dot(vector.of([-7502, 17135, 367]), light),
    vector.dot(vector.of([389, -685, 10296]), light),
  ]
}

pub fn can_adapt(panel: Panel) -> Bool {
  claim result == is_adaptable(panel)

  white = responses(panel.white())
  white[0].sign() > 0 and white[1].sign() > 0 and white[2].sign() > 0
}

// The target's light gets the source's responses, times the target white's and over the source
// white's. To avoid dividing, each panel's responses are multiplied by those of the other's white,
// which also puts the two panels on one scale.
pub fn between(source: Panel, target: Panel) -> Matrix {
  proved require is_adaptable(source), is_adaptable(target)
  claim is_adaptation(result, source, target)
  claim rows_add_up_to_one(result)

  from = weighted_responses(source, target)
  to = weighted_responses(target, source)
  proof weighting_keeps_volume(to, target, source)
  matrix = conversion.solve(from, to)
  proof {
    prove every primary in 0..3 {
      every at in 0..3 { adapts_light(matrix, source, target, primary, at) }
    } by {
      light_is_adapted(matrix, from, to, source, target, primary, at)
    }

    // Once they're weighted, the two whites are the same.
    prove every at in 0..3 { white_light(from, at) == white_light(to, at) }

    white_is_weighted(to, target, source, 1)
  }

  matrix
}

fn weighted_responses(panel: Panel, other: Panel) -> [Vector; 3] {
  claim are_weighted(result, panel, other)

  weights = responses(other.white())
  [
    vector.multiply(responses(panel.lights[0]), weights),
    vector.multiply(responses(panel.lights[1]), weights),
    vector.multiply(responses(panel.lights[2]), weights),
  ]
}
