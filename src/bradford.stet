// The linear Bradford transform, which takes one white to another.
import ./conversion { Matrix }
import ./panel { Panel }
import ./vector { Vector }

// The three responses to a light's XYZ, times 10,000.
fn responses(light: Vector) -> Vector {
  [
    vector.dot(vector.of([8951, 2664, -1614]), light),
    vector.dot(vector.of([-7502, 17135, 367]), light),
    vector.dot(vector.of([389, -685, 10296]), light),
  ]
}

pub fn can_adapt(panel: Panel) -> Bool {
  white = responses(panel.white())
  white[0].sign() > 0 and white[1].sign() > 0 and white[2].sign() > 0
}

// The target's light gets the source's responses, times the target white's and over the source
// white's. To avoid dividing, each panel's responses are multiplied by those of the other's white,
// which also puts the two panels on one scale.
pub fn between(source: Panel, target: Panel) -> Matrix {
  proved require can_adapt(source), can_adapt(target)

  conversion.solve(weighted_responses(source, target), weighted_responses(target, source))
}

fn weighted_responses(panel: Panel, other: Panel) -> [Vector; 3] {
  weights = responses(other.white())
  [
    vector.multiply(responses(panel.lights[0]), weights),
    vector.multiply(responses(panel.lights[1]), weights),
    vector.multiply(responses(panel.lights[2]), weights),
  ]
}
