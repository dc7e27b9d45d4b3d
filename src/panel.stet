// From a panel's measured coordinates to the light that each of its primaries gives off.
part proofs/panel

import big { Integer }
import ./fraction { Fraction }
import ./vector { Axis, Values, Vector, is_negative, volume }

pub const channel_names: [Str; 3] = ["red", "green", "blue"]

// From -2 to 2, which leaves room for imaginary primaries but not for other units.
pub type Coordinate = Fraction where it.numerator.abs().compare(it.denominator.mul_int(2)) <= 0

// A pair of CIE 1931 coordinates.
pub data Point { x: Coordinate, y: Coordinate }

// The primaries are red, green and blue, in that order.
pub data Measurements { primaries: [Point; 3], white: Point }

// An edge of the triangle is named by the primary that's opposite it.
pub type Refusal = collinear | white_outside(Axis) | white_on_edge(Axis) | white_has_no_light

pub fn Refusal.reason(self) -> Text {
  match self {
    :collinear => "the primaries lie on one line, so they don't form a triangle"
    :white_outside(opposite) =>
      "the white is outside the primaries' triangle, beyond the {edge_name(opposite)} edge"
    :white_on_edge(opposite) =>
      "the white is on the {edge_name(opposite)} edge of the primaries' triangle, not inside it"
    :white_has_no_light => "the white's y isn't above 0, so it has no brightness"
  }
}

table edge_name(opposite: Axis) -> Str {
  0    => "green-blue"
  1    => "red-blue"
  else => "red-green"
}

// The CIE XYZ of each primary at full drive. They share a scale, on which `brightness` counts as 1.
pub type Panel { pub readonly lights: [Vector; 3] }
  claim volume(@lights[0], @lights[1], @lights[2]) != 0
  claim white_light(@lights, 1) > 0
  claim every light in @lights { vector.total(light) > 0 }

// The X, Y or Z of the three primaries together.
pub spec fn white_light(lights: [Vector; 3], axis: Axis) -> Int {
  lights[0][axis].value() + lights[1][axis].value() + lights[2][axis].value()
}

// The XYZ of full white.
pub fn Panel.white(self) -> Vector {
  claim every axis in 0..3 { result[axis].value() == white_light(@lights, axis) }

  vector.add(vector.add(@lights[0], @lights[1]), @lights[2])
}

// The Y of full white.
pub fn Panel.brightness(self) -> Integer {
  claim result.value() == white_light(@lights, 1)

  @lights[0][1].add(@lights[1][1]).add(@lights[2][1])
}

// Whether light with this X, Y and Z has the point's coordinates, which are X and Y over X + Y + Z.
pub spec fn is_at(x: Int, y: Int, z: Int, point: Point) -> Bool {
  x + y + z > 0
    and x * point.x.denominator.value() == point.x.numerator.value() * (x + y + z)
    and y * point.y.denominator.value() == point.y.numerator.value() * (x + y + z)
}

pub spec fn has_white(panel: Panel, point: Point) -> Bool {
  lights = panel.lights
  is_at(white_light(lights, 0), white_light(lights, 1), white_light(lights, 2), point)
}

// The numerator of `to - from`, over the product of their denominators.
spec fn gap(from: Fraction, to: Fraction) -> Int {
  to.numerator.value() * from.denominator.value() - from.numerator.value() * to.denominator.value()
}

// Whether the coordinates have the same values, however they're written.
pub spec fn is_same_point(a: Point, b: Point) -> Bool { gap(a.x, b.x) == 0 and gap(a.y, b.y) == 0 }

// (bx - ax)(cy - ay) - (by - ay)(cx - ax), times all six denominators. It's positive if the path
// from a through b to c turns left, and 0 if the points lie on one line.
pub spec fn turn(a: Point, b: Point, c: Point) -> Int {
  gap(a.x, b.x) * gap(a.y, c.y) * b.y.denominator.value() * c.x.denominator.value()
    - gap(a.y, b.y) * gap(a.x, c.x) * b.x.denominator.value() * c.y.denominator.value()
}

pub spec fn is_flat(measured: Measurements) -> Bool {
  turn(measured.primaries[0], measured.primaries[1], measured.primaries[2]) == 0
}

// Positive if the white is on the same side of an edge as the opposite primary, and 0 if it's on
// the edge's line.
pub spec fn white_side(measured: Measurements, opposite: Axis) -> Int {
  [red, green, blue] = measured.primaries
  side = match opposite {
    0 => turn(measured.white, green, blue)
    1 => turn(red, measured.white, blue)
    else => turn(red, green, measured.white)
  }

  if turn(red, green, blue) > 0 { side } else { -side }
}

// The XYZ of some amount of light at this point.
fn Point.direction(self) -> Vector {
  claim is_direction(result, self)

  x = @x.numerator.mul(@y.denominator)
  y = @y.numerator.mul(@x.denominator)
  [x, y, @x.denominator.mul(@y.denominator).sub(x).sub(y)]
}

pub fn Panel.new(measured: Measurements) -> Panel {
  claim terminates
  claim succeeds
    == (not is_flat(measured)
      and (every edge in 0..3 { white_side(measured, edge) > 0 })
      and measured.white.y.numerator.value() > 0)
  claim (fails :collinear) == is_flat(measured)
  claim if fails :white_outside(edge) { white_side(measured, edge) < 0 }
  claim if fails :white_on_edge(edge) {
    white_side(measured, edge) == 0 and every other in 0..3 { white_side(measured, other) >= 0 }
  }

  claim if fails :white_has_no_light { measured.white.y.numerator.value() <= 0 }

  // Each primary has its measured color, and together they make the measured white.
  claim if succeeds {
    every at, light in result.lights {
      is_at(light[0].value(), light[1].value(), light[2].value(), measured.primaries[at])
    }
  }

  claim if succeeds { has_white(result, measured.white) }

  [red, green, blue] = measured.primaries
  directions = [red.direction(), green.direction(), blue.direction()]
  white = measured.white.direction()
  proof {
    [r, g, b] = directions
    volume_is_turn(r, g, b, red, green, blue)
    volume_is_turn(white, g, b, measured.white, green, blue)
    volume_is_turn(r, white, b, red, measured.white, blue)
    volume_is_turn(r, g, white, red, green, measured.white)
  }

  area = vector.determinant(directions[0], directions[1], directions[2])
  if area.is_zero() { fail Refusal.collinear }

  // How much of each primary is in the white. The sign allows for a triangle that runs clockwise.
  shares = vector.scale(vector.solve(directions, white), Integer.from_int(area.sign()))
  prove every edge in 0..3 { shares[edge].value() == white_side(measured, edge) }
  if shares.find_where(share => is_negative(share)) is some(at) { fail Refusal.white_outside(at) }
  if shares.find_where(share => share.is_zero()) is some(at) { fail Refusal.white_on_edge(at) }
  if measured.white.y.numerator.sign() <= 0 { fail Refusal.white_has_no_light }

  lights = [
    vector.scale(directions[0], shares[0]),
    vector.scale(directions[1], shares[1]),
    vector.scale(directions[2], shares[2]),
  ]

  proof {
    size = max(area.value(), -area.value())
    prove every axis in 0..3 { white_light(lights, axis) == white[axis].value() * size }
    scaling_keeps_volume(lights, directions, shares)
    scaling_keeps_color(
      white_light(lights, 0),
      white_light(lights, 1),
      white_light(lights, 2),
      white,
      size,
      measured.white,
    )
    prove every at, light in lights {
      is_at(light[0].value(), light[1].value(), light[2].value(), measured.primaries[at])
    } by {
      scaling_keeps_color(
        light[0].value(),
        light[1].value(),
        light[2].value(),
        directions[at],
        shares[at].value(),
        measured.primaries[at],
      )
    }
  }

  Panel { lights }
}
