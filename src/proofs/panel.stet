// The algebra behind `Panel.new`.
part of panel

spec fn is_direction(light: Vector, point: Point) -> Bool {
  x = point.x.numerator.value() * point.y.denominator.value()
  y = point.y.numerator.value() * point.x.denominator.value()
  light[0].value() == x
    and light[1].value() == y
    and light[2].value() == point.x.denominator.value() * point.y.denominator.value() - x - y
}

proof fn volume_is_turn(u: Vector, v: Vector, w: Vector, a: Point, b: Point, c: Point) {
  require is_direction(u, a), is_direction(v, b), is_direction(w, c)
  claim volume(u, v, w) == turn(a, b, c)
}

// Any positive amount of a direction has the point's coordinates.
proof fn scaling_keeps_color(x: Int, y: Int, z: Int, direction: Vector, factor: Int, point: Point) {
  require is_direction(direction, point), factor > 0
  require x == direction[0].value() * factor
  require y == direction[1].value() * factor
  require z == direction[2].value() * factor
  claim is_at(x, y, z, point)
  claim if point.y.numerator.value() > 0 { y > 0 }

  prove x + y + z == point.x.denominator.value() * point.y.denominator.value() * factor
}

spec fn are_scaled(lights: [Vector; 3], directions: [Vector; 3], shares: Vector) -> Bool {
  every at in 0..3 {
    every axis in 0..3 {
      lights[at][axis].value() == directions[at][axis].value() * shares[at].value()
    }
  }
}

proof fn scaling_keeps_volume(lights: [Vector; 3], directions: [Vector; 3], shares: Vector) {
  require are_scaled(lights, directions, shares)
  require shares[0].value() > 0, shares[1].value() > 0, shares[2].value() > 0
  require volume(directions[0], directions[1], directions[2]) != 0
  claim volume(lights[0], lights[1], lights[2]) != 0

  factor = shares[0].value() * shares[1].value() * shares[2].value()
  prove factor > 0
  prove volume(lights[0], lights[1], lights[2])
    == factor * volume(directions[0], directions[1], directions[2])
}
