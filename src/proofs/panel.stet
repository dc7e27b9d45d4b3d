// The algebra behind `Panel.new`.
part of panel

spec fn is_direction(light: Vector, point: Point) -> Bool {
  x = point.x.numerator.value() * point.y.denominator.value()
  y = point.y.numerator.value() * point.x.denominator.value()
  light[0].value() == x
    and light[1].value() == y
    and light[2].value() == point.x.denominator.value() * point.y.denominator.value() - x - y
}

proof fn volume_is_turn(u: Vector, v: Vector, w: Vector, a: Point, b: Point, c: Point) {
  require is_direction(u, a), is_direction(v, b), is_direction(w, c)
  claim volume(u, v, w) == turn(a, b, c)
}

// Any positive amount of a direction has the point's coordinates.
proof fn scaling_keeps_color(x: Int, y: Int, z: Int, direction: Vector, factor: Int, point: Point) {
  require is_direction(direction, point), factor > 0
  require x == direction[0].value() * factor
  require y == direction[1].value() * factor
  require z == direction[2].value() * factor
  claim is_at(x, y, z, point)
  claim if point.y.numerator.value() > 0 { y > 0 }

  prove x + y + z == point.x.denominator.value() * point.y.denominator.value() * factor
}

spec fn are_scaled(lights: [Vector; 3], directions: [Vector; 3], shares: Vector) -> Bool {
  every at in 0..3 {
    every axis in 0..3 {
      lights[at][axis].value() == directions[at][axis].value() * shares[at].value()
    }
  }
}

proof fn scaling_keeps_volume(lights: [Vector; 3], directions: [Vector; 3], shares: Vector) {
  require are_scaled(lights, directions, shares)
  require shares[0].value() > 0, shares[1].value() > 0, shares[2].value() > 0
  require volume(directions[0], directions[1], directions[2]) != 0
  claim volume(lights[0], lights[1], lights[2]) != 0

  factor = shares[0].value() * shares[1].value() * shares[2].value()
  prove factor > 0
  prove volume(lights[0], lights[1], lights[2])
    == factor * volume(directions[0], directions[1], directions[2])
}

// Three lights span a volume on the side that their coordinates turn to.
pub proof fn volume_has_sign_of_turn(
  u: Values,
  v: Values,
  w: Values,
  a: Point,
  b: Point,
  c: Point,
) {
  require is_at(u.first, u.second, u.third, a),
    is_at(v.first, v.second, v.third, b),
    is_at(w.first, w.second, w.third, c)
  claim (u.volume(v, w) > 0) == (turn(a, b, c) > 0) and (u.volume(v, w) < 0) == (turn(a, b, c) < 0)

  light_follows_direction(u, a)
  light_follows_direction(v, b)
  light_follows_direction(w, c)
  scaling_keeps_sign(u, v, w, both_denominators(a), both_denominators(b), both_denominators(c))
  scaling_keeps_sign(
    direction_values(a),
    direction_values(b),
    direction_values(c),
    amount(u),
    amount(v),
    amount(w),
  )
  prove direction_values(a).volume(direction_values(b), direction_values(c)) == turn(a, b, c)
}

spec fn both_denominators(point: Point) -> Int {
  point.x.denominator.value() * point.y.denominator.value()
}

spec fn amount(light: Values) -> Int { light.first + light.second + light.third }

spec fn direction_values(point: Point) -> Values {
  x = point.x.numerator.value() * point.y.denominator.value()
  y = point.y.numerator.value() * point.x.denominator.value()
  Values { first: x, second: y, third: both_denominators(point) - x - y }
}

proof fn light_follows_direction(light: Values, point: Point) {
  require is_at(light.first, light.second, light.third, point)
  claim light.times(both_denominators(point)) == direction_values(point).times(amount(light))
}

proof fn scaling_keeps_sign(u: Values, v: Values, w: Values, p: Int, q: Int, r: Int) {
  require p > 0, q > 0, r > 0
  claim (u.times(p).volume(v.times(q), w.times(r)) > 0) == (u.volume(v, w) > 0)
  claim (u.times(p).volume(v.times(q), w.times(r)) < 0) == (u.volume(v, w) < 0)

  // The volume is only multiplied by the three factors.
  prove u.times(p).volume(v.times(q), w.times(r)) == p * q * r * u.volume(v, w)
}
