// How a television uses the coefficients, as the report tells it to. The command converts no pixels
// itself, so this is only for claims.
import big { power }
import ./coefficients { Coefficients }
import ./vector { Axis, Vector }

pub spec fn weighted_sum(row: Vector, input: Vector) -> Int {
  row[0].value() * input[0].value()
    + row[1].value() * input[1].value()
    + row[2].value() * input[2].value()
}

pub spec fn output(chosen: Coefficients, channel: Axis, input: Vector) -> Int {
  one = power(2, chosen.shift)
  (weighted_sum(chosen.rows[channel], input) + one / 2).floor_div(one)
}
