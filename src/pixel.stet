// How a television uses the coefficients, as the report tells it to. The command converts no pixels
// itself, so this is only for claims.
import big { Integer, power }
import ./chip { Load, Shift }
import ./coefficients { Coefficients }
import ./conversion
import ./inputs
import ./panel { Measurements, Panel }
import ./vector { Axis, Vector }
import ./whites
import ./word { WordSize }

pub spec fn weighted_sum(row: Vector, input: Vector) -> Int {
  row[0].value() * input[0].value()
    + row[1].value() * input[1].value()
    + row[2].value() * input[2].value()
}

pub spec fn output(chosen: Coefficients, channel: Axis, input: Vector) -> Int {
  one = power(2, chosen.shift)
  (weighted_sum(chosen.rows[channel], input) + one / 2).floor_div(one)
}

pub spec fn leaves_gray_unchanged(chosen: Coefficients, level: Integer) -> Bool {
  every channel in 0..3 {
    output(chosen, channel, [level, level, level]) == level.value()
  }
}

pub spec fn leaves_every_gray_unchanged(chosen: Coefficients) -> Bool {
  every level: Integer { leaves_gray_unchanged(chosen, level) }
}

pub spec fn leaves_valid_grays_unchanged(chosen: Coefficients, input_bits: Size) -> Bool {
  every level: Integer {
    if inputs.is_valid([level, level, level], input_bits) { leaves_gray_unchanged(chosen, level) }
  }
}

// Gray is promised for valid inputs, and for those of any size if nothing is held.
spec fn is_promised(level: Integer, load: Load, input_bits: Size) -> Bool {
  inputs.is_valid([level, level, level], input_bits) or not load.is_any_held()
}

// From the measurements to the pixel: with a shared white, such a gray comes out as it went in.
pub proof fn gray_stays_gray(
  source: Measurements,
  target: Measurements,
  choice: whites.Choice,
  bits: WordSize,
  wired_shift: Shift?,
  input_bits: Size,
  level: Integer,
) {
  require panel.is_same_point(source.white, target.white)
  claim if Panel(source) returns from
      and Panel(target) returns to
      and whites.plan(from, to, choice) returns plan
      and chip.load(plan, bits, wired_shift, input_bits) returns load {
    if is_promised(level, load, input_bits) { leaves_gray_unchanged(load.chosen, level) }
  }

  if Panel(source) returns from
      and Panel(target) returns to
      and whites.plan(from, to, choice) returns plan
      and chip.load(plan, bits, wired_shift, input_bits) returns load {
    conversion.same_point_is_shared(from, to, source.white, target.white)
    if not load.is_any_held() { level_is_kept(load.chosen, level) }
  }
}

// With `adapt`, it comes out as it went in, whatever the two whites are.
pub proof fn adapted_gray_stays_gray(
  source: Panel,
  target: Panel,
  bits: WordSize,
  wired_shift: Shift?,
  input_bits: Size,
  level: Integer,
) {
  claim if whites.plan(source, target, :adapt) returns plan
      and chip.load(plan, bits, wired_shift, input_bits) returns load {
    if is_promised(level, load, input_bits) { leaves_gray_unchanged(load.chosen, level) }
  }

  if whites.plan(source, target, :adapt) returns plan
      and chip.load(plan, bits, wired_shift, input_bits) returns load {
    if not load.is_any_held() { level_is_kept(load.chosen, level) }
  }
}

// With `fit`, no gray is clipped: each output is from 0 to the gray's own level. If the whites
// differ, that holds at any size, whatever is held.
pub proof fn fitted_gray_is_not_clipped(
  source: Panel,
  target: Panel,
  bits: WordSize,
  wired_shift: Shift?,
  input_bits: Size,
  level: Integer,
  channel: Axis,
) {
  require level.value() >= 0
  claim if whites.plan(source, target, :fit) returns plan
      and chip.load(plan, bits, wired_shift, input_bits) returns load {
    if is_promised(level, load, input_bits) or not conversion.share_white(source, target) {
      0 <= output(load.chosen, channel, [level, level, level]) <= level.value()
    }
  }

  if whites.plan(source, target, :fit) returns plan
      and chip.load(plan, bits, wired_shift, input_bits) returns load {
    if plan.treatment is :fitted(_) or not load.is_any_held() {
      level_is_not_passed(load.chosen, channel, level)
    }
  }
}

// The rows' sums settle it both ways, since a gray of 2^shift comes out as those sums.
pub proof fn sums_decide_gray(chosen: Coefficients) {
  claim leaves_every_gray_unchanged(chosen) == coefficients.keeps_gray(chosen)

  if coefficients.keeps_gray(chosen) {
    prove every level: Integer { leaves_gray_unchanged(chosen, level) } by {
      level_is_kept(chosen, level)
    }
  } else {
    one = chosen.one()
    prove every at, row in chosen.rows {
      output(chosen, at, [one, one, one]) == vector.total(row)
    } by {
      prove weighted_sum(row, [one, one, one]) == vector.total(row) * one.value()
    }

    // Some sum isn't 2^shift, so this gray changes.
    prove not leaves_gray_unchanged(chosen, one)
  }
}

pub proof fn sums_keep_valid_grays(chosen: Coefficients, input_bits: Size) {
  claim if coefficients.keeps_gray(chosen) { leaves_valid_grays_unchanged(chosen, input_bits) }

  sums_decide_gray(chosen)
}

proof fn level_is_kept(chosen: Coefficients, level: Integer) {
  require coefficients.keeps_gray(chosen)
  claim leaves_gray_unchanged(chosen, level)

  one = power(2, chosen.shift)
  prove every channel in 0..3 {
    output(chosen, channel, [level, level, level]) == level.value()
  } by {
    prove weighted_sum(chosen.rows[channel], [level, level, level]) == level.value() * one
  }
}

proof fn level_is_not_passed(chosen: Coefficients, channel: Axis, level: Integer) {
  require level.value() >= 0, 0 <= vector.total(chosen.rows[channel]) <= power(2, chosen.shift)
  claim 0 <= output(chosen, channel, [level, level, level]) <= level.value()
}
