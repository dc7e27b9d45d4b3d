// What becomes of the source's white when the target has another.
part proofs/whites

import big { Integer }
import ./bradford
import ./coefficients { Coefficients }
import ./conversion { Matrix, converted_light, share_white }
import ./fraction { Fraction }
import ./panel { Measurements, Panel, white_light }
import ./vector { Axis, Values, Vector, is_negative, larger, total, volume }

pub type Choice = keep | adapt | fit

// A fitted matrix is the kept one times a factor.
pub type Treatment = shared | kept | adapted | fitted(Fraction)

pub type Refusal = source_not_adaptable | target_not_adaptable | outside_target

// The report's exact matrix, and what it does with the source's white.
pub data Plan { exact: Matrix, treatment: Treatment }

// Whether the target's light is the source's times the factor, each measured against its own
// white's brightness. Its X, Y and Z then keep their proportions, and so its coordinates.
pub spec fn scales_light(matrix: Matrix, factor: Fraction, source: Panel, target: Panel) -> Bool {
  factor.numerator.value() > 0 and every primary in 0..3 {
    every axis in 0..3 {
      converted_light(matrix, target, primary, axis) * white_light(source.lights, 1)
          * factor.denominator.value()
        == source.lights[primary][axis].value() * white_light(target.lights, 1)
          * matrix.denominator.value() * factor.numerator.value()
    }
  }
}

// Whether white drives every channel from 0 to full, and one of them just to full.
pub spec fn white_just_fits(matrix: Matrix) -> Bool {
  full = matrix.denominator.value()
  (every row in matrix.rows { 0 <= total(row) <= full })
    and any row in matrix.rows { total(row) == full }
}

// Whether the exact matrix does with the source's white what its treatment says.
pub spec fn sums_match_treatment(plan: Plan) -> Bool {
  match plan.treatment {
    :shared | :adapted => conversion.rows_add_up_to_one(plan.exact)
    :kept => true
    :fitted(_) => white_just_fits(plan.exact)
  }
}

pub spec fn needs_negative_drive(kept: Matrix) -> Bool {
  any row in kept.rows { total(row) < 0 }
}

pub fn plan(source: Panel, target: Panel, choice: Choice) -> Plan {
  claim terminates
  claim if succeeds {
    not conversion.is_zero(result.exact) and sums_match_treatment(result)
  }

  claim if share_white(source, target) {
    succeeds and result.treatment is :shared and result.exact == conversion.between(source, target)
  }

  claim if not share_white(source, target) and choice is :keep {
    succeeds and result.treatment is :kept and result.exact == conversion.between(source, target)
  }

  claim if not share_white(source, target) and choice is :adapt {
    if not bradford.is_adaptable(source) {
      fails :source_not_adaptable
    } else if not bradford.is_adaptable(target) {
      fails :target_not_adaptable
    } else {
      succeeds
        and result.treatment is :adapted
        and bradford.is_adaptation(result.exact, source, target)
    }
  }

  claim if succeeds and choice is :adapt { conversion.rows_add_up_to_one(result.exact) }
  claim if not share_white(source, target) and choice is :fit {
    if needs_negative_drive(conversion.between(source, target)) {
      fails :outside_target
    } else {
      succeeds
        and result.treatment is :fitted(factor)
        and scales_light(result.exact, factor, source, target)
    }
  }

  claim if succeeds and choice is :fit { white_just_fits(result.exact) }

  if are_same(source, target) {
    return Plan { exact: conversion.between(source, target), treatment: :shared }
  }

  match choice {
    :keep => Plan { exact: conversion.between(source, target), treatment: :kept }
    :adapt => adapt(source, target)
    :fit => fit(source, target)
  }
}

// Each panel has its own scale, so each white is multiplied by the other's brightness.
fn are_same(source: Panel, target: Panel) -> Bool {
  claim result == share_white(source, target)

  from = vector.scale(source.white(), target.brightness())
  to = vector.scale(target.white(), source.brightness())
  vector.subtract(from, to).all(gap => gap.is_zero())
}

fn adapt(source: Panel, target: Panel) -> Plan {
  if not bradford.can_adapt(source) { fail Refusal.source_not_adaptable }
  if not bradford.can_adapt(target) { fail Refusal.target_not_adaptable }
  Plan { exact: bradford.between(source, target), treatment: :adapted }
}

// A row's sum is the drive that the source's white needs, so a negative one puts it outside.
fn fit(source: Panel, target: Panel) -> Plan {
  claim (fails :outside_target) == needs_negative_drive(conversion.between(source, target))
  claim if succeeds {
    result.treatment is :fitted(factor)
      and scales_light(result.exact, factor, source, target)
      and white_just_fits(result.exact)
  }

  kept = conversion.between(source, target)
  [red, green, blue] = vector.row_sums(kept.rows)
  if is_negative(red) or is_negative(green) or is_negative(blue) { fail Refusal.outside_target }

  largest = larger(red, larger(green, blue))
  proof white_is_mixed(kept, source, target, 1)
  prove white_light(source.lights, 1) * white_light(target.lights, 1) * kept.denominator.value() > 0
  prove largest.value() > 0
  spec undivided = kept
  factor = Fraction { numerator: kept.denominator, denominator: largest }
  exact = Matrix { rows: kept.rows, denominator: largest }
  proof division_scales_light(exact, factor, undivided, source, target)
  Plan { exact, treatment: :fitted(factor) }
}

// The X, Y or Z of the target's light, with each channel driven by its row's sum.
pub spec fn driven_light(rows: [Vector; 3], target: Panel, axis: Axis) -> Int {
  target.lights[0][axis].value() * total(rows[0])
    + target.lights[1][axis].value() * total(rows[1])
    + target.lights[2][axis].value() * total(rows[2])
}

// Whether gray drives some channel, and none below 0. It then has coordinates.
pub spec fn lights_gray(chosen: Coefficients) -> Bool {
  (every row in chosen.rows { total(row) >= 0 }) and any row in chosen.rows { total(row) > 0 }
}

// Whether this is the x, for axis 0, or the y, for axis 1, of that light.
pub spec fn is_white_coordinate(
  value: Fraction,
  axis: Axis,
  chosen: Coefficients,
  target: Panel,
) -> Bool {
  rows = chosen.rows
  whole =
    driven_light(rows, target, 0) + driven_light(rows, target, 1) + driven_light(rows, target, 2)
  value.equals(driven_light(rows, target, axis), whole)
}

// The x and y of the target's light, with each channel driven in proportion to its row's sum. Held
// rows may all add up to 0, and black has no coordinates.
pub fn integer_white(chosen: Coefficients, target: Panel) -> (Fraction, Fraction)? {
  proved require every row in chosen.rows { total(row) >= 0 }
  claim (result is not none) == lights_gray(chosen)
  claim if result is some((x, y)) {
    is_white_coordinate(x, 0, chosen, target) and is_white_coordinate(y, 1, chosen, target)
  }

  sums = vector.row_sums(chosen.rows)
  if sums.all(sum => sum.is_zero()) { return none }

  light = vector.mix(target.lights, sums)
  denominator = vector.sum(light)
  proof gray_has_light(chosen, target)
  prove every axis in 0..3 {
    light[axis].value() == driven_light(chosen.rows, target, axis)
  }

  prove denominator.value()
    == driven_light(chosen.rows, target, 0)
      + driven_light(chosen.rows, target, 1)
      + driven_light(chosen.rows, target, 2)
  proof multiply_both_sides(
    light[0].value(),
    driven_light(chosen.rows, target, 0),
    denominator.value(),
  )
  proof multiply_both_sides(
    light[1].value(),
    driven_light(chosen.rows, target, 1),
    denominator.value(),
  )
  (Fraction { numerator: light[0], denominator }, Fraction { numerator: light[1], denominator })
}

// From the measurements to the plan: the whites count as shared just if they have equal values.
pub proof fn only_equal_whites_are_shared(source: Measurements, target: Measurements) {
  claim if Panel(source) returns from and Panel(target) returns to {
    share_white(from, to) == panel.is_same_point(source.white, target.white)
  }

  if Panel(source) returns from and Panel(target) returns to {
    if share_white(from, to) {
      conversion.shared_is_same_point(from, to, source.white, target.white)
    } else if panel.is_same_point(source.white, target.white) {
      conversion.same_point_is_shared(from, to, source.white, target.white)
    }
  }
}

// From the measurements to the refusal: white needs a negative drive just if it's beyond an edge.
pub proof fn only_a_white_outside_is_refused(source: Measurements, target: Measurements) {
  claim if Panel(source) returns from and Panel(target) returns to {
    needs_negative_drive(conversion.between(from, to)) == any edge in 0..3 {
      panel.white_side(Measurements { ..target, white: source.white }, edge) < 0
    }
  }

  if Panel(source) returns from and Panel(target) returns to {
    sums_follow_sides(conversion.between(from, to), from, to, Measurements {
      ..target,
      white: source.white,
    })
  }
}
