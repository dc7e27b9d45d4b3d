// What becomes of the source's white when the target has another.
import ./bradford
import ./coefficients { Coefficients }
import ./conversion { Matrix }
import ./fraction { Fraction }
import ./panel { Panel }
import ./vector { Vector, is_negative, larger }

pub type Choice = keep | adapt | fit

// A fitted matrix is the kept one times a factor.
pub type Treatment = shared | kept | adapted | fitted(Fraction)

pub type Refusal = source_not_adaptable | target_not_adaptable | outside_target

// The report's exact matrix, and what it does with the source's white.
pub data Plan { exact: Matrix, treatment: Treatment }

pub fn plan(source: Panel, target: Panel, choice: Choice) -> Plan {
  if are_same(source, target) {
    return Plan { exact: conversion.between(source, target), treatment: :shared }
  }

  match choice {
    :keep => Plan { exact: conversion.between(source, target), treatment: :kept }
    :adapt => adapt(source, target)
    :fit => fit(conversion.between(source, target))
  }
}

// Each panel has its own scale, so each white is multiplied by the other's brightness.
fn are_same(source: Panel, target: Panel) -> Bool {
  from = vector.scale(source.white(), target.brightness())
  to = vector.scale(target.white(), source.brightness())
  vector.subtract(from, to).all(gap => gap.is_zero())
}

fn adapt(source: Panel, target: Panel) -> Plan {
  if not bradford.can_adapt(source) { fail Refusal.source_not_adaptable }
  if not bradford.can_adapt(target) { fail Refusal.target_not_adaptable }
  Plan { exact: bradford.between(source, target), treatment: :adapted }
}

// A row's sum is the drive that the source's white needs, so a negative one puts it outside.
fn fit(take kept: Matrix) -> Plan {
  [red, green, blue] = row_sums(kept.rows)
  if is_negative(red) or is_negative(green) or is_negative(blue) { fail Refusal.outside_target }

  largest = larger(red, larger(green, blue))
  factor = Fraction { numerator: kept.denominator, denominator: largest }
  Plan { exact: Matrix { rows: kept.rows, denominator: largest }, treatment: :fitted(factor) }
}

fn row_sums(rows: [Vector; 3]) -> Vector {
  [vector.sum(rows[0]), vector.sum(rows[1]), vector.sum(rows[2])]
}

// The x and y of the target's light, with each channel driven in proportion to its row's sum.
pub fn integer_white(chosen: Coefficients, target: Panel) -> (Fraction, Fraction) {
  light = vector.mix(target.lights, row_sums(chosen.rows))
  denominator = vector.sum(light)
  (Fraction { numerator: light[0], denominator }, Fraction { numerator: light[1], denominator })
}
