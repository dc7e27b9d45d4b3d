// What becomes of the source's white when the target has another.
import ./bradford
import ./conversion { Matrix }
import ./panel { Panel }
import ./vector

pub type Choice = keep | adapt

pub type Treatment = shared | kept | adapted

pub type Refusal = source_not_adaptable | target_not_adaptable

// The report's exact matrix, and what it does with the source's white.
pub data Plan { exact: Matrix, treatment: Treatment }

pub fn plan(source: Panel, target: Panel, choice: Choice) -> Plan {
  if are_same(source, target) {
    return Plan { exact: conversion.between(source, target), treatment: :shared }
  }

  match choice {
    :keep => Plan { exact: conversion.between(source, target), treatment: :kept }
    :adapt => adapt(source, target)
  }
}

// Each panel has its own scale, so each white is multiplied by the other's brightness.
fn are_same(source: Panel, target: Panel) -> Bool {
  from = vector.scale(source.white(), target.brightness())
  to = vector.scale(target.white(), source.brightness())
  vector.subtract(from, to).all(gap => gap.is_zero())
}

fn adapt(source: Panel, target: Panel) -> Plan {
  if not bradford.can_adapt(source) { fail Refusal.source_not_adaptable }
  if not bradford.can_adapt(target) { fail Refusal.target_not_adaptable }
  Plan { exact: bradford.between(source, target), treatment: :adapted }
}
