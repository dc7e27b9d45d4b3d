// What becomes of the source's white when the target has another.
import ./conversion { Matrix }
import ./panel { Panel }
import ./vector

pub type Treatment = shared | kept

// The report's exact matrix, and what it does with the source's white.
pub data Plan { exact: Matrix, treatment: Treatment }

pub fn plan(source: Panel, target: Panel) -> Plan {
  treatment: Treatment = if are_same(source, target) { :shared } else { :kept }
  Plan { exact: conversion.between(source, target), treatment }
}

// Each panel has its own scale, so each white is multiplied by the other's brightness.
fn are_same(source: Panel, target: Panel) -> Bool {
  from = vector.scale(source.white(), target.brightness())
  to = vector.scale(target.white(), source.brightness())
  vector.subtract(from, to).all(gap => gap.is_zero())
}
