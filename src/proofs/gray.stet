// Why the rows' sums and the brightest valid gray settle what happens to every gray.
part of gray

pub proof fn rounding_keeps_promise(rounded: Coefficients, plan: Plan, input_bits: Size) {
  require whites.sums_match_treatment(plan), is_rounding_of(rounded, plan.exact)
  require if conversion.rows_add_up_to_one(plan.exact) { rounded.rows_add_up_to_one() }
  claim is_promise_kept(rounded, plan.treatment, input_bits)

  sums_keep_valid_grays(rounded, input_bits)
  if plan.treatment is :fitted(_) { whites.rounded_white_just_fits(rounded, plan.exact) }
}

// The rows' sums settle it both ways, since a gray of 2^shift comes out as those sums.
pub proof fn sums_decide_gray(chosen: Coefficients, one: Integer) {
  require one.value() == power(2, chosen.shift)
  claim leaves_every_gray_unchanged(chosen) == chosen.rows_add_up_to_one()

  if chosen.rows_add_up_to_one() {
    prove every level: Integer { leaves_gray_unchanged(chosen, level) } by {
      level_is_kept(chosen, level)
    }
  } else {
    prove every at, row in chosen.rows { output(chosen, at, [one, one, one]) == total(row) } by {
      prove weighted_sum(row, [one, one, one]) == total(row) * one.value()
    }

    // Some sum isn't 2^shift, so this gray changes.
    prove not leaves_gray_unchanged(chosen, one)
  }
}

pub proof fn sums_keep_valid_grays(chosen: Coefficients, input_bits: Size) {
  claim if chosen.rows_add_up_to_one() { leaves_valid_grays_unchanged(chosen, input_bits) }

  sums_decide_gray(chosen, chosen.one())
}

pub proof fn level_is_kept(chosen: Coefficients, level: Integer) {
  require chosen.rows_add_up_to_one()
  claim leaves_gray_unchanged(chosen, level)

  one = power(2, chosen.shift)
  prove every channel in 0..3 {
    output(chosen, channel, [level, level, level]) == level.value()
  } by {
    prove weighted_sum(chosen.rows[channel], [level, level, level]) == level.value() * one
  }
}

pub proof fn level_is_not_passed(chosen: Coefficients, channel: Axis, level: Integer) {
  require level.value() >= 0, 0 <= total(chosen.rows[channel]) <= power(2, chosen.shift)
  claim 0 <= output(chosen, channel, [level, level, level]) <= level.value()
}

proof fn brightest_decides(chosen: Coefficients, input_bits: Size, full: Integer) {
  require full.value() == power(2, input_bits) - 1
  claim leaves_valid_grays_unchanged(chosen, input_bits) == leaves_gray_unchanged(chosen, full)

  if leaves_gray_unchanged(chosen, full) {
    prove every level: Integer {
      if inputs.is_valid([level, level, level], input_bits) { leaves_gray_unchanged(chosen, level) }
    } by {
      darker_gray_is_kept(chosen, 0, level, full)
      darker_gray_is_kept(chosen, 1, level, full)
      darker_gray_is_kept(chosen, 2, level, full)
    }
  }
}

proof fn darker_gray_is_kept(chosen: Coefficients, channel: Axis, level: Integer, full: Integer) {
  require output(chosen, channel, [full, full, full]) == full.value()
  claim if 0 <= level.value() <= full.value() {
    output(chosen, channel, [level, level, level]) == level.value()
  }

  row = chosen.rows[channel]
  one = power(2, chosen.shift)
  drift = total(row) - one

  // A gray is kept while its drift, plus the half that's added, stays within one step.
  prove weighted_sum(row, [full, full, full]) == full.value() * one + drift * full.value()
  prove weighted_sum(row, [level, level, level]) == level.value() * one + drift * level.value()
  prove 0 <= drift * full.value() + one / 2 < one
  if 0 <= level.value() <= full.value() { prove 0 <= drift * level.value() + one / 2 < one }
}
