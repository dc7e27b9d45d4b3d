// What the integers do to the grays that the inputs can hold.
import big { Integer, power }
import ./coefficients { Coefficients }
import ./inputs
import ./pixel { leaves_gray_unchanged, output, weighted_sum }
import ./vector { Axis, total }

// A row that doesn't add up to 2^shift is further off the brighter the gray, so the brightest
// settles it.
pub fn is_exact(chosen: Coefficients, input_bits: Size) -> Bool {
  claim result == pixel.leaves_valid_grays_unchanged(chosen, input_bits)

  full = inputs.full_level(input_bits)
  proof brightest_decides(chosen, input_bits, full)
  is_unchanged(chosen, 0, full) and is_unchanged(chosen, 1, full) and is_unchanged(chosen, 2, full)
}

fn is_unchanged(chosen: Coefficients, channel: Axis, level: Integer) -> Bool {
  claim result == (output(chosen, channel, [level, level, level]) == level.value())

  sum = vector.sum(chosen.rows[channel]).mul(level)
  prove sum.value() == weighted_sum(chosen.rows[channel], [level, level, level])
  sum.add(chosen.half()).shr(chosen.shift).compare(level) == 0
}

proof fn brightest_decides(chosen: Coefficients, input_bits: Size, full: Integer) {
  require full.value() == power(2, input_bits) - 1
  claim pixel.leaves_valid_grays_unchanged(chosen, input_bits)
    == leaves_gray_unchanged(chosen, full)

  if leaves_gray_unchanged(chosen, full) {
    prove every level: Integer {
      if inputs.is_valid([level, level, level], input_bits) { leaves_gray_unchanged(chosen, level) }
    } by {
      darker_gray_is_kept(chosen, 0, level, full)
      darker_gray_is_kept(chosen, 1, level, full)
      darker_gray_is_kept(chosen, 2, level, full)
    }
  }
}

proof fn darker_gray_is_kept(chosen: Coefficients, channel: Axis, level: Integer, full: Integer) {
  require output(chosen, channel, [full, full, full]) == full.value()
  claim if 0 <= level.value() <= full.value() {
    output(chosen, channel, [level, level, level]) == level.value()
  }

  row = chosen.rows[channel]
  one = power(2, chosen.shift)
  drift = total(row) - one

  // A gray is kept while its drift, plus the half that's added, stays within one step.
  prove weighted_sum(row, [full, full, full]) == full.value() * one + drift * full.value()
  prove weighted_sum(row, [level, level, level]) == level.value() * one + drift * level.value()
  prove 0 <= drift * full.value() + one / 2 < one
  if 0 <= level.value() <= full.value() { prove 0 <= drift * level.value() + one / 2 < one }
}
