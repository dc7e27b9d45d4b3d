// What's promised for gray, and how the integers are judged. A gray has three equal inputs, and is
// valid if they fit the input size. The promise depends on what's done with the whites:
// - If they're shared or adapted, every valid gray comes out as it went in. If nothing is held, so
//   does a gray of any size.
// - If the source's is fitted, no gray of any size is clipped.
// - If it's kept, gray has the source's tint, and nothing is promised.
//
// Rounding always keeps the promise, and `chip.load` refuses a shift at which holding wouldn't.
part proofs/gray

import big { Integer, power }
import ./coefficients { Coefficients, is_rounding_of }
import ./conversion
import ./inputs
import ./pixel { output, weighted_sum }
import ./vector { Axis, is_negative, total }
import ./whites { Plan, Treatment }

// Whether grays of any size come out as they went in, only the valid ones are sure to, or some
// valid gray changes.
pub type Verdict = exact | exact_for_valid_inputs | changed

// How the promise would be broken.
pub type Harm = change | clip

pub spec fn leaves_gray_unchanged(chosen: Coefficients, level: Integer) -> Bool {
  every channel in 0..3 {
    output(chosen, channel, [level, level, level]) == level.value()
  }
}

pub spec fn leaves_every_gray_unchanged(chosen: Coefficients) -> Bool {
  every level: Integer { leaves_gray_unchanged(chosen, level) }
}

pub spec fn leaves_valid_grays_unchanged(chosen: Coefficients, input_bits: Size) -> Bool {
  every level: Integer {
    if inputs.is_valid([level, level, level], input_bits) { leaves_gray_unchanged(chosen, level) }
  }
}

// Whether the integers do with gray what the treatment promises. A row clips no gray just if
// its sum stands for a number from 0 to 1.
pub spec fn is_promise_kept(chosen: Coefficients, treatment: Treatment, input_bits: Size) -> Bool {
  match treatment {
    :shared | :adapted => leaves_valid_grays_unchanged(chosen, input_bits)
    :kept => true
    :fitted(_) => every row in chosen.rows { 0 <= total(row) <= power(2, chosen.shift) }
  }
}

// Rounding keeps what a treatment promises for gray, but holding can move a row's sum by any
// amount.
pub fn harm(chosen: Coefficients, treatment: Treatment, input_bits: Size) -> Harm? {
  claim (result is none) == is_promise_kept(chosen, treatment, input_bits)
  claim if result is some(harm) { (harm is :clip) == (treatment is :fitted(_)) }

  one = chosen.one()
  sums = vector.row_sums(chosen.rows)
  match treatment {
    :shared | :adapted if judge(chosen, input_bits) is :changed => :change
    :fitted(_) if sums.any(sum => is_negative(sum) or sum.compare(one) > 0) => :clip
    :shared | :kept | :adapted | :fitted(_) => none
  }
}

pub fn judge(chosen: Coefficients, input_bits: Size) -> Verdict {
  claim (result is :exact) == leaves_every_gray_unchanged(chosen)
  claim (result is :changed) == not leaves_valid_grays_unchanged(chosen, input_bits)

  one = chosen.one()
  proof sums_decide_gray(chosen, one)
  if vector.row_sums(chosen.rows).all(sum => sum.compare(one) == 0) { return :exact }
  if is_brightest_unchanged(chosen, input_bits) { :exact_for_valid_inputs } else { :changed }
}

// A row that doesn't add up to 2^shift is further off the brighter the gray, so the brightest
// settles it.
fn is_brightest_unchanged(chosen: Coefficients, input_bits: Size) -> Bool {
  claim result == leaves_valid_grays_unchanged(chosen, input_bits)

  full = inputs.full_level(input_bits)
  proof brightest_decides(chosen, input_bits, full)
  is_unchanged(chosen, 0, full) and is_unchanged(chosen, 1, full) and is_unchanged(chosen, 2, full)
}

fn is_unchanged(chosen: Coefficients, channel: Axis, level: Integer) -> Bool {
  claim result == (output(chosen, channel, [level, level, level]) == level.value())

  sum = vector.sum(chosen.rows[channel]).mul(level)
  prove sum.value() == weighted_sum(chosen.rows[channel], [level, level, level])
  sum.add(chosen.half()).shr(chosen.shift).compare(level) == 0
}
