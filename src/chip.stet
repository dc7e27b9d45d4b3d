// What's loaded into a chip, whose shift may be wired in.
part proofs/chip

import big { Integer }
import ./coefficients { Coefficients, can_hold, fits_word, is_rounding_of }
import ./conversion
import ./gray { Harm }
import ./inputs
import ./panel { Measurements, Panel }
import ./pixel
import ./vector { Axis, Vector }
import ./whites { Plan }
import ./word { WordSize }

pub const max_shift = 4096

pub type Shift = Int where 0 <= it <= max_shift

// `chosen` is what the chip gets. It differs from `rounded` just where a coefficient is held.
pub data Load { chosen: Coefficients, rounded: Coefficients }

pub fn Load.is_any_held(self) -> Bool { @chosen.rows != @rounded.rows }

// Why a word of `bits` is refused. `needed_bits` is the smallest word in which nothing would be
// held, with the same wired shift or lack of one.
pub data Refusal { cause: Cause, bits: WordSize, wired_shift: Shift?, needed_bits: Size }

pub type Cause = no_shift_fits | holding_spoils_gray(Harm)

pub fn Refusal.reason(self) -> Text {
  need = match @wired_shift {
    some(shift) => "at a shift of {shift} the coefficients need {@needed_bits} bits"
    none => "the coefficients need at least {@needed_bits} bits"
  }

  match @cause {
    :no_shift_fits => "{need}, and --bits is {@bits}"
    :holding_spoils_gray(harm) => "{need}, and holding them to {@bits} would {harm.name} gray"
  }
}

pub spec fn is_holding_of(chosen: Coefficients, rounded: Coefficients, bits: WordSize) -> Bool {
  chosen.shift == rounded.shift and every row in 0..3 {
    every column in 0..3 {
      word.is_held(chosen.rows[row][column].value(), rounded.rows[row][column].value(), bits)
    }
  }
}

// Whether this is the smallest word in which nothing is held.
spec fn needs_just(rounded: Coefficients, bits: Int) -> Bool {
  fits_word(rounded, bits) and not fits_word(rounded, bits - 1)
}

// Uses the wired shift if there is one, and otherwise the largest at which every coefficient fits.
pub fn load(plan: Plan, bits: WordSize, wired_shift: Shift?, input_bits: Size) -> Load {
  proved require whites.sums_match_treatment(plan)
  claim terminates
  claim if succeeds {
    is_rounding_of(result.rounded, plan.exact)
      and is_holding_of(result.chosen, result.rounded, bits)
      and fits_word(result.chosen, bits)
      and gray.is_promise_kept(result.chosen, plan.treatment, input_bits)
  }

  // Until something is held, a gray that's promised is kept at any size.
  claim if succeeds and plan.treatment is :shared | :adapted and not result.is_any_held() {
    result.chosen.rows_add_up_to_one()
  }

  claim if succeeds and wired_shift is some(wired) { result.chosen.shift == wired }

  // With no wired shift, nothing is held.
  claim if wired_shift is none and can_hold(plan.exact, bits) {
    largest = coefficients.choose(plan.exact, bits)
    succeeds and result.chosen == largest and result.rounded == largest
  }

  // Whether a word is too small doesn't depend on the wired shift, but the size that it needs does.
  claim (fails Refusal { cause: :no_shift_fits, .. }) == not can_hold(plan.exact, bits)
  claim if fails Refusal { bits: named_bits, wired_shift: named_shift, needed_bits, .. } {
    named_bits == bits and named_shift == wired_shift and needed_bits > bits and match wired_shift {
      some(wired) => needs_just(coefficients.round_at(plan.exact, wired), needed_bits)
      none => can_hold(plan.exact, needed_bits) and not can_hold(plan.exact, needed_bits - 1)
    }
  }

  // A shift is only refused for gray's sake if the held rows would break the promise.
  claim if fails Refusal { cause: :holding_spoils_gray(harm), .. } {
    wired_shift is some(wired)
      and not gray.is_promise_kept(
        hold(coefficients.round_at(plan.exact, wired), bits),
        plan.treatment,
        input_bits,
      )
      and (harm is :clip) == (plan.treatment is :fitted(_))
  }

  smallest_word = coefficients.smallest_word(plan.exact)
  shift = wired_shift else {
    if bits < smallest_word {
      fail Refusal { cause: :no_shift_fits, bits, wired_shift, needed_bits: smallest_word }
    }

    best = coefficients.choose(plan.exact, bits)
    return Load { chosen: best, rounded: best }
  }

  rounded = coefficients.round_at(plan.exact, shift)
  proof gray.rounding_keeps_promise(rounded, plan, input_bits)
  needed_bits = coefficients.word_size(rounded)
  if bits < smallest_word {
    fail Refusal { cause: :no_shift_fits, bits, wired_shift, needed_bits }
  }

  chosen = hold(rounded, bits)
  proof gray.sums_keep_valid_grays(chosen, input_bits)
  if gray.harm(chosen, plan.treatment, input_bits) is some(harm) {
    fail Refusal { cause: :holding_spoils_gray(harm), bits, wired_shift, needed_bits }
  }

  Load { chosen, rounded }
}

fn hold(rounded: Coefficients, bits: WordSize) -> Coefficients {
  claim is_holding_of(result, rounded, bits) and fits_word(result, bits)

  [red, green, blue] = rounded.rows
  Coefficients {
    ..rounded,
    rows: [hold_row(red, bits), hold_row(green, bits), hold_row(blue, bits)],
  }
}

fn hold_row(row: Vector, bits: WordSize) -> Vector {
  [word.hold(row[0], bits), word.hold(row[1], bits), word.hold(row[2], bits)]
}

// Whatever a refusal is for, the word size that it names is taken.
pub proof fn named_size_is_taken(
  plan: Plan,
  bits: WordSize,
  wired_shift: Shift?,
  input_bits: Size,
  named: WordSize,
) {
  require whites.sums_match_treatment(plan), not conversion.is_zero(plan.exact)
  claim if load(plan, bits, wired_shift, input_bits) fails Refusal { needed_bits, .. }
      and needed_bits == named {
    load(plan, named, wired_shift, input_bits) succeeds
  }
}
