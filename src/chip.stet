// What's loaded into a chip, whose shift may be wired in.
part proofs/chip

import big { Integer }
import ./coefficients { Coefficients, WordTooSmall, fits_word, is_rounding_of }
import ./conversion
import ./gray { Harm }
import ./inputs
import ./panel { Measurements, Panel }
import ./pixel
import ./vector { Axis, Vector }
import ./whites { Plan }
import ./word { WordSize }

pub const max_shift = 4096

pub type Shift = Int where 0 <= it <= max_shift

// `chosen` is what the chip gets. It differs from `rounded` just where a coefficient is held.
pub data Load { chosen: Coefficients, rounded: Coefficients }

pub fn Load.is_any_held(self) -> Bool { @chosen.rows != @rounded.rows }

// What holding would do to gray. In a word of `needed_bits`, nothing would be held at this shift.
pub data GraySpoiled { harm: Harm, shift: Size, needed_bits: Size }

pub spec fn is_holding_of(chosen: Coefficients, rounded: Coefficients, bits: WordSize) -> Bool {
  chosen.shift == rounded.shift and every row in 0..3 {
    every column in 0..3 {
      word.is_held(chosen.rows[row][column].value(), rounded.rows[row][column].value(), bits)
    }
  }
}

// Whether this is the smallest word in which nothing is held.
spec fn needs_just(rounded: Coefficients, bits: Int) -> Bool {
  fits_word(rounded, bits) and not fits_word(rounded, bits - 1)
}

// Uses the wired shift if there is one, and otherwise the largest at which every coefficient fits.
pub fn load(plan: Plan, bits: WordSize, wired_shift: Shift?, input_bits: Size) -> Load {
  proved require whites.sums_match_treatment(plan)
  claim terminates
  claim if succeeds {
    is_rounding_of(result.rounded, plan.exact)
      and is_holding_of(result.chosen, result.rounded, bits)
      and fits_word(result.chosen, bits)
      and gray.is_promise_kept(result.chosen, plan.treatment, input_bits)
  }

  // Until something is held, a gray that's promised is kept at any size.
  claim if succeeds and plan.treatment is :shared | :adapted and not result.is_any_held() {
    result.chosen.rows_add_up_to_one()
  }

  claim if succeeds and wired_shift is some(wired) { result.chosen.shift == wired }

  // With no wired shift, nothing is held.
  claim if wired_shift is none and coefficients.choose(plan.exact, bits) returns largest {
    succeeds and result.chosen == largest and result.rounded == largest
  }

  // Whether a word is too small doesn't depend on the wired shift, but the size that it needs does.
  claim if coefficients.choose(plan.exact, bits) fails WordTooSmall { needed_bits } {
    fails WordTooSmall { needed_bits: named } and match wired_shift {
      some(wired) => needs_just(coefficients.round_at(plan.exact, wired), named)
      none => named == needed_bits
    }
  } else {
    succeeds or fails GraySpoiled { .. }
  }

  // A shift is only refused if something is held, and the held rows would break the promise.
  claim if fails GraySpoiled { harm, shift: named, needed_bits } {
    unheld = coefficients.round_at(plan.exact, named)
    wired_shift == named
      and not gray.is_promise_kept(hold(unheld, bits), plan.treatment, input_bits)
      and (harm is :clip) == (plan.treatment is :fitted(_))
      and needed_bits > bits
      and needs_just(unheld, needed_bits)
  }

  shift = wired_shift else {
    best = coefficients.choose(plan.exact, bits)
    return Load { chosen: best, rounded: best }
  }

  rounded = coefficients.round_at(plan.exact, shift)
  proof gray.rounding_keeps_promise(rounded, plan, input_bits)
  needed_bits = coefficients.word_size(rounded)

  // A word that's too small at every shift is refused at a wired one too.
  _ = coefficients.choose(plan.exact, bits) catch _ { fail WordTooSmall { needed_bits } }

  chosen = hold(rounded, bits)
  proof gray.sums_keep_valid_grays(chosen, input_bits)
  if gray.harm(chosen, plan.treatment, input_bits) is some(harm) {
    fail GraySpoiled { harm, shift, needed_bits }
  }

  Load { chosen, rounded }
}

fn hold(rounded: Coefficients, bits: WordSize) -> Coefficients {
  claim is_holding_of(result, rounded, bits) and fits_word(result, bits)

  [red, green, blue] = rounded.rows
  Coefficients {
    ..rounded,
    rows: [hold_row(red, bits), hold_row(green, bits), hold_row(blue, bits)],
  }
}

fn hold_row(row: Vector, bits: WordSize) -> Vector {
  [word.hold(row[0], bits), word.hold(row[1], bits), word.hold(row[2], bits)]
}

// Whatever a refusal is for, the word size that it names is taken.
pub proof fn named_size_is_taken(
  plan: Plan,
  bits: WordSize,
  wired_shift: Shift?,
  input_bits: Size,
  named: WordSize,
) {
  require whites.sums_match_treatment(plan), not conversion.is_zero(plan.exact)
  claim if load(plan, bits, wired_shift, input_bits) fails WordTooSmall { needed_bits }
      and needed_bits == named {
    load(plan, named, wired_shift, input_bits) succeeds
  }

  claim if load(plan, bits, wired_shift, input_bits) fails GraySpoiled { needed_bits, .. }
      and needed_bits == named {
    load(plan, named, wired_shift, input_bits) succeeds
  }
}
