// What's loaded into a chip, whose shift may be wired in.
import big { Integer }
import ./coefficients { Coefficients }
import ./vector { Vector, is_negative }
import ./whites { Plan, Treatment }
import ./word { WordSize }

pub const max_shift = 4096

pub type Shift = Int where 0 <= it <= max_shift

// `chosen` is what the chip gets. It differs from `rounded` just where a coefficient is held.
pub data Load { chosen: Coefficients, rounded: Coefficients }

pub type Harm = change | clip

// What holding would do to gray. In a word of `needed_bits`, nothing would be held at this shift.
pub data GraySpoiled { harm: Harm, shift: Size, needed_bits: Size }

// Uses the wired shift if there is one, and otherwise the largest at which every coefficient fits.
pub fn load(plan: Plan, bits: WordSize, wired_shift: Shift?) -> Load {
  // This comes first, since a word that's too small at every shift is refused at a wired one too.
  best = coefficients.choose(plan.exact, bits)
  shift = wired_shift else return Load { chosen: best, rounded: best }

  rounded = coefficients.round_at(plan.exact, shift)
  [red, green, blue] = rounded.rows
  rows = [hold_row(red, bits), hold_row(green, bits), hold_row(blue, bits)]
  chosen = Coefficients { rows, shift }
  if harm_to_gray(chosen, plan.treatment) is some(harm) {
    fail GraySpoiled { harm, shift, needed_bits: coefficients.word_size(rounded) }
  }

  Load { chosen, rounded }
}

fn hold_row(row: Vector, bits: WordSize) -> Vector {
  [word.hold(row[0], bits), word.hold(row[1], bits), word.hold(row[2], bits)]
}

// Rounding keeps what a treatment promises for gray, but holding can move a row's sum by any
// amount.
fn harm_to_gray(chosen: Coefficients, treatment: Treatment) -> Harm? {
  one = Integer.from_int(1).shl(chosen.shift)
  sums = whites.row_sums(chosen.rows)
  match treatment {
    :shared | :adapted if sums.any(sum => sum.compare(one) != 0) => :change
    :fitted(_) if sums.any(sum => is_negative(sum) or sum.compare(one) > 0) => :clip
    :shared | :kept | :adapted | :fitted(_) => none
  }
}
