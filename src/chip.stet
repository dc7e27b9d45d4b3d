// What's loaded into a chip, whose shift may be wired in.
import ./coefficients { Coefficients }
import ./whites { Plan }
import ./word { WordSize }

pub const max_shift = 4096

pub type Shift = Int where 0 <= it <= max_shift

// The coefficients would all fit in a word of `needed_bits`, at this shift.
pub data ShiftTooLarge { shift: Size, needed_bits: Size }

// Uses the wired shift if there is one, and otherwise the largest at which every coefficient fits.
pub fn load(plan: Plan, bits: WordSize, wired_shift: Shift?) -> Coefficients {
  // This comes first, since a word that's too small at every shift is refused at a wired one too.
  best = coefficients.choose(plan.exact, bits)
  shift = wired_shift else return best

  rounded = coefficients.round_at(plan.exact, shift)
  needed_bits = coefficients.word_size(rounded)
  if needed_bits > bits { fail ShiftTooLarge { shift, needed_bits } }
  rounded
}
