// Why every load, for any two panels, does what src/gray.stet promises.
part of chip

// Gray is promised for valid inputs, and for those of any size if nothing is held.
spec fn is_valid_or_none_held(level: Integer, loaded: Load, input_bits: Size) -> Bool {
  inputs.is_valid([level, level, level], input_bits) or not loaded.is_any_held()
}

// From the measurements to the pixel: with a shared white, such a gray comes out as it went in.
pub proof fn gray_stays_gray(
  source: Measurements,
  target: Measurements,
  choice: whites.Choice,
  bits: WordSize,
  wired_shift: Shift?,
  input_bits: Size,
  level: Integer,
) {
  require panel.is_same_point(source.white, target.white)
  claim if Panel(source) returns from
      and Panel(target) returns to
      and whites.plan(from, to, choice) returns plan
      and load(plan, bits, wired_shift, input_bits) returns loaded {
    if is_valid_or_none_held(level, loaded, input_bits) {
      gray.leaves_gray_unchanged(loaded.chosen, level)
    }
  }

  if Panel(source) returns from
      and Panel(target) returns to
      and whites.plan(from, to, choice) returns plan
      and load(plan, bits, wired_shift, input_bits) returns loaded {
    conversion.same_point_is_shared(from, to, source.white, target.white)
    if not loaded.is_any_held() { gray.level_is_kept(loaded.chosen, level) }
  }
}

// With `adapt`, it comes out as it went in, whatever the two whites are.
pub proof fn adapted_gray_stays_gray(
  source: Panel,
  target: Panel,
  bits: WordSize,
  wired_shift: Shift?,
  input_bits: Size,
  level: Integer,
) {
  claim if whites.plan(source, target, :adapt) returns plan
      and load(plan, bits, wired_shift, input_bits) returns loaded {
    if is_valid_or_none_held(level, loaded, input_bits) {
      gray.leaves_gray_unchanged(loaded.chosen, level)
    }
  }

  if whites.plan(source, target, :adapt) returns plan
      and load(plan, bits, wired_shift, input_bits) returns loaded {
    if not loaded.is_any_held() { gray.level_is_kept(loaded.chosen, level) }
  }
}

// With `fit`, no gray is clipped: each output is from 0 to the gray's own level. If the whites
// differ, that holds at any size, whatever is held.
pub proof fn fitted_gray_is_not_clipped(
  source: Panel,
  target: Panel,
  bits: WordSize,
  wired_shift: Shift?,
  input_bits: Size,
  level: Integer,
  channel: Axis,
) {
  require level.value() >= 0
  claim if whites.plan(source, target, :fit) returns plan
      and load(plan, bits, wired_shift, input_bits) returns loaded {
    if is_valid_or_none_held(level, loaded, input_bits)
        or not conversion.share_white(source, target) {
      0 <= pixel.output(loaded.chosen, channel, [level, level, level]) <= level.value()
    }
  }

  if whites.plan(source, target, :fit) returns plan
      and load(plan, bits, wired_shift, input_bits) returns loaded {
    if plan.treatment is :fitted(_) or not loaded.is_any_held() {
      gray.level_is_not_passed(loaded.chosen, channel, level)
    } else if inputs.is_valid([level, level, level], input_bits) {
      prove plan.treatment is :shared
      prove gray.leaves_gray_unchanged(loaded.chosen, level)
    }
  }
}
