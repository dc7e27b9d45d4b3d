// Words the results for a person to read.
import unicode
import ./accumulator
import ./accuracy
import ./chip { Load, Shift }
import ./coefficients { Coefficients }
import ./conversion { Matrix }
import ./fraction { Fraction }
import ./gamut
import ./gray
import ./panel { Measurements, Panel, channel_names }
import ./vector { Axis }
import ./whites { Plan }
import ./word { WordSize }

pub fn text(plan: Plan, target: Panel, load: Load, bits: WordSize, input_bits: Size) -> Text {
  claim terminates
  claim result.starts_with("The whites differ: ") == (plan.treatment is not :shared)

  // The words take these for granted.
  proved require coefficients.is_rounding_of(load.rounded, plan.exact),
    chip.is_holding_of(load.chosen, load.rounded, bits),
    coefficients.fits_word(load.chosen, bits)

  // No report shows integers that spoil gray.
  proved require gray.is_promise_kept(load.chosen, plan.treatment, input_bits)

  exact = plan.exact
  chosen = load.chosen
  sections = [
    exact_section(exact),
    decimal_section(exact),
    integer_section(chosen, bits) + held_lines(load),
    gray_section(load, input_bits),
    error_section(exact, chosen, input_bits),
    accumulator_section(chosen, input_bits),
    gamut_section(exact),
  ]

  body = sections.join("\n")
  prove body.starts_with("Exact")
  prove body.bytes[0] == 'E' and not body.starts_with("The whites differ: ")
  whites_section(plan, target, load) + body
}

// This includes the blank line after it, since a shared white gets neither.
fn whites_section(plan: Plan, target: Panel, load: Load) -> Text {
  proved require if plan.treatment is :fitted(_) {
    every row in load.chosen.rows { vector.total(row) >= 0 }
  }

  claim match plan.treatment {
    :shared => result == ""
    :kept => result.starts_with("The whites differ: kept\n")
    :adapted => result.starts_with("The whites differ: adapted\n")
    :fitted(_) => result.starts_with("The whites differ: fitted\n")
  }

  // What it says of colors is about the exact matrix, which held integers can be far from.
  claim if plan.treatment is not :shared and load.is_any_held() {
    result.contains("  That's the exact matrix, but coefficients are held.\n")
  }

  opening = match plan.treatment {
    :shared => return ""
    :kept => "The whites differ: kept\n"
      + "  Colors keep their coordinates. See --white for the other choices.\n"
    :adapted => "The whites differ: adapted\n"
      + "  The source's white becomes the target's, by the Bradford transform.\n"
    :fitted(factor) => "The whites differ: fitted\n"
      + "  Colors keep their coordinates, at {factor.to_fixed(6)} times the brightness.\n"
  }

  caveat = if load.is_any_held() {
    "  That's the exact matrix, but coefficients are held.\n"
  } else {
    ""
  }

  white = if plan.treatment is :fitted(_) { fitted_white_line(load.chosen, target) } else { "" }
  section = opening + caveat + white + "\n"
  prove appears_at(section, caveat, opening.size)
  section
}

fn fitted_white_line(chosen: Coefficients, target: Panel) -> Text {
  proved require every row in chosen.rows { vector.total(row) >= 0 }

  white = match whites.integer_white(chosen, target) {
    some((x, y)) => "puts white at x {x.to_fixed(6)}, y {y.to_fixed(6)}"
    none => "turns white to black, which has no x or y"
  }

  "  The integer matrix {white}.\n"
}

fn exact_section(exact: Matrix) -> Text {
  "Exact matrix, for linear light\n" + grid((row, column) => exact.entry(row, column).text())
}

fn decimal_section(exact: Matrix) -> Text {
  "The same, to six places\n" + grid((row, column) => exact.entry(row, column).to_fixed(6))
}

fn integer_section(chosen: Coefficients, bits: Size) -> Text {
  "Integer matrix, in signed {bits}-bit words\n"
    + grid((row, column) => chosen.rows[row][column].decimal())
    + "  out = (row's sum of coefficient * in, plus {chosen.half()}) >> {chosen.shift}\n"
}

fn held_lines(load: Load) -> Text {
  claim result.is_empty() == not load.is_any_held()

  var lines = ""
  for row, output in channel_names {
    for column, input in channel_names {
      chosen = load.chosen.rows[row][column]
      rounded = load.rounded.rows[row][column]
      if chosen != rounded {
        lines.add("  Held at {chosen} in place of {rounded}: {output} out, {input} in\n")
      }
    }
  }

  lines
}

fn gray_section(load: Load, input_bits: Size) -> Text {
  // The whites alone are blamed just for a tint that holding has no part in.
  claim if gray.leaves_every_gray_unchanged(load.chosen) {
    result.starts_with("Gray: exact\n")
  } else if gray.leaves_valid_grays_unchanged(load.chosen, input_bits) {
    result.starts_with("Gray: exact for {input_bits}-bit inputs\n")
  } else if load.is_any_held() {
    result.starts_with("Gray: the whites differ, and coefficients are held\n")
  } else {
    result.starts_with("Gray: the whites differ\n")
  }

  one = load.chosen.one()
  match gray.judge(load.chosen, input_bits) {
    :exact => "Gray: exact\n  Every row adds up to {one}, so equal inputs come out unchanged.\n"
    :exact_for_valid_inputs => "Gray: exact for {input_bits}-bit inputs\n" + sums_line(load.chosen)
    :changed if load.is_any_held() => "Gray: the whites differ, and coefficients are held\n"
      + sums_line(load.chosen)
      + "  With nothing held, they'd add up to {listed_sums(load.rounded)}.\n"
    :changed => "Gray: the whites differ\n"
      + sums_line(load.chosen)
      + "  Each is the nearest sum to the source's white.\n"
  }
}

fn sums_line(chosen: Coefficients) -> Text {
  "  The rows add up to {listed_sums(chosen)}, where {chosen.one()} stands for 1.\n"
}

fn listed_sums(matrix: Coefficients) -> Text {
  [red, green, blue] = vector.row_sums(matrix.rows)
  "{red}, {green} and {blue}"
}

// From the measurements to the words: the report never says that a shared white differs.
pub proof fn shared_white_is_called_exact(
  source: Measurements,
  target: Measurements,
  choice: whites.Choice,
  bits: WordSize,
  wired_shift: Shift?,
  input_bits: Size,
) {
  require panel.is_same_point(source.white, target.white)
  claim if Panel(source) returns from
      and Panel(target) returns to
      and whites.plan(from, to, choice) returns plan
      and chip.load(plan, bits, wired_shift, input_bits) returns load {
    section = gray_section(load, input_bits)
    section.starts_with("Gray: exact\n")
      or (load.is_any_held() and section.starts_with("Gray: exact for {input_bits}-bit inputs\n"))
  }

  if Panel(source) returns from
      and Panel(target) returns to
      and whites.plan(from, to, choice) returns plan
      and chip.load(plan, bits, wired_shift, input_bits) returns load {
    conversion.same_point_is_shared(from, to, source.white, target.white)
    gray.sums_decide_gray(load.chosen, load.chosen.one())
  }
}

fn error_section(exact: Matrix, chosen: Coefficients, input_bits: Size) -> Text {
  claim any figure: Text {
    result.starts_with("Worst error: at most {figure} output codes\n")
      and accuracy.is_bound(figure, exact, chosen, input_bits)
      and accuracy.worst_error(exact, chosen, input_bits).after_shift.is_rounded_up_to(figure)
  }

  worst = accuracy.worst_error(exact, chosen, input_bits)
  figure = worst.after_shift.size_rounded_up()
  proof accuracy.rounding_up_keeps_bound(figure, worst.after_shift, exact, chosen, input_bits)
  heading = "Worst error: at most {figure} output codes\n"
  if worst.before_shift.numerator.is_zero() {
    return heading + "  The coefficients are exact, and add nothing to it.\n"
  }

  [red, green, blue] = worst.input
  heading
    + "  Before the shift rounds, it's {worst.before_shift.size_rounded_up()}, "
    + "in {channel_names[worst.channel]} out for the input {red} {green} {blue}.\n"
}

fn accumulator_section(chosen: Coefficients, input_bits: Size) -> Text {
  claim any bits: Size {
    result.starts_with("Accumulator: {bits} bits, signed\n")
      and accumulator.is_wide_enough(bits, chosen, input_bits)
      and not accumulator.is_wide_enough(bits - 1, chosen, input_bits)
  }

  needed = accumulator.needed(chosen, input_bits)
  "Accumulator: {needed.bits} bits, signed\n"
    + "  With {input_bits}-bit inputs, sums in any order stay from {needed.lowest} to {needed.highest}.\n"
}

fn gamut_section(exact: Matrix) -> Text {
  claim result.starts_with("Source colors that the target can't show: none")
    == every color: gamut.Color { gamut.is_in_range(exact, color) }

  missing = gamut.missing_colors(exact)
  if missing.is_empty() { return "Source colors that the target can't show: none\n" }

  rows: List<List<Text>> =
    missing.map(color => ["  {color.name}", "needs {overruns(exact, color)}"])
  "Source colors that the target can't show, along with mixes near them\n"
    + unicode.format_table(rows, [])
    + "  Clip each output to its range after the shift.\n"
}

fn overruns(exact: Matrix, color: gamut.Color) -> Text {
  var phrases = List<Text>()
  for channel, name in channel_names {
    match gamut.overrun(exact, color, channel) {
      some(:below_zero(amount)) => phrases.push("{name} {percent(amount)} below zero")
      some(:above_full(amount)) => phrases.push("{name} {percent(amount)} above full")
      none => {}
    }
  }

  phrases.join(", ")
}

fn percent(share: Fraction) -> Text {
  Fraction { ..share, numerator: share.numerator.mul_int(100) }.size_rounded_up() + "%"
}

// Lays out a matrix, with a row for each output and a column for each input.
fn grid(cell: fn(Axis, Axis) -> Text) -> Text {
  var rows: List<List<Text>> = [["", "red in", "green in", "blue in"]]
  for row, name in channel_names {
    rows.push(["  {name} out", cell(row, 0), cell(row, 1), cell(row, 2)])
  }

  unicode.format_table(rows, [:left, :right, :right, :right])
}
