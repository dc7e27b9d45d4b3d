// The source's colors that the target can't show.
import big { Integer }
import ./conversion { Matrix }
import ./fraction { Fraction }
import ./pixel { weighted_sum }
import ./vector { Axis, Vector }

// Every source color is a mix of these and black, which any panel can show.
pub table Color | has_red: Bool | has_green: Bool | has_blue: Bool {
  red           | true          | false           | false
  green         | false         | true            | false
  blue          | false         | false           | true
  yellow        | true          | true            | false
  cyan          | false         | true            | true
  magenta       | true          | false           | true
  white         | true          | true            | true
}

// How far a channel of the target would have to go outside its range, where full drive is 1.
pub type Overrun = below_zero(Fraction) | above_full(Fraction)

// The drive that a channel of the target needs for this color, times the matrix's denominator.
pub spec fn drive(exact: Matrix, color: Color, channel: Axis) -> Int {
  row = exact.rows[channel]
  (if color.has_red { row[0].value() } else { 0 })
    + (if color.has_green { row[1].value() } else { 0 })
    + (if color.has_blue { row[2].value() } else { 0 })
}

// Whether the channel is out of range on that side, and by just that much.
pub spec fn is_overrun(found: Overrun, exact: Matrix, color: Color, channel: Axis) -> Bool {
  needed = drive(exact, color, channel)
  full = exact.denominator.value()
  match found {
    :below_zero(amount) => needed < 0 and amount.equals(-needed, full)
    :above_full(amount) => needed > full and amount.equals(needed - full, full)
  }
}

pub fn overrun(exact: Matrix, color: Color, channel: Axis) -> Overrun? {
  claim (result is none) == (0 <= drive(exact, color, channel) <= exact.denominator.value())
  claim if result is some(found) { is_overrun(found, exact, color, channel) }

  row = exact.rows[channel]
  var needed = Integer.from_int(0)
  if color.has_red { needed = needed.add(row[0]) }
  if color.has_green { needed = needed.add(row[1]) }
  if color.has_blue { needed = needed.add(row[2]) }

  denominator = exact.denominator
  if vector.is_negative(needed) {
    return :below_zero(Fraction { numerator: needed.neg(), denominator })
  }

  if needed.compare(denominator) > 0 {
    return :above_full(Fraction { numerator: needed.sub(denominator), denominator })
  }

  none
}

// Whether the target can show a source color whose channels run from 0 to `full`.
pub spec fn can_show(exact: Matrix, input: Vector, full: Int) -> Bool {
  every row in exact.rows {
    0 <= weighted_sum(row, input) <= exact.denominator.value() * full
  }
}

pub spec fn is_in_range(exact: Matrix, color: Color) -> Bool {
  every channel in 0..3 {
    0 <= drive(exact, color, channel) <= exact.denominator.value()
  }
}

pub fn missing_colors(exact: Matrix) -> List<Color> {
  claim every color: Color { result.has(color) == not is_in_range(exact, color) }

  Color.all.filter(color => is_missing(exact, color))
}

fn is_missing(exact: Matrix, color: Color) -> Bool {
  claim result == not is_in_range(exact, color)

  overrun(exact, color, 0) is not none
    or overrun(exact, color, 1) is not none
    or overrun(exact, color, 2) is not none
}

// If no color is listed, the target can show every one, at any depth.
pub proof fn none_missing_means_all_shown(exact: Matrix, input: Vector, full: Integer) {
  require missing_colors(exact).size == 0
  require every level in input { 0 <= level.value() <= full.value() }
  claim can_show(exact, input, full.value())

  // Each output is a row's sum, so it's enough to look at one row at a time.
  prove every at, row in exact.rows {
    0 <= weighted_sum(row, input) <= exact.denominator.value() * full.value()
  } by {
    row_stays_in_range(exact, at, input, full.value())
  }
}

// The primaries show that no entry is negative, and white that the entries add up to at most 1.
proof fn row_stays_in_range(exact: Matrix, channel: Axis, input: Vector, full: Int) {
  require is_in_range(exact, :red),
    is_in_range(exact, :green),
    is_in_range(exact, :blue),
    is_in_range(exact, :white)
  require every level in input { 0 <= level.value() <= full }
  claim 0 <= weighted_sum(exact.rows[channel], input) <= exact.denominator.value() * full

  prove drive(exact, :white, channel) <= exact.denominator.value()
}
