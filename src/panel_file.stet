// Reads a panel's measurements from lines such as `red 0.640 0.330`.
import ./fraction
import ./numeral
import ./panel { Coordinate, Measurements, Point }

pub type Label = red | green | blue | white

pub type Mistake = on_line(Int, LineMistake) | missing(Label)

pub type LineMistake =
  | wrong_shape
  | unknown_label
  | bad_x
  | bad_y
  | x_out_of_range
  | y_out_of_range
  | repeated(Label)

const range_rule = "has to be from -2 to 2 (for other units, write a fraction such as 32000/50000)"

pub fn Mistake.reason(self) -> Text {
  match self {
    :on_line(number, mistake) => "line {number}: {mistake.reason()}"
    :missing(label) => "there's no line for {label.name}"
  }
}

fn LineMistake.reason(self) -> Text {
  match self {
    :wrong_shape => "expected a color and its x and y, as in: red 0.640 0.330"
    :unknown_label => "the color has to be red, green, blue or white"
    :bad_x => "x has to be a decimal such as 0.640, or a fraction such as 1/3"
    :bad_y => "y has to be a decimal such as 0.330, or a fraction such as 1/3"
    :x_out_of_range => "x {range_rule}"
    :y_out_of_range => "y {range_rule}"
    :repeated(label) => "{label.name} is given twice"
  }
}

// Whether the line names this color, and then has this point's x and y.
pub spec fn gives(line: [u8], label: Label, point: Point) -> Bool {
  words = line.cut('#').0.word_list()
  words.size == 3
    and words[0].lower_ascii() == label.name
    and fraction.has_value(point.x, numeral.value_of(words[1]))
    and fraction.has_value(point.y, numeral.value_of(words[2]))
}

pub spec fn is_given(lines: [Str], label: Label, point: Point) -> Bool {
  any line in lines { gives(line, label, point) }
}

pub fn parse(contents: [u8]) -> Measurements {
  claim terminates

  // Lossy, so that a comment may be in any encoding. Some editors begin with a byte-order mark.
  text = contents.utf8_lossy()

  // `lines` doesn't end a line at a CR alone.
  with_line_feeds = text.replace("\r\n", "\n").replace("\r", "\n")
  read_lines(with_line_feeds.trim_prefix("\u{feff}").lines())
}

fn read_lines(lines: [Str]) -> Measurements {
  claim if succeeds {
    is_given(lines, :red, result.primaries[0])
      and is_given(lines, :green, result.primaries[1])
      and is_given(lines, :blue, result.primaries[2])
      and is_given(lines, :white, result.white)
  }

  var points = Map<Label, Point>()
  for index, line in lines {
    invariant every label, point in points { is_given(lines, label, point) }

    read_line(edit points, line) catch mistake { fail Mistake.on_line(index + 1, mistake) }
  }

  Measurements {
    primaries: [point_for(points, :red), point_for(points, :green), point_for(points, :blue)],
    white: point_for(points, :white),
  }
}

fn read_line(edit points: Map<Label, Point>, line: Str) {
  claim every label, point in points {
    (old points).get(label) == point or gives(line, label, point)
  }

  (content, _) = line.cut('#')
  if content.is_blank() { return }

  [name, x_text, y_text] = content.words().list() else fail LineMistake.wrong_shape
  label = Label.from_name(name.lower_ascii()) else fail LineMistake.unknown_label
  if points.has(label) { fail LineMistake.repeated(label) }
  points[label] = read_point(x_text, y_text)
}

// Whether the text is a number whose exact value is from -2 to 2.
spec fn is_coordinate(text: [u8]) -> Bool {
  numeral.value_of(text) is some(ratio)
    and -2 * ratio.denominator <= ratio.numerator <= 2 * ratio.denominator
}

spec fn is_out_of_range(text: [u8]) -> Bool {
  numeral.value_of(text) is not none and not is_coordinate(text)
}

fn read_point(x_text: Str, y_text: Str) -> Point {
  claim succeeds == (is_coordinate(x_text) and is_coordinate(y_text))
  claim (fails :x_out_of_range) == is_out_of_range(x_text)
  claim (fails :y_out_of_range) == (is_coordinate(x_text) and is_out_of_range(y_text))

  x_value = fraction.parse(x_text) else fail LineMistake.bad_x
  x = Coordinate.of(x_value) else fail LineMistake.x_out_of_range
  y_value = fraction.parse(y_text) else fail LineMistake.bad_y
  y = Coordinate.of(y_value) else fail LineMistake.y_out_of_range
  Point { x, y }
}

fn point_for(points: Map<Label, Point>, label: Label) -> Point {
  points.get(label) else fail Mistake.missing(label)
}
