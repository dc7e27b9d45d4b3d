import ./samples

const plain = "red 0.64 0.33\ngreen 0.30 0.60\nblue 0.15 0.06\nwhite 0.3127 0.3290\n"

expect parse(plain) == samples.measurements(samples.bt709)

test "order, case, spacing, comments, CR LF and a byte-order mark don't matter" {
  messy = "\u{feff}White\t0.3127  0.3290 # D65\r\n\r\n blue 0.15 0.06\r\nRED 0.64 0.33\r\n"
  expect parse(concat([messy, "green 0.30 0.60 # 25 ", [u8(0xb0)], "C"])) == parse(plain)
}

table Ending | bytes: Str {
  lf         | "\n"
  cr         | "\r"
  cr_lf      | "\r\n"
}

data LineEnd { comment: List<u8>?, ending: Ending }

fn add_line(edit contents: List<u8>, words: Str, end: LineEnd) {
  contents.extend(words)
  if end.comment is some(comment) {
    contents.push('#')
    contents.extend(comment.filter(byte => byte is not '\n' | '\r'))
  }

  // Straight after a CR, an LF would be the rest of that ending, and not a line of its own.
  if contents.last() == '\r' and end.ending is :lf { contents.push(' ') }
  contents.extend(end.ending.bytes)
}

test "any mix of endings, comments and blank lines reads the same, and every line counts" (
  lines: [(List<LineEnd>, LineEnd); 4],
) {
  var contents = List<u8>(), count = 0
  for at, (blanks, end) in lines {
    for blank in blanks { add_line(edit contents, "", blank) }
    add_line(edit contents, plain.lines()[at], end)
    count += blanks.size + 1
  }

  expect parse(contents) == parse(plain)
  expect parse(concat([contents, "cyan"])) fails :on_line(number, :wrong_shape)
    and number == count + 1
}

test "a mistake is reported with its line" {
  expect parse("# panel 7\n\nred 0.64") fails :on_line(3, :wrong_shape)
  expect parse("red 0.64 0.33 21.3") fails :on_line(1, :wrong_shape)
  expect parse("cyan 0.2 0.3") fails :on_line(1, :unknown_label)
  expect parse("red 0,64 0.33") fails :on_line(1, :bad_x)
  expect parse("red 0.64 1/0") fails :on_line(1, :bad_y)
  expect parse("{plain}green 0.30 0.60") fails :on_line(5, :repeated(:green))
}

test "both ends of the range are allowed, however they're written, and nothing past them is" {
  sign = each("", "+", "-")
  end = sign + each("2", "2.000", "4/2", "100000/50000", "1.99999999999999999999")
  past = sign + each("3", "2.00000000000000000001", "100001/50000")
  expect parse(plain.replace("0.64 0.33", "{end} {end}")) succeeds
  expect parse("white {past} {end}") fails :on_line(1, :x_out_of_range)
  expect parse("white {end} {past}") fails :on_line(1, :y_out_of_range)
}

test "the first mistake is the one that's reported, with x before y" {
  expect parse("red 64 33") fails :on_line(1, :x_out_of_range)
  expect parse("red 64 0,33") fails :on_line(1, :x_out_of_range)
  expect parse("red 0,64 33") fails :on_line(1, :bad_x)
  expect parse("red 0.64 33\ngreen 30 0.60") fails :on_line(1, :y_out_of_range)
  expect parse("red 0.64 33\ncyan") fails :on_line(1, :y_out_of_range)
  expect parse("cyan\nred 0.64 33") fails :on_line(1, :wrong_shape)
  expect parse("cyan 20 30") fails :on_line(1, :unknown_label)
  expect parse("{plain}red 64 33") fails :on_line(5, :repeated(:red))
}

test "all four colors are needed" {
  label = each(Label.all)
  expect parse(plain.replace(label.name, "#")) fails :missing(found) and found == label
  expect parse("") fails :missing(:red)
}

test "a damaged file is read or refused, with no panic" (position: u8, new_byte: u8?) {
  var contents = copy plain.bytes
  index = Int(position) % contents.size
  if new_byte is some(byte) { contents[index] = byte } else { contents.truncate(index) }
  _ = panel.Panel(parse(contents)) catch _ { return }
}
