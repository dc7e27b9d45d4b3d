// Words the results for a person to read.
import unicode
import ./conversion { Matrix }
import ./panel { channel_names }
import ./vector { Axis }

pub fn text(exact: Matrix) -> Text { [exact_section(exact), decimal_section(exact)].join("\n") }

fn exact_section(exact: Matrix) -> Text {
  "Exact matrix, for linear light\n" + grid((row, column) => exact.entry(row, column).text())
}

fn decimal_section(exact: Matrix) -> Text {
  "The same, to six places\n" + grid((row, column) => exact.entry(row, column).to_fixed(6))
}

// Lays out a matrix, with a row for each output and a column for each input.
fn grid(cell: fn(Axis, Axis) -> Text) -> Text {
  var rows: List<List<Text>> = [["", "red in", "green in", "blue in"]]
  for row, name in channel_names {
    rows.push(["  {name} out", cell(row, 0), cell(row, 1), cell(row, 2)])
  }

  unicode.format_table(rows, [:left, :right, :right, :right])
}
