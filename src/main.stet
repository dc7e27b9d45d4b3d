// The command: reads two panels' files, and prints the report or the reason for refusing.
must only panic explicitly

import cli
import io
import system
import ./chip
import ./panel { Panel }
import ./panel_file
import ./report
import ./whites
import ./word { WordSize }

// Nothing is read without the limit on a panel's file, so no input can be read without end.
claim before io.Reader.read_all(_, max_bytes) { max_bytes <= 65536 }
claim never uses files except [io.reader, io.Reader.read_all]
claim never uses Stdin except [io.Reader.read_all]

// Derives the matrix from the SOURCE panel to the TARGET panel, and integers that keep gray.
// Each file has lines for red, green, blue and white, such as: red 0.640 0.330
data Options {
  source: cli.File,
  target: cli.File,
  bits: WordSize,                // the size of a coefficient's word, sign included
  input_bits: WordSize?,         // the size of an unsigned input (default: the same as --bits)
  shift: chip.Shift?,            // the shift that the chip has (default: the largest that fits)
  white: whites.Choice = :keep,  // what to do if the whites differ
}

Options is cli.Cli {
  source as "SOURCE",
  target as "TARGET",
  bits as "--bits N",
  input_bits as "--input-bits N",
  shift as "--shift N",
  white as "--white CHOICE"
}

// The ways that a run can fail. Each one holds the message for the user.
type Failure = refused(Text) | bad_input(Text) | write_failed(Text)

const max_file_bytes = 65536

fn read_panel(file: cli.File) -> Panel {
  // A reader, so that the file may be a pipe.
  contents = io.reader(file.path()).read_all(max_file_bytes) catch e {
    if e.reason is :too_large {
      fail Failure.bad_input("{file.text()}: the file is larger than {max_file_bytes} bytes")
    }

    fail Failure.bad_input("{e.unquoted()}")
  }

  measured = panel_file.parse(contents) catch mistake {
    fail Failure.bad_input("{file.text()}: {mistake.reason()}")
  }

  Panel(measured) catch refusal { fail Failure.refused("{file.text()}: {refusal.reason()}") }
}

fn white_refusal_reason(refusal: whites.Refusal, options: Options) -> Text {
  not_adaptable = "white can't be adapted, since a Bradford response isn't above 0"
  match refusal {
    :source_not_adaptable => "{options.source.text()}: {not_adaptable}"
    :target_not_adaptable => "{options.target.text()}: {not_adaptable}"
    :outside_target => "the source's white is outside the target's triangle, so it can't be fitted"
  }
}

fn run(options: Options) {
  source = read_panel(options.source)
  target = read_panel(options.target)
  plan = whites.plan(source, target, options.white) catch refusal {
    fail Failure.refused(white_refusal_reason(refusal, options))
  }

  input_bits = options.input_bits else options.bits
  load = chip.load(plan, options.bits, options.shift, input_bits) catch refusal {
    fail Failure.refused(refusal.reason())
  }

  output = report.text(plan, target, load, options.bits, input_bits)
  io.with_stdout(printer => printer(output)) catch e {
    fail Failure.write_failed("the output is incomplete: {e.text()}")
  }
}

// Prints the message on standard error, with any control characters escaped, and returns the code.
fn report_error(exit_code: u8, message: Str) -> u8 {
  io.report(exit_code, "keepgray: {system.unquoted_line(message)}")
}

// cli leaves the range out of its message for a number that doesn't even fit in an Int.
fn with_range(take error: cli.Error) -> cli.Error {
  if error.reason is not :invalid { return error }

  match "{error.name}" {
    "--bits" | "--input-bits" =>
      cli.invalid("keepgray", "{error.name} must be 1 to {word.max_bits}")
    "--shift" => cli.invalid("keepgray", "--shift must be 0 to {chip.max_shift}")
    else => error
  }
}

fn main() -> u8 {
  options = cli.read<Options>("keepgray") catch e { return cli.report(with_range(e)) }
  run(options) catch failure {
    return match failure {
      :refused(message) => report_error(1, message)
      :bad_input(message) => report_error(2, message)
      :write_failed(message) => report_error(3, message)
    }
  }

  0
}
