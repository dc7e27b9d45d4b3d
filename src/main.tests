// These tests run the real main on a simulated machine.
import server/scenarios { CommandResult, run_command, start_command, write_file }

const bt709: [u8] = embed "../panels/bt709.txt"
const bt2020: [u8] = embed "../panels/bt2020.txt"
const dci_p3: [u8] = embed "../panels/dci-p3.txt"
const reports = embed "../test/reports/"

// Each of these still needs a line for its white. The last is a measured television's.
const bt709_primaries = "red 0.64 0.33\ngreen 0.3 0.6\nblue 0.15 0.06\n"
const bt2020_primaries = "red 0.708 0.292\ngreen 0.170 0.797\nblue 0.131 0.046\n"
const xyz_primaries = "red 1 0\ngreen 0 1\nblue 0 0\n"
const negative_blue_primaries = "red 1 0\ngreen 0 1\nblue 0 -1\n"
const tv_primaries = "red 0.6712 0.3141\ngreen 0.2741 0.6533\nblue 0.1522 0.0531\n"

// Runs the scene with the panels that several tests use. A panel that only one uses is written in
// that test, and no name is used for two panels.
//
// A name such as 709-xy-off-5th is for BT.709 with another white, whose x and y are off from
// 0.3127 0.3290 in their fifth decimal place.
fn with_tool(scene: fn()) {
  scenarios.run(main, autostart: false, () => {
    write_file("709", bt709)
    write_file("2020", bt2020)
    write_file("p3", dci_p3)
    write_file("cool-tv", "{tv_primaries}white 0.2851 0.2932\n")
    write_file("709-xy-off-5th", "{bt709_primaries}white 0.31271 0.32902\n")

    // This white is so red that it can't be adapted, and it's outside BT.709.
    write_file("ruby", "{xyz_primaries}white 0.7 0.29\n")
    write_file("only-red", "red 0.64 0.33")
    scene()
  })
}

// A run that succeeds, and prints just what's in test/reports/NAME.out.
fn saved_report(name: Str) -> CommandResult {
  (_, contents) = reports.first_where(file => file.0 == "{name}.out") else panic("no such report")
  CommandResult { stdout: contents.utf8_lossy() }
}

fn failure(exit_code: u8, message: Str) -> CommandResult {
  CommandResult { exit_code, stderr: "keepgray: {message}\n" }
}

test "the whole report" with scenarios {
  with_tool(() => {
    expect run_command("2020 709 --bits 12 --input-bits 10") == saved_report("2020-to-709")
  })
}

test "the report says when the whites differ" with scenarios {
  with_tool(() => {
    expect run_command("p3 709 --bits 12").stdout.contains(
      "Gray: the whites differ\n  The rows add up to 907, 1074 and 875, where 1024 stands for 1.\n"
    )
  })
}

test "the report says when every color can be shown" with scenarios {
  with_tool(() => {
    expect run_command("709 2020 --bits 12").stdout.ends_with("that the target can't show: none\n")
  })
}

test "the report says when the coefficients are exact" with scenarios {
  with_tool(() => {
    expect run_command("709 709 --bits 12").stdout
      .contains("at most 0.5 output codes\n  The coefficients are exact, and add nothing to it.\n")

    // With no shift, nothing is rounded at all.
    expect run_command("709 709 --bits 2").stdout.contains("at most 0 output codes\n")
  })
}

test "inputs are as wide as the word, unless the user says otherwise" with scenarios {
  with_tool(() => {
    expect run_command("2020 709 --bits 9") == run_command("2020 709 --bits 9 --input-bits 9")
    expect run_command("2020 709 --bits 9 --input-bits 0").exit_code == 2
  })
}

test "the last of a repeated option wins, and the earlier values aren't checked" with scenarios {
  earlier = each("--bits 0", "--input-bits ten", "--shift 5000", "--white fit", "--white bradford")
  options = "--bits 12 --input-bits 10 --shift 0 --white adapt"
  with_tool(() => {
    expect run_command("p3 709 {earlier} {options}") == saved_report("p3-adapted-to-709-shift-0")
  })
}

test "a word size that won't do is refused" with scenarios {
  with_tool(() => {
    expect run_command("2020 709 --bits 2")
      == failure(1, "the coefficients need at least 3 bits, and --bits is 2")
    expect run_command("2020 709 {each("", "--bits 0", "--bits -3", "--bits 1.5")}").exit_code == 2
  })
}

test "a negative size isn't told that 0 would do" with scenarios {
  with_tool(() => {
    expect run_command("2020 709 --bits -1") == failure(2, "--bits must be 1 to 4096 (see --help)")
  })
}

test "a word that's larger than 4096 bits is refused" with scenarios {
  option = each("--bits", "--input-bits")
  size = each("4097", "4294967295", "99999999999999999999")
  with_tool(() => {
    expect run_command("709 2020 --bits 12 {option} {size}")
      == failure(2, "{option} must be 1 to 4096 (see --help)")
  })
}

test "a size is taken just if it's in the range that a refusal names" (drawn: i128) with scenarios {
  option = each("--bits", "--input-bits")
  size = each(drawn, 0, 1, 4096, 4097, 4294967295, 4294967296, 1 << 63, -(1 << 64))
  message = if 1 <= size <= 4096 {
    "gone: no such file or folder"
  } else {
    "{option} must be 1 to 4096 (see --help)"
  }

  // With no files, a size that's taken isn't worked on, however large it is.
  scenarios.run(main, autostart: false, () => {
    expect run_command("gone gone --bits 12 {option} {size}") == failure(2, message)
  })
}

test "any size that's taken gets a whole report" (bits: WordSize, input_bits: WordSize)
    with scenarios {
  with_tool(() => {
    run = run_command("709 2020 --bits {bits} --input-bits {input_bits}")
    if bits == 1 {
      expect run == failure(1, "the coefficients need at least 2 bits, and --bits is 1")
    } else {
      expect run.exit_code == 0 and run.stdout.ends_with("that the target can't show: none\n")
    }
  })
}

test "a word that's too small is told the size that's needed, even above 4096" with scenarios {
  with_tool(() => {
    // The white has next to no brightness, which makes the coefficients about 10^1300.
    write_file("dim", "{negative_blue_primaries}white 0.3 1/1{"0".repeat(1300)}")
    expect run_command("dim 709 --bits 4096")
      == failure(1, "the coefficients need at least 4320 bits, and --bits is 4096")
  })
}

test "inputs may have 4096 bits, and the accumulator more" with scenarios {
  with_tool(() => {
    expect run_command("709 709 --bits 2 --input-bits 4096")
      == saved_report("709-to-709-widest-inputs")
  })
}

test "either panel is refused, with its name and the reason" with scenarios {
  outside = "the white is outside the primaries' triangle, beyond the"
  cases: List<(Text, Text, Text)> = [
    (
      "collinear",
      "red 0.1 0.1\ngreen 0.2 0.2\nblue 0.3 0.3\nwhite 0.2 0.3",
      "the primaries lie on one line, so they don't form a triangle",
    ),
    ("too-cyan", "{bt709_primaries}white 0.1 0.4", "{outside} green-blue edge"),
    ("too-magenta", "{bt709_primaries}white 0.5 0.1", "{outside} red-blue edge"),
    (
      "pure-yellow",
      "{bt709_primaries}white 0.47 0.465",
      "the white is on the red-green edge of the primaries' triangle, not inside it",
    ),
    (
      "unlit",
      "{negative_blue_primaries}white 0.3 0",
      "the white's y isn't above 0, so it has no brightness",
    ),
  ]

  with_tool(() => {
    for (name, contents, reason) in cases {
      write_file(name, contents)
      expect run_command("{name} 709 --bits 12") == failure(1, "{name}: {reason}")
      expect run_command("709 {name} --bits 12") == failure(1, "{name}: {reason}")
    }
  })
}

test "a file that can't be read or understood exits with 2" with scenarios {
  with_tool(() => {
    expect run_command("709 gone --bits 12") == failure(2, "gone: no such file or folder")

    write_file("two-reds", "red 0.64 0.33\nred 0.3 0.6")
    expect run_command("709 two-reds --bits 12")
      == failure(2, "two-reds: line 2: red is given twice")
  })
}

test "a carriage return alone ends a line, and its comment" with scenarios {
  with_tool(() => {
    write_file("cr", bt709.replace("\n", "\r"))
    expect run_command("2020 cr --bits 10 --input-bits 8") == saved_report("2020-to-709-10-bits")
  })
}

test "a line's number counts every kind of ending, and CR LF once" with scenarios {
  with_tool(() => {
    write_file(
      "mixed",
      "# measured\rred 0.640 0.330\r\n\rgreen 0.300 0.600\nblue 15 0.060\rwhite 0.3127 0.3290\r",
    )
    expect run_command("mixed 709 --bits 12") == failure(
      2,
      "mixed: line 5: x has to be from -2 to 2 "
        + "(for other units, write a fraction such as 32000/50000)",
    )
  })
}

// BT.709, with a comment that brings it to this many bytes.
fn padded_panel(size: Size, filler: u8) -> List<u8> {
  concat([bt709, "#", List.filled(size - bt709.size - 1, filler)])
}

test "a file may have 65536 bytes, and no more" with scenarios {
  filler: u8 = each(' ', '\n', '\r', 0, 0xff)
  (full, overfull) = each(("full 709", "overfull 709"), ("709 full", "709 overfull"))
  with_tool(() => {
    write_file("full", padded_panel(65536, filler))
    expect run_command("{full} --bits 12") == run_command("709 709 --bits 12")

    write_file("overfull", padded_panel(65537, filler))
    expect run_command("{overfull} --bits 12")
      == failure(2, "overfull: the file is larger than 65536 bytes")
  })
}

test "a file that's too long is refused in its turn, whatever it holds" with scenarios {
  with_tool(() => {
    write_file("many-reds", "red 64 33\n".repeat(7000))
    expect run_command("many-reds only-red --bits 12")
      == failure(2, "many-reds: the file is larger than 65536 bytes")
    expect run_command("only-red many-reds --bits 12")
      == failure(2, "only-red: there's no line for green")
  })
}

test "each mistake in a file has its own message" with scenarios {
  (name, contents, message) = each(
    ("no-y", "red 0.64", "line 1: expected a color and its x and y, as in: red 0.640 0.330"),
    ("cyan", "cyan 0.2 0.3", "line 1: the color has to be red, green, blue or white"),
    (
      "comma",
      "red 0,64 0.33",
      "line 1: x has to be a decimal such as 0.640, or a fraction such as 1/3",
    ),
    (
      "over-zero",
      "red 0.64 1/0",
      "line 1: y has to be a decimal such as 0.330, or a fraction such as 1/3",
    ),
    ("only-red", "red 0.64 0.33", "there's no line for green"),
  )

  with_tool(() => {
    write_file(name, contents)
    expect run_command("{name} 709 --bits 12") == failure(2, "{name}: {message}")
  })
}

test "coordinates in the wrong units, or with a slipped point, are refused" with scenarios {
  (name, contents, line, axis) = each(
    (
      "hdr10-units",
      "red 34000 16000\ngreen 13250 34500\nblue 7500 3000\nwhite 15635 16450\n",
      1,
      "x",
    ),
    ("percent", "red 64 33\ngreen 30 60\nblue 15 6\nwhite 31.27 32.90\n", 1, "x"),
    ("one-slip", "red 6.40 0.33\ngreen 0.3 0.6\nblue 0.15 0.06\nwhite 0.3127 0.3290\n", 1, "x"),
    (
      "two-slips",
      "# a slip\nwhite 0.3127 0.3290\nred 6.40 0.33\ngreen 0.30 60\nblue 0.15 0.06\n",
      3,
      "x",
    ),
    (
      "past-the-end",
      "red 2 0.3\ngreen 0.3 2\nblue -2 -2.00000000000000000001\nwhite 0.3127 0.3290\n",
      3,
      "y",
    ),
  )

  message = "{name}: line {line}: {axis} has to be from -2 to 2 "
    + "(for other units, write a fraction such as 32000/50000)"
  with_tool(() => {
    write_file(name, contents)
    panels = each("{name} 709", "709 {name}", "{name} {name}")
    expect run_command("{panels} --bits 12") == failure(2, message)
  })
}

test "a triangle is judged after its own file's mistakes, and before the target's" with scenarios {
  with_tool(() => {
    write_file("diagonal", "red 0 0\ngreen 1 1\nblue 2 2\nwhite 0.3 0.3")
    write_file("diagonal-bad-y", "red 0 0\ngreen 1 1\nblue 2 2\nwhite 0.3 3")
    expect run_command("diagonal-bad-y diagonal --bits 12").stderr
      .starts_with("keepgray: diagonal-bad-y: line 4: y has to")
    expect run_command("diagonal diagonal-bad-y --bits 12")
      == failure(1, "diagonal: the primaries lie on one line, so they don't form a triangle")
  })
}

test "HDR10's units are taken as fractions" with scenarios {
  with_tool(() => {
    write_file(
      "hdr10",
      "red 34000/50000 16000/50000\ngreen 13250/50000 34500/50000\n"
        + "blue 7500/50000 3000/50000\nwhite 15635/50000 16450/50000\n",
    )
    expect run_command("hdr10 709 --bits 12 --input-bits 10") == saved_report("hdr10-to-709")
  })
}

test "primaries may lie at the ends of the range" with scenarios {
  with_tool(() => {
    write_file("ends", "red 2 0.3\ngreen 0.3 4/2\nblue -2.000 -2\nwhite 0.3127 0.3290\n")
    expect run_command("709 ends --bits 10 --input-bits 8") == saved_report("709-to-ends")
  })
}

test "a reader that goes away ends the tool with 141" with scenarios {
  with_tool(() => {
    process = start_command("709 2020 --bits 12")
    process.close_output()
    expect process.wait_for_exit(1m) == 141
  })
}

test "a white is shared however it's written, and not if it's a digit off" with scenarios {
  with_tool(() => {
    write_file("2020-respelled", "{bt2020_primaries}white 6254/20000 +.329")
    expect run_command("2020-respelled 709 --bits 64").stdout.contains("\nGray: exact\n")
    expect run_command("2020-respelled 709 --bits 64").stdout.starts_with("Exact matrix")

    write_file("2020-y-off-12th", "{bt2020_primaries}white 0.3127 0.329000000001")
    expect run_command("2020-y-off-12th 709 --bits 64").stdout
      .contains("\nGray: the whites differ\n")
    expect run_command("2020-y-off-12th 709 --bits 64").stdout
      .starts_with("The whites differ: kept\n")
  })
}

test "gray is exact where the whites differ by too little for the word to tell" with scenarios {
  with_tool(() => {
    write_file("2020-y-off-4th", "{bt2020_primaries}white 0.3127 0.3291")
    expect run_command("2020-y-off-4th 709 --bits 8").stdout.contains("\nGray: exact\n")
  })
}

test "the report begins by saying that the whites differ, even if gray is exact" with scenarios {
  with_tool(() => {
    write_file("neutral-tv", "{tv_primaries}white 0.3130 0.3288\n")
    expect run_command("709 neutral-tv --bits 8 {each("", "--white keep")}")
      == saved_report("709-to-neutral-tv")
  })
}

test "adapt takes the source's white to the target's" with scenarios {
  with_tool(() => {
    expect run_command("p3 709 --bits 12 --input-bits 10 --white adapt")
      == saved_report("p3-adapted-to-709")
  })
}

test "a white that can't be adapted is refused before the word, the source's first" with scenarios {
  panels = each("709 ruby", "ruby 709", "ruby redder")
  with_tool(() => {
    write_file("redder", "{xyz_primaries}white 0.8 0.19\n")
    expect run_command("{panels} --bits 1 --white adapt")
      == failure(1, "ruby: white can't be adapted, since a Bradford response isn't above 0")
  })
}

test "the target's file is judged before the source's white" with scenarios {
  with_tool(() => {
    expect run_command("ruby only-red --bits 12 --white {each("adapt", "fit")}")
      == failure(2, "only-red: there's no line for green")
  })
}

test "the choice changes nothing for a shared white, even one that can't be adapted"
    with scenarios {
  choice = each(whites.Choice.all)
  with_tool(() => {
    write_file("narrow-ruby", "red 0.9 0.1\ngreen 0.1 0.9\nblue 0.1 0\nwhite 7/10 29/100\n")
    expect run_command("ruby narrow-ruby --bits 10 --white {choice.name}")
      == saved_report("ruby-to-narrow-ruby")
  })
}

test "any other word for --white is a bad command line" with scenarios {
  with_tool(() => {
    expect run_command("709 cool-tv --bits 12 --white {each("bradford", "Keep", "ad")}")
      == failure(2, "--white has to be one of keep, adapt, fit (see --help)")
  })
}

test "fit dims every color until the source's white fits" with scenarios {
  with_tool(() => {
    expect run_command("709 cool-tv --bits 12 --input-bits 10 --white fit")
      == saved_report("709-fitted-to-cool-tv")
  })
}

test "fit takes a white on an edge of the target's triangle" with scenarios {
  with_tool(() => {
    write_file("edge", "{xyz_primaries}white 0.47 0.465\n")
    expect run_command("edge 709 --bits 10 --input-bits 8 --white fit")
      == saved_report("edge-fitted-to-709")
  })
}

test "fit takes a white at a corner of the target's triangle" with scenarios {
  with_tool(() => {
    write_file("corner", "{xyz_primaries}white 0.64 0.33\n")
    expect run_command("corner 709 --bits 12 --white fit").stdout
      .contains("  The integer matrix puts white at x 0.640000, y 0.330000.\n")
  })
}

test "fit refuses a white that's outside by however little, before the word" with scenarios {
  with_tool(() => {
    write_file("past-the-edge", "{xyz_primaries}white 0.47 0.46500000000000000001\n")
    expect run_command("{each("ruby", "past-the-edge")} 709 --bits {each(12, 1)} --white fit")
      == failure(1, "the source's white is outside the target's triangle, so it can't be fitted")
  })
}

test "fit may brighten, if a primary is imaginary" with scenarios {
  with_tool(() => {
    // At a Y of 1, the source's white takes 5/8 of the target's red and green, and 1/4 of its blue.
    write_file("less-blue", "{negative_blue_primaries}white 5/11 4/11")
    write_file("more-blue", "{negative_blue_primaries}white 2/5 1/5")
    expect run_command("less-blue more-blue --bits 12 --white fit").stdout.starts_with(
      "The whites differ: fitted\n  Colors keep their coordinates, at 1.600000 times the brightness.\n"
    )
  })
}

test "a wired shift is used, though a larger one would fit" with scenarios {
  with_tool(() => {
    expect run_command("2020 709 --bits 14 --input-bits 10 --shift 10")
      == saved_report("2020-to-709-shift-10")
    expect run_command("p3 709 --bits 12 --input-bits 10 --white adapt --shift 0")
      == saved_report("p3-adapted-to-709-shift-0")
    expect run_command("709 cool-tv --bits 16 --input-bits 10 --white keep --shift 12")
      == saved_report("709-to-cool-tv-shift-12")
  })
}

test "a wired shift that the command would have picked changes nothing" with scenarios {
  arguments = "p3 709 --bits 12 --white {each(whites.Choice.all).name}"
  with_tool(() => {
    expect run_command("{arguments} --shift 10") == run_command(arguments)
  })
}

test "a word that's too small at every shift is refused at a wired one too" with scenarios {
  with_tool(() => {
    (shift, needed) = each((0, 2), (4, 6), (4096, 4098))
    expect run_command("p3 709 --bits 1 --shift {shift}")
      == failure(1, "at a shift of {shift} the coefficients need {needed} bits, and --bits is 1")
  })
}

test "the size that such a word is told gives a report at the wired shift" with scenarios {
  with_tool(() => {
    expect run_command("2020 709 --bits 2 --shift 11")
      == failure(1, "at a shift of 11 the coefficients need 13 bits, and --bits is 2")
    expect run_command("2020 709 --bits 13 --input-bits 2 --shift 11").exit_code == 0
  })
}

test "a shift is taken just if it's from 0 to 4096" (drawn: i128) with scenarios {
  shift = each(drawn, -1, 0, 4096, 4097, 1 << 63, -(1 << 64))
  message = if 0 <= shift <= 4096 {
    "gone: no such file or folder"
  } else {
    "--shift must be 0 to 4096 (see --help)"
  }

  scenarios.run(main, autostart: false, () => {
    expect run_command("gone gone --bits 12 --shift {shift}") == failure(2, message)
  })
}

test "a shift that isn't a whole number is a bad command line" with scenarios {
  with_tool(() => {
    expect run_command("2020 709 --bits 12 --shift {each("ten", "1.5")}")
      == failure(2, "--shift has to be an integer (see --help)")
  })
}

test "a coefficient that's too large is held, and the report is about what's printed"
    with scenarios {
  with_tool(() => {
    write_file("709-xy-off-4th", "{bt709_primaries}white 0.3128 0.3291\n")
    expect run_command("709 709-xy-off-4th --bits 12 --input-bits 10 --shift 11")
      == saved_report("709-to-709-xy-off-4th-held")
    expect run_command("709 709-xy-off-4th --bits 12 --input-bits 10 --white fit --shift 11")
      == saved_report("709-fitted-to-709-xy-off-4th-held")
    expect run_command("p3 709 --bits 8 --input-bits 8 --shift 10")
      == saved_report("p3-to-709-held")
  })
}

test "a shift is refused if holding would change a gray that has to be kept" with scenarios {
  arguments = each(
    "2020 709 --white {each(whites.Choice.all).name}",
    "709 709 --input-bits 11 --white {each(whites.Choice.all).name}",
    "709 709-xy-off-5th --input-bits 11 --white adapt",
    "p3 709 --white adapt",
  )

  with_tool(() => {
    expect run_command("{arguments} --bits 12 --shift 11") == failure(
      1,
      "at a shift of 11 the coefficients need 13 bits, and holding them to 12 would change gray",
    )
    expect run_command("{arguments} --bits 13 --shift 11").stdout.contains("\nGray: exact\n")
  })
}

test "a shared white's coefficients are held if their row keeps its sum" with scenarios {
  with_tool(() => {
    write_file("balanced-source", "red 0.8 0.2\ngreen 0.4 0.5\nblue -0.1 0.2\nwhite 0.3 0.3\n")
    write_file("balanced-target", "red 0.7 0.4\ngreen 0.2 0.6\nblue 0.3 0\nwhite 0.3 0.3\n")
    expect run_command("balanced-source balanced-target --bits 4 --shift 2").stdout.contains(
      ">> 2\n  Held at 7 in place of 11: red out, red in\n"
        + "  Held at -8 in place of -12: red out, blue in\n\nGray: exact\n"
    )
  })
}

test "with fit, a shift is refused if holding would clip gray at either end" with scenarios {
  with_tool(() => {
    // Red's row would be 127 -128 0.
    expect run_command("p3 709 --bits 8 --white fit --shift 10") == failure(
      1,
      "at a shift of 10 the coefficients need 12 bits, and holding them to 8 would clip gray",
    )

    // Red's row would be 7 6 -8, where 4 stands for 1.
    write_file("overdriven-source", "red 0.7 0.1\ngreen 0.3 0.6\nblue 0.1 -0.1\nwhite 0.3 0.35\n")
    write_file("overdriven-target", "red 0.5 0.5\ngreen 0.2 0.8\nblue 0.3 0.2\nwhite 0.3 0.3\n")
    expect run_command("overdriven-source overdriven-target --bits 4 --white fit --shift 2")
      == failure(
        1,
        "at a shift of 2 the coefficients need 5 bits, and holding them to 4 would clip gray",
      )
  })
}

test "with fit, that refusal goes by the rows' sums, though no valid gray would clip"
    with scenarios {
  with_tool(() => {
    // Red's row adds up to -1, where 1024 stands for 1, so it takes both valid grays to 0.
    expect run_command("p3 709 --bits 8 --input-bits 1 --white fit --shift 10") == failure(
      1,
      "at a shift of 10 the coefficients need 12 bits, and holding them to 8 would clip gray",
    )
  })
}

test "with fit, held rows that all add up to 0 give white no coordinates" with scenarios {
  with_tool(() => {
    write_file("goes-black", "red 0.8 0.4\ngreen 0.2 0.6\nblue 0.2 0.1\nwhite 0.3 0.35\n")
    report = run_command("goes-black 709 --bits 2 --white fit --shift 10").stdout
    expect report.contains("\n  The integer matrix turns white to black, which has no x or y.\n\n")
    expect report.contains(
      "\n  The rows add up to 0, 0 and 0, where 1024 stands for 1.\n  With nothing held, "
    )
  })
}

test "gray is exact for the inputs' size if no valid gray changes" with scenarios {
  with_tool(() => {
    write_file("709-x-off-4th", "{bt709_primaries}white 0.3128 0.3290\n")
    expect run_command("709 709-x-off-4th --bits 12 --input-bits 8")
      == saved_report("709-to-709-x-off-4th")

    // Red's row is 1 short of 1024, which first shows in the gray 513.
    expect run_command("709 709-x-off-4th --bits 12 --input-bits 9").stdout
      .contains("\nGray: exact for 9-bit inputs\n")
    expect run_command("709 709-x-off-4th --bits 12 --input-bits 10").stdout
      .contains("\nGray: the whites differ\n")
  })
}

test "a tint from holding isn't blamed on the whites alone" with scenarios {
  with_tool(() => {
    expect run_command("2020 709-xy-off-5th --bits 12 --input-bits 10 --shift 11")
      == saved_report("2020-to-709-xy-off-5th-held")

    unheld = run_command("2020 709-xy-off-5th --bits 13 --input-bits 10 --shift 11").stdout
    expect unheld.contains("\nGray: exact\n") and not unheld.contains("held")
  })
}

test "a shift isn't refused over grays that are too large for the inputs" with scenarios {
  options = "--bits 12 --input-bits 10 --shift 11"
  choice = each(whites.Choice.all)
  with_tool(() => {
    expect run_command("709 709 {options} --white {choice.name}") == saved_report("709-to-709-held")
    expect run_command("709 709-xy-off-5th {options} --white adapt")
      == saved_report("709-adapted-to-709-xy-off-5th-held")
  })
}
