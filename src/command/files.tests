// Reading a panel's file: what's taken, its size, its mistakes and its triangle.
import server/scenarios { run_command, write_file }
import ./setup { bt709, bt709_primaries, failure, negative_blue_primaries, saved_report, with_tool }

test "HDR10's units are taken as fractions" with scenarios {
  with_tool(() => {
    write_file(
      "hdr10",
      "red 34000/50000 16000/50000\ngreen 13250/50000 34500/50000\n"
        + "blue 7500/50000 3000/50000\nwhite 15635/50000 16450/50000\n",
    )
    expect run_command("hdr10 709 --bits 12 --input-bits 10") == saved_report("hdr10-to-709")
  })
}

test "primaries may lie at the ends of the range" with scenarios {
  with_tool(() => {
    write_file("ends", "red 2 0.3\ngreen 0.3 4/2\nblue -2.000 -2\nwhite 0.3127 0.3290\n")
    expect run_command("709 ends --bits 10 --input-bits 8") == saved_report("709-to-ends")
  })
}

test "a carriage return alone ends a line, and its comment" with scenarios {
  with_tool(() => {
    write_file("cr", bt709.replace("\n", "\r"))
    expect run_command("2020 cr --bits 10 --input-bits 8") == saved_report("2020-to-709-10-bits")
  })
}

// BT.709, with a comment that brings it to this many bytes.
fn padded_panel(size: Size, filler: u8) -> List<u8> {
  concat([bt709, "#", List.filled(size - bt709.size - 1, filler)])
}

test "a file may have 65536 bytes, and no more" with scenarios {
  filler: u8 = each(' ', '\n', '\r', 0, 0xff)
  (full, overfull) = each(("full 709", "overfull 709"), ("709 full", "709 overfull"))
  with_tool(() => {
    write_file("full", padded_panel(65536, filler))
    expect run_command("{full} --bits 12") == run_command("709 709 --bits 12")

    write_file("overfull", padded_panel(65537, filler))
    expect run_command("{overfull} --bits 12")
      == failure(2, "overfull: the file is larger than 65536 bytes")
  })
}

test "a file that's too long is refused in its turn, whatever it holds" with scenarios {
  with_tool(() => {
    write_file("many-reds", "red 64 33\n".repeat(7000))
    expect run_command("many-reds only-red --bits 12")
      == failure(2, "many-reds: the file is larger than 65536 bytes")
    expect run_command("only-red many-reds --bits 12")
      == failure(2, "only-red: there's no line for green")
  })
}

test "a file that can't be read or understood exits with 2" with scenarios {
  with_tool(() => {
    expect run_command("709 gone --bits 12") == failure(2, "gone: no such file or folder")

    write_file("two-reds", "red 0.64 0.33\nred 0.3 0.6")
    expect run_command("709 two-reds --bits 12")
      == failure(2, "two-reds: line 2: red is given twice")
  })
}

test "each mistake in a file has its own message" with scenarios {
  (name, contents, message) = each(
    ("no-y", "red 0.64", "line 1: expected a color and its x and y, as in: red 0.640 0.330"),
    ("cyan", "cyan 0.2 0.3", "line 1: the color has to be red, green, blue or white"),
    (
      "comma",
      "red 0,64 0.33",
      "line 1: x has to be a decimal such as 0.640, or a fraction such as 1/3",
    ),
    (
      "over-zero",
      "red 0.64 1/0",
      "line 1: y has to be a decimal such as 0.330, or a fraction such as 1/3",
    ),
    ("only-red", "red 0.64 0.33", "there's no line for green"),
  )

  with_tool(() => {
    write_file(name, contents)
    expect run_command("{name} 709 --bits 12") == failure(2, "{name}: {message}")
  })
}

test "a line's number counts every kind of ending, and CR LF once" with scenarios {
  with_tool(() => {
    write_file(
      "mixed",
      "# measured\rred 0.640 0.330\r\n\rgreen 0.300 0.600\nblue 15 0.060\rwhite 0.3127 0.3290\r",
    )
    expect run_command("mixed 709 --bits 12") == failure(
      2,
      "mixed: line 5: x has to be from -2 to 2 "
        + "(for other units, write a fraction such as 32000/50000)",
    )
  })
}

test "coordinates in the wrong units, or with a slipped point, are refused" with scenarios {
  (name, contents, line, axis) = each(
    (
      "hdr10-units",
      "red 34000 16000\ngreen 13250 34500\nblue 7500 3000\nwhite 15635 16450\n",
      1,
      "x",
    ),
    ("percent", "red 64 33\ngreen 30 60\nblue 15 6\nwhite 31.27 32.90\n", 1, "x"),
    ("one-slip", "red 6.40 0.33\ngreen 0.3 0.6\nblue 0.15 0.06\nwhite 0.3127 0.3290\n", 1, "x"),
    (
      "two-slips",
      "# a slip\nwhite 0.3127 0.3290\nred 6.40 0.33\ngreen 0.30 60\nblue 0.15 0.06\n",
      3,
      "x",
    ),
    (
      "past-the-end",
      "red 2 0.3\ngreen 0.3 2\nblue -2 -2.00000000000000000001\nwhite 0.3127 0.3290\n",
      3,
      "y",
    ),
  )

  message = "{name}: line {line}: {axis} has to be from -2 to 2 "
    + "(for other units, write a fraction such as 32000/50000)"
  with_tool(() => {
    write_file(name, contents)
    panels = each("{name} 709", "709 {name}", "{name} {name}")
    expect run_command("{panels} --bits 12") == failure(2, message)
  })
}

test "either panel is refused, with its name and the reason" with scenarios {
  on_one_line = "the primaries lie on one line, so they don't form a triangle"
  outside = "the white is outside the primaries' triangle, beyond the"
  cases: List<(Text, Text, Text)> = [
    ("collinear", "red 0.1 0.1\ngreen 0.2 0.2\nblue 0.3 0.3\nwhite 0.2 0.3", on_one_line),
    ("flat", "red 0.6 0.3\ngreen 0.4 0.2\nblue 0.2 0.1\nwhite 0.3127 0.3290", on_one_line),
    ("too-yellow", "{bt709_primaries}white 0.5 0.5", "{outside} red-green edge"),
    ("too-cyan", "{bt709_primaries}white 0.1 0.4", "{outside} green-blue edge"),
    ("too-magenta", "{bt709_primaries}white 0.5 0.1", "{outside} red-blue edge"),
    (
      "pure-yellow",
      "{bt709_primaries}white 0.47 0.465",
      "the white is on the red-green edge of the primaries' triangle, not inside it",
    ),
    (
      "unlit",
      "{negative_blue_primaries}white 0.3 0",
      "the white's y isn't above 0, so it has no brightness",
    ),
  ]

  with_tool(() => {
    for (name, contents, reason) in cases {
      write_file(name, contents)
      expect run_command("{name} 709 --bits 12") == failure(1, "{name}: {reason}")
      expect run_command("709 {name} --bits 12") == failure(1, "{name}: {reason}")
    }
  })
}

test "a triangle is judged after its own file's mistakes, and before the target's" with scenarios {
  with_tool(() => {
    write_file("diagonal", "red 0 0\ngreen 1 1\nblue 2 2\nwhite 0.3 0.3")
    write_file("diagonal-bad-y", "red 0 0\ngreen 1 1\nblue 2 2\nwhite 0.3 3")
    expect run_command("diagonal-bad-y diagonal --bits 12").stderr
      .starts_with("keepgray: diagonal-bad-y: line 4: y has to")
    expect run_command("diagonal diagonal-bad-y --bits 12")
      == failure(1, "diagonal: the primaries lie on one line, so they don't form a triangle")
  })
}

test "the target's file is judged before the source's white" with scenarios {
  with_tool(() => {
    expect run_command("ruby only-red --bits 12 --white {each("adapt", "fit")}")
      == failure(2, "only-red: there's no line for green")
  })
}
