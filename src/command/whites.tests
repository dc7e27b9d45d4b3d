// Which whites count as shared, and what keep, adapt and fit do with those that differ.
import server/scenarios { run_command, write_file }
import ../whites { Choice }
import ./setup {
  bt2020_primaries, failure, negative_blue_primaries, saved_report, tv_primaries, with_tool,
  xyz_primaries,
}

test "a white is shared however it's written, and not if it's a digit off" with scenarios {
  with_tool(() => {
    write_file("2020-respelled", "{bt2020_primaries}white 6254/20000 +.329")
    expect run_command("2020-respelled 709 --bits 64").stdout.contains("\nGray: exact\n")
    expect run_command("2020-respelled 709 --bits 64").stdout.starts_with("Exact matrix")

    write_file("2020-y-off-12th", "{bt2020_primaries}white 0.3127 0.329000000001")
    expect run_command("2020-y-off-12th 709 --bits 64").stdout
      .contains("\nGray: the whites differ\n")
    expect run_command("2020-y-off-12th 709 --bits 64").stdout
      .starts_with("The whites differ: kept\n")
  })
}

test "the choice changes nothing for a shared white, even one that can't be adapted"
    with scenarios {
  choice = each(Choice.all)
  with_tool(() => {
    write_file("narrow-ruby", "red 0.9 0.1\ngreen 0.1 0.9\nblue 0.1 0\nwhite 7/10 29/100\n")
    expect run_command("ruby narrow-ruby --bits 10 --white {choice.name}")
      == saved_report("ruby-to-narrow-ruby")
  })
}

test "the report begins by saying that the whites differ, even if gray is exact" with scenarios {
  with_tool(() => {
    write_file("neutral-tv", "{tv_primaries}white 0.3130 0.3288\n")
    expect run_command("709 neutral-tv --bits 8 {each("", "--white keep")}")
      == saved_report("709-to-neutral-tv")
  })
}

test "adapt takes the source's white to the target's" with scenarios {
  with_tool(() => {
    expect run_command("p3 709 --bits 12 --input-bits 10 --white adapt")
      == saved_report("p3-adapted-to-709")
  })
}

test "a white that can't be adapted is refused before the word, the source's first" with scenarios {
  panels = each("709 ruby", "ruby 709", "ruby redder")
  with_tool(() => {
    write_file("redder", "{xyz_primaries}white 0.8 0.19\n")
    expect run_command("{panels} --bits 1 --white adapt")
      == failure(1, "ruby: white can't be adapted, since a Bradford response isn't above 0")
  })
}

test "fit dims every color until the source's white fits" with scenarios {
  with_tool(() => {
    expect run_command("709 cool-tv --bits 12 --input-bits 10 --white fit")
      == saved_report("709-fitted-to-cool-tv")
  })
}

test "fit may brighten, if a primary is imaginary" with scenarios {
  with_tool(() => {
    // At a Y of 1, the source's white takes 5/8 of the target's red and green, and 1/4 of its blue.
    write_file("less-blue", "{negative_blue_primaries}white 5/11 4/11")
    write_file("more-blue", "{negative_blue_primaries}white 2/5 1/5")
    run = run_command("less-blue more-blue --bits 12 --white fit")
    expect run == saved_report("less-blue-fitted-to-more-blue")
    expect run.stdout.starts_with(
      "The whites differ: fitted\n  Colors keep their coordinates, at 1.600000 times the brightness.\n"
    )
  })
}

test "fit takes a white on an edge of the target's triangle" with scenarios {
  with_tool(() => {
    write_file("edge", "{xyz_primaries}white 0.47 0.465\n")
    expect run_command("edge 709 --bits 10 --input-bits 8 --white fit")
      == saved_report("edge-fitted-to-709")
  })
}

test "fit takes a white at a corner of the target's triangle" with scenarios {
  with_tool(() => {
    write_file("corner", "{xyz_primaries}white 0.64 0.33\n")
    expect run_command("corner 709 --bits 12 --white fit").stdout
      .contains("  The integer matrix puts white at x 0.640000, y 0.330000.\n")
  })
}

test "fit refuses a white that's outside by however little, before the word" with scenarios {
  with_tool(() => {
    write_file("past-the-edge", "{xyz_primaries}white 0.47 0.46500000000000000001\n")
    expect run_command("{each("ruby", "past-the-edge")} 709 --bits {each(12, 1)} --white fit")
      == failure(1, "the source's white is outside the target's triangle, so it can't be fitted")
  })
}
