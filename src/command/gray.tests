// What the report says of gray when nothing is held.
import server/scenarios { run_command, write_file }
import ./setup { bt2020_primaries, bt709_primaries, saved_report, with_tool }

test "the report says when the whites differ" with scenarios {
  with_tool(() => {
    expect run_command("p3 709 --bits 12").stdout.contains(
      "Gray: the whites differ\n  The rows add up to 907, 1074 and 875, where 1024 stands for 1.\n"
    )
  })
}

test "gray is exact where the whites differ by too little for the word to tell" with scenarios {
  with_tool(() => {
    write_file("2020-y-off-4th", "{bt2020_primaries}white 0.3127 0.3291")
    expect run_command("2020-y-off-4th 709 --bits 8").stdout.contains("\nGray: exact\n")
  })
}

test "gray is exact for the inputs' size if no valid gray changes" with scenarios {
  with_tool(() => {
    write_file("709-x-off-4th", "{bt709_primaries}white 0.3128 0.3290\n")
    expect run_command("709 709-x-off-4th --bits 12 --input-bits 8")
      == saved_report("709-to-709-x-off-4th")

    // Red's row is 1 short of 1024, which first shows in the gray 513.
    expect run_command("709 709-x-off-4th --bits 12 --input-bits 9").stdout
      .contains("\nGray: exact for 9-bit inputs\n")
    expect run_command("709 709-x-off-4th --bits 12 --input-bits 10").stdout
      .contains("\nGray: the whites differ\n")
  })
}
