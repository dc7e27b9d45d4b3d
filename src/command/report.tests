// What a report says, from end to end, and how it's printed.
import server/scenarios { run_command, start_command }
import ./setup { saved_report, with_tool }

test "the whole report" with scenarios {
  with_tool(() => {
    expect run_command("2020 709 --bits 12 --input-bits 10") == saved_report("2020-to-709")
  })
}

test "the report says when every color can be shown" with scenarios {
  with_tool(() => {
    expect run_command("709 2020 --bits 12").stdout.ends_with("that the target can't show: none\n")
  })
}

test "the report says when the coefficients are exact" with scenarios {
  with_tool(() => {
    expect run_command("709 709 --bits 12").stdout
      .contains("at most 0.5 output codes\n  The coefficients are exact, and add nothing to it.\n")

    // With no shift, nothing is rounded at all.
    expect run_command("709 709 --bits 2").stdout.contains("at most 0 output codes\n")
  })
}

test "inputs may have 4096 bits, and the accumulator more" with scenarios {
  with_tool(() => {
    expect run_command("709 709 --bits 2 --input-bits 4096")
      == saved_report("709-to-709-widest-inputs")
  })
}

test "a reader that goes away ends the tool with 141" with scenarios {
  with_tool(() => {
    process = start_command("709 2020 --bits 12")
    process.close_output()
    expect process.wait_for_exit(1m) == 141
  })
}
