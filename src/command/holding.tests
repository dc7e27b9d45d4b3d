// Coefficients that are too large at a wired shift: what's reported, and what's refused.
import server/scenarios { run_command, write_file }
import ../whites { Choice }
import ./setup { bt709_primaries, failure, saved_report, with_tool }

test "a coefficient that's too large is held, and the report is about what's printed"
    with scenarios {
  with_tool(() => {
    write_file("709-xy-off-4th", "{bt709_primaries}white 0.3128 0.3291\n")
    expect run_command("709 709-xy-off-4th --bits 12 --input-bits 10 --shift 11")
      == saved_report("709-to-709-xy-off-4th-held")
    expect run_command("709 709-xy-off-4th --bits 12 --input-bits 10 --white fit --shift 11")
      == saved_report("709-fitted-to-709-xy-off-4th-held")
    expect run_command("p3 709 --bits 8 --input-bits 8 --shift 10")
      == saved_report("p3-to-709-held")
  })
}

test "a tint from holding isn't blamed on the whites alone" with scenarios {
  with_tool(() => {
    expect run_command("2020 709-xy-off-5th --bits 12 --input-bits 10 --shift 11")
      == saved_report("2020-to-709-xy-off-5th-held")

    unheld = run_command("2020 709-xy-off-5th --bits 13 --input-bits 10 --shift 11").stdout
    expect unheld.contains("\nGray: exact\n") and not unheld.contains("held")
  })
}

test "a shared white's coefficients are held if their row keeps its sum" with scenarios {
  with_tool(() => {
    write_file("balanced-source", "red 0.8 0.2\ngreen 0.4 0.5\nblue -0.1 0.2\nwhite 0.3 0.3\n")
    write_file("balanced-target", "red 0.7 0.4\ngreen 0.2 0.6\nblue 0.3 0\nwhite 0.3 0.3\n")
    run = run_command("balanced-source balanced-target --bits 4 --shift 2")
    expect run == saved_report("balanced-held")
    expect run.stdout.contains(
      ">> 2\n  Held at 7 in place of 11: red out, red in\n"
        + "  Held at -8 in place of -12: red out, blue in\n\nGray: exact\n"
    )
  })
}

test "a shift is refused if holding would change a gray that has to be kept" with scenarios {
  arguments = each(
    "2020 709 --white {each(Choice.all).name}",
    "709 709 --input-bits 11 --white {each(Choice.all).name}",
    "709 709-xy-off-5th --input-bits 11 --white adapt",
    "p3 709 --white adapt",
  )

  with_tool(() => {
    expect run_command("{arguments} --bits 12 --shift 11") == failure(
      1,
      "at a shift of 11 the coefficients need 13 bits, and holding them to 12 would change gray",
    )
    expect run_command("{arguments} --bits 13 --shift 11").stdout.contains("\nGray: exact\n")
  })
}

test "a shift isn't refused over grays that are too large for the inputs" with scenarios {
  options = "--bits 12 --input-bits 10 --shift 11"
  choice = each(Choice.all)
  with_tool(() => {
    expect run_command("709 709 {options} --white {choice.name}") == saved_report("709-to-709-held")
    expect run_command("709 709-xy-off-5th {options} --white adapt")
      == saved_report("709-adapted-to-709-xy-off-5th-held")
  })
}

test "with fit, a shift is refused if holding would clip gray at either end" with scenarios {
  with_tool(() => {
    // Red's row would be 127 -128 0.
    expect run_command("p3 709 --bits 8 --white fit --shift 10") == failure(
      1,
      "at a shift of 10 the coefficients need 12 bits, and holding them to 8 would clip gray",
    )

    // Red's row would be 7 6 -8, where 4 stands for 1.
    write_file("overdriven-source", "red 0.7 0.1\ngreen 0.3 0.6\nblue 0.1 -0.1\nwhite 0.3 0.35\n")
    write_file("overdriven-target", "red 0.5 0.5\ngreen 0.2 0.8\nblue 0.3 0.2\nwhite 0.3 0.3\n")
    expect run_command("overdriven-source overdriven-target --bits 4 --white fit --shift 2")
      == failure(
        1,
        "at a shift of 2 the coefficients need 5 bits, and holding them to 4 would clip gray",
      )
  })
}

test "with fit, that refusal goes by the rows' sums, though no valid gray would clip"
    with scenarios {
  with_tool(() => {
    // Red's row adds up to -1, where 1024 stands for 1, so it takes both valid grays to 0.
    expect run_command("p3 709 --bits 8 --input-bits 1 --white fit --shift 10") == failure(
      1,
      "at a shift of 10 the coefficients need 12 bits, and holding them to 8 would clip gray",
    )
  })
}

test "with fit, held rows that all add up to 0 give white no coordinates" with scenarios {
  with_tool(() => {
    write_file("goes-black", "red 0.8 0.4\ngreen 0.2 0.6\nblue 0.2 0.1\nwhite 0.3 0.35\n")
    run = run_command("goes-black 709 --bits 2 --white fit --shift 10")
    expect run == saved_report("goes-black-fitted-to-709-held")

    report = run.stdout
    expect report.contains("\n  The integer matrix turns white to black, which has no x or y.\n\n")
    expect report.contains(
      "\n  The rows add up to 0, 0 and 0, where 1024 stands for 1.\n  With nothing held, "
    )
  })
}
