// A wired shift at which nothing is held, and a word that's too small at every shift.
import server/scenarios { run_command, write_file }
import ../whites { Choice }
import ./setup { failure, negative_blue_primaries, saved_report, with_tool }

test "a wired shift is used, though a larger one would fit" with scenarios {
  with_tool(() => {
    expect run_command("2020 709 --bits 14 --input-bits 10 --shift 10")
      == saved_report("2020-to-709-shift-10")
    expect run_command("p3 709 --bits 12 --input-bits 10 --white adapt --shift 0")
      == saved_report("p3-adapted-to-709-shift-0")
    expect run_command("709 cool-tv --bits 16 --input-bits 10 --white keep --shift 12")
      == saved_report("709-to-cool-tv-shift-12")
  })
}

test "a wired shift that the command would have picked changes nothing" with scenarios {
  arguments = "p3 709 --bits 12 --white {each(Choice.all).name}"
  with_tool(() => {
    expect run_command("{arguments} --shift 10") == run_command(arguments)
  })
}

test "a word that's too small is told the size that's needed, even above 4096" with scenarios {
  with_tool(() => {
    // The white has next to no brightness, which makes the coefficients about 10^1300.
    write_file("dim", "{negative_blue_primaries}white 0.3 1/1{"0".repeat(1300)}")
    expect run_command("dim 709 --bits 4096")
      == failure(1, "the coefficients need at least 4320 bits, and --bits is 4096")
  })
}

test "a word that's too small at every shift is refused at a wired one too" with scenarios {
  with_tool(() => {
    (shift, needed) = each((0, 2), (4, 6), (4096, 4098))
    expect run_command("p3 709 --bits 1 --shift {shift}")
      == failure(1, "at a shift of {shift} the coefficients need {needed} bits, and --bits is 1")
  })
}

test "the size that such a word is told gives a report at the wired shift" with scenarios {
  with_tool(() => {
    expect run_command("2020 709 --bits 2 --shift 11")
      == failure(1, "at a shift of 11 the coefficients need 13 bits, and --bits is 2")
    expect run_command("2020 709 --bits 13 --input-bits 2 --shift 11").exit_code == 0
  })
}
