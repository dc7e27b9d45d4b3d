// Which command lines are taken, and what an option is if it's left out or repeated.
import server/scenarios { run_command }
import ../word { WordSize }
import ./setup { failure, saved_report, with_no_files, with_tool }

test "inputs are as wide as the word, unless the user says otherwise" with scenarios {
  with_tool(() => {
    expect run_command("2020 709 --bits 9") == run_command("2020 709 --bits 9 --input-bits 9")
    expect run_command("2020 709 --bits 9 --input-bits 0").exit_code == 2
  })
}

test "the last of a repeated option wins, and the earlier values aren't checked" with scenarios {
  earlier = each("--bits 0", "--input-bits ten", "--shift 5000", "--white fit", "--white bradford")
  options = "--bits 12 --input-bits 10 --shift 0 --white adapt"
  with_tool(() => {
    expect run_command("p3 709 {earlier} {options}") == saved_report("p3-adapted-to-709-shift-0")
  })
}

test "several options may be repeated at once" with scenarios {
  with_tool(() => {
    expect run_command("709 2020 --bits 0 --shift 5000 --bits 12 --input-bits 10 --shift 10")
      == saved_report("709-to-2020-shift-10")
  })
}

test "a word size that won't do is refused" with scenarios {
  with_tool(() => {
    expect run_command("2020 709 --bits 2")
      == failure(1, "the coefficients need at least 3 bits, and --bits is 2")
    expect run_command("2020 709 {each("", "--bits 0", "--bits -3", "--bits 1.5")}").exit_code == 2
  })
}

test "a negative size isn't told that 0 would do" with scenarios {
  with_tool(() => {
    expect run_command("2020 709 --bits -1") == failure(2, "--bits must be 1 to 4096 (see --help)")
  })
}

test "a word that's larger than 4096 bits is refused" with scenarios {
  option = each("--bits", "--input-bits")
  size = each("4097", "4294967295", "99999999999999999999")
  with_tool(() => {
    expect run_command("709 2020 --bits 12 {option} {size}")
      == failure(2, "{option} must be 1 to 4096 (see --help)")
  })
}

test "a size is taken just if it's in the range that a refusal names" (drawn: i128) with scenarios {
  option = each("--bits", "--input-bits")
  size = each(drawn, 0, 1, 4096, 4097, 4294967295, 4294967296, 1 << 63, -(1 << 64))
  message = if 1 <= size <= 4096 {
    "gone: no such file or folder"
  } else {
    "{option} must be 1 to 4096 (see --help)"
  }

  // With no files, a size that's taken isn't worked on, however large it is.
  with_no_files(() => {
    expect run_command("gone gone --bits 12 {option} {size}") == failure(2, message)
  })
}

test "any size that's taken gets a whole report" (bits: WordSize, input_bits: WordSize)
    with scenarios {
  with_tool(() => {
    run = run_command("709 2020 --bits {bits} --input-bits {input_bits}")
    if bits == 1 {
      expect run == failure(1, "the coefficients need at least 2 bits, and --bits is 1")
    } else {
      expect run.exit_code == 0 and run.stdout.ends_with("that the target can't show: none\n")
    }
  })
}

test "a shift is taken just if it's from 0 to 4096" (drawn: i128) with scenarios {
  shift = each(drawn, -1, 0, 4096, 4097, 1 << 63, -(1 << 64))
  message = if 0 <= shift <= 4096 {
    "gone: no such file or folder"
  } else {
    "--shift must be 0 to 4096 (see --help)"
  }

  with_no_files(() => {
    expect run_command("gone gone --bits 12 --shift {shift}") == failure(2, message)
  })
}

test "a shift that isn't a whole number is a bad command line" with scenarios {
  with_tool(() => {
    expect run_command("2020 709 --bits 12 --shift {each("ten", "1.5")}")
      == failure(2, "--shift has to be an integer (see --help)")
  })
}

test "any other word for --white is a bad command line" with scenarios {
  with_tool(() => {
    expect run_command("709 cool-tv --bits 12 --white {each("bradford", "Keep", "ad")}")
      == failure(2, "--white has to be one of keep, adapt, fit (see --help)")
  })
}
