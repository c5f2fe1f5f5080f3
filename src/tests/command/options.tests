// Which options are refused, such as those that clash, are badly formed or are repeated.
import server/scenarios { read_file, run_command, write_file }
import /src/main { calls, refusal, run_with_cast, with_tool }

test "a story and a log can't both be printed" with scenarios {
  with_tool(() => {
    refused = run_command("calls --print-story --print-log")
    expect refused.exit_code == 2 and refused.stdout == ""
    expect refused.stderr.contains("can't be used together")
  })
}

test "--only needs a cast" with scenarios {
  options = each("", "--print-log", "--print-story")
  with_tool(() => {
    expect run_command("calls --only {options}") == refusal(2, "--only needs a --cast (see --help)")
  })
}

test "a year is four digits" with scenarios {
  options = each("", "--print-log")
  year = each("27", "", "02027", "20270", "+027", "+2027", "-027", "2_27", "20x7", "２０２７", "٢٧")
  with_tool(() => {
    expect run_command("- --year={year} {options}", input: "2027-03-01 Bo\n")
      == refusal(2, "--year must be four digits, such as 2027 (see --help)")
  })
}

test "a second cast is refused, so it can't show who the first one hid" with scenarios {
  with_tool(() => {
    write_file("private", "name Plumber\n  hidden\n")
    write_file("family", "name Ann\n  silence 30\n")
    log = "2026-03-01 Plumber\n2026-03-03 Ann\n"
    expect run_command("- --print-story --cast private --cast family", input: log)
      == refusal(2, "--cast was given twice (see --help)")
  })
}

// The options that --help lists with a value after them, or those that it lists with none.
fn listed_options(has_value: Bool) -> List<Text> {
  run_command("--help").stdout.lines().filter_map(line => {
    if not line.starts_with("  -") or line.contains("--help") { return none }
    (name, value) = "--{try line.trim().cut_text("  ").0.cut_text("--").1}".cut(' ')
    if (value is not none) == has_value { "{name}" } else { none }
  })
}

test "any option that takes a value is refused if it's given twice" with scenarios {
  second = each("2026", "2027")
  with_tool(() => {
    // These suit every option, as a file, a number or a title.
    write_file("2026", "")
    write_file("2027", "")
    options = listed_options(has_value: true)
    expect options.size >= 6
    for option in options {
      expect run_command("{option} 2026 calls {option}={second}")
        == refusal(2, "{option} was given twice (see --help)")
    }

    expect run_command("calls -o 2026 --out {second}")
      == refusal(2, "--out was given twice (see --help)")
    expect read_file("2026") == "" and read_file("2027") == ""
  })
}

test "an option that takes no value may be repeated" with scenarios {
  with_tool(() => {
    options = listed_options(has_value: false)
    expect options.size >= 3
    for option in options {
      once = run_with_cast(option, "name Ann", calls)
      expect once.exit_code == 0 and run_with_cast("{option} {option}", "name Ann", calls) == once
    }
  })
}
