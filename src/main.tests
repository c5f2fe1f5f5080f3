// These tests run the real main on a simulated machine.
import file_details
import server/scenarios {
  CommandResult, check_all_or_nothing, main_host, read_file, read_file_bytes, run_command,
  write_file,
}

const calls = "2026-01-01 Ann\n2026-02-01 Ann\n2026-02-10 Bo\n2026-02-20 Bo\n"
const old_poster = "<svg xmlns=\"http://www.w3.org/2000/svg\"></svg>\n"

fn with_tool(scene: fn()) {
  scenarios.run(main, autostart: false, files: [("calls", calls), ("old.svg", old_poster)], scene)
}

fn refusal(exit_code: u8, message: Str) -> CommandResult {
  CommandResult { exit_code, stderr: "silence: {message}\n" }
}

const no_log = "silence: no log was named, so the keeper's is used (- reads standard input)\n"

// What a run would give if its log were the keeper's, and it named none.
fn as_keeper(named: CommandResult) -> CommandResult {
  CommandResult { ..named, stderr: no_log + named.stderr }
}

test "a log makes one poster, from a file or a pipe, printed or saved" with scenarios {
  with_tool(() => {
    printed = run_command("calls")
    expect printed.stdout.starts_with("<svg ") and printed.stdout.ends_with("</svg>\n")
    expect run_command("-", input: calls) == printed
    expect run_command("calls -o poster.svg") == CommandResult {}
    expect read_file("poster.svg") == printed.stdout
  })
}

test "the key dates the worst fracture, and --silence says what counts" with scenarios {
  with_tool(() => {
    svg = run_command("calls").stdout
    expect svg.contains(">2 Jan – 31 Jan 2026 · 30 days, sealed</text>")
    expect svg.count(">never cracked</text>") == 1
    expect run_command("calls --silence 31").stdout.count(">never cracked</text>") == 2
  })
}

test "with no log, it draws the keeper's year, and can print his log" with scenarios {
  with_tool(() => {
    invented = run_command("--title Log --seed 7")
    expect invented.stdout.contains("Letters to Ada")
    log = run_command("--print-log --seed 7").stdout
    expect as_keeper(run_command("- --title Log --seed 7", input: log)) == invented
  })
}

test "the title says whose log it is, and a seed models other faces" with scenarios {
  with_tool(() => {
    svg = run_command("calls").stdout
    expect svg.contains("<title>Where the Silence Cracked</title>")
    expect run_command("").stdout.contains("<title>The Keeper’s Final Year</title>")
    expect run_command("calls --title Calls").stdout.contains("<title>Calls</title>")
    expect run_command("calls --seed 1").stdout == svg
    expect run_command("calls --seed 2").stdout != svg
  })
}

test "a name can't add markup" with scenarios {
  with_tool(() => {
    svg = run_command("-", input: "2026-01-01 <b>&\u{1}\n").stdout
    expect svg.contains("&lt;b&gt;&amp;") and not svg.contains("<b>") and not svg.has(1)
  })
}

test "a refused run says why, and leaves the files alone" with scenarios {
  with_tool(() => {
    expect run_command("- -o old.svg", input: "2026-01-01 Ann\n2026-01-02\n")
      == refusal(1, "line 2: expected a name after the date")
    expect run_command("-") == refusal(1, "the log has no entries")
    expect run_command("x") == refusal(2, "\"x\": no such file or folder")
    expect run_command("calls -o ./calls") == refusal(2, "--out would overwrite the log")
    expect run_command("calls --silence 0").exit_code == 2
    expect run_command("calls -o nowhere/poster.svg").exit_code == 3
    expect read_file("calls") == calls and read_file("old.svg") == old_poster
  })
}

const not_a_poster = refusal(2, "--out won't overwrite what isn't a poster")

test "a slip of --out doesn't destroy the log" with scenarios {
  with_tool(() => {
    expect run_command("-o calls") == as_keeper(not_a_poster)
    expect run_command("- -o calls", input: calls) == not_a_poster
    expect run_command("- --print-log -o calls", input: "2026-05-01 Cy\n") == not_a_poster
    expect read_file("calls") == calls
  })
}

// How a file may begin. Random bytes alone would never come near a poster's start.
table Opening | text: Str {
  nothing     | ""
  poster      | "<svg"
  cut_short   | "<sv"
  capitals    | "<SVG"
  indented    | " <svg"
  marked      | "\u{feff}<svg"
  declared    | "<?xml version=\"1.0\"?><svg"
  log         | "2026-01-01 <svg"
}

test "--out replaces a file only if it's empty or begins as a poster does" (
  opening: Opening,
  rest: List<u8>,
) with scenarios {
  contents = concat([opening.text, rest])
  with_tool(() => {
    for command in ["calls", "-", "calls --print-log", "--print-log", "calls --print-story"] {
      write_file("target", contents)
      saved = run_command("{command} -o target", input: calls)
      stderr: Text = if command == "--print-log" { no_log } else { "" }
      if contents.is_empty() or contents.starts_with("<svg") {
        expect saved == CommandResult { stderr }
        expect read_file("target") == run_command(command, input: calls).stdout
      } else {
        expect saved == CommandResult { ..not_a_poster, stderr: stderr + not_a_poster.stderr }
        expect read_file_bytes("target") == contents
      }
    }
  })
}

test "--out leaves alone a file that it can't read" with scenarios {
  contents = each(old_poster, calls, "")
  with_tool(() => {
    write_file("locked", contents)
    main_host().edit_disk(disk => {
      with Fs, Disk, FileInfo, FileControl = edit disk { file_details.chmod("locked", 0o200) }
    })

    expect run_command("calls -o locked") == not_a_poster
    expect read_file("locked") == contents
  })
}

test "whatever fails, a saved poster is the old one or the new one" with scenarios {
  with_tool(() => check_all_or_nothing("calls -o old.svg"))
}

test "a friend who is called at any time of day has one sleeping face" with scenarios {
  with_tool(() => {
    log = """
      2026-03-01 9:30 AM Ann
      2026-03-08 7:15 PM Ann
      2026-03-15 7pm Ann
      2026-03-22 7:15 PM Ann
      """
    untimed = "2026-03-01 Ann\n2026-03-08 Ann\n2026-03-15 Ann\n2026-03-22 Ann\n"
    expect run_command("- --print-log", input: log) == CommandResult { stdout: untimed }
    poster = run_command("-", input: log)
    expect poster == run_command("-", input: untimed)
    expect poster.stdout.count(">never cracked</text>") == 1
  })
}

test "a friend with a column of notes has one sleeping face" with scenarios {
  with_tool(() => {
    log = "2026-03-01,Ann,\n2026-03-08,Ann,birthday\n2026-03-15,Ann,flat\n2026-03-22,Ann,\n"
    svg = run_command("-", input: log).stdout
    expect svg.count(`class="face"`) == 1 and svg.count(`class="crack"`) == 0
  })
}

test "--print-story writes the poster's facts in its place" with scenarios {
  with_tool(() => {
    log = "2026-01-05 Priya\n2026-01-10 Priya\n2026-02-10 New job\n2026-02-20 New job\n"
    stdout = """
      story 2026-01-05 to 2026-02-20
      name Priya
        staring, coats 2, silence 14
        crack 2026-01-11 to 2026-02-20, days 41, open
          stain 2026-01 Priya
          stain 2026-02 New job
      name New job
        asleep, coats 2, silence 14
      bath 2026-01 Priya
      bath 2026-02 New job

      """
    expect run_command("- --print-story", input: log) == CommandResult { stdout }
  })
}

test "a story has no line for clear water, and writes its numbers plainly" with scenarios {
  with_tool(() => {
    stdout = """
      story 0001-01-31 to 0004-02-01
      name Ann
        mended, coats 2, silence 1000
        crack 0001-02-01 to 0004-01-31, days 1095, sealed
      bath 0001-01 Ann
      bath 0004-02 Ann

      """
    expect run_command("- --print-story --silence 1000", input: "0001-01-31 Ann\n0004-02-01 Ann")
      == CommandResult { stdout }
  })
}

test "a story and a log can't both be printed" with scenarios {
  with_tool(() => {
    refused = run_command("calls --print-story --print-log")
    expect refused.exit_code == 2 and refused.stdout == ""
    expect refused.stderr.contains("can't be used together")
  })
}

// Runs the tool on a log that's piped in, with a cast.
fn run_with_cast(options: Str, cast_text: Str, log: Str) -> CommandResult {
  write_file("cast", cast_text)
  run_command("- --cast cast {options}", input: log)
}

test "a bad or unreadable cast is refused, and nothing is written" with scenarios {
  options = each("", "--print-log", "--print-story", "-o old.svg")
  with_tool(() => {
    cast_text = "name Mum\n  also Mom\n\n# again\nname MOM\n  loud\n"
    expect run_with_cast(options, cast_text, "2026-03-01 Mum\n")
      == refusal(2, "cast line 5: the cast has that spelling already")
    expect run_command("calls --cast x {options}")
      == refusal(2, "couldn't read the cast: \"x\": no such file or folder")
    expect read_file("old.svg") == old_poster
  })
}

test "--print-log doesn't apply the cast" with scenarios {
  with_tool(() => {
    log = "2026-03-01 Mom\n2026-03-02 Plumber\n2026-03-03 Mum\n"
    expect run_with_cast("--print-log", "name Mum\n  also Mom\nname Plumber\n  hidden\n", log)
      == CommandResult { stdout: log }
    expect run_with_cast("--print-log", "name Nobody", log) == CommandResult { stdout: log }
  })
}

test "a face has all of its spellings' mentions, and a name with none gets a warning"
    with scenarios {
  with_tool(() => {
    cast_text = "# family\r\n\r\nname Mum\r\n\talso MOM\r\n\talso lee,  mary\u{200e}\r\n"
      + "\tcolour #AA00ff\r\nname Granddad\r\n\tsilence 60\r\n"
    log = """
      2026-03-01 mom
      2026-03-03 Bo
      2026-03-12 Lee, Mary
      2026-03-15 Bo
      2026-03-24 MUM
      2026-03-25 Bo
      2026-03-25 Mom
      """
    stdout = """
      story 2026-03-01 to 2026-03-25
      name Mum
        asleep, coats 4, silence 14
      name Bo
        asleep, coats 3, silence 14
      bath 2026-03 Mum

      """
    expect run_with_cast("--print-story", cast_text, log)
      == CommandResult { stdout, stderr: "silence: warning: the log never mentions Granddad\n" }
  })
}

test "a cast applies to the keeper's log too" with scenarios {
  with_tool(() => {
    write_file("cast", "name Rum\nalso whisky\nalso The supply boat")
    log = run_command("--print-log").stdout
      .replace("Whisky", "Rum")
      .replace("The supply boat", "Rum")
    expect run_command("--cast cast --title Log")
      == as_keeper(run_command("- --title Log", input: log))
  })
}

test "a hidden name changes only a caption, whatever else is set" with scenarios {
  cast_text = each(
    "name Plumber\nalso Drains\nhidden",
    "name Plumber\nalso Drains\nhidden\nsilence 2\nundyed\ncolour #010203",
  )
  with_tool(() => {
    log = "{calls}2026-01-02 plumber\n2026-01-02 Drains\n"
    stdout = run_command("calls").stdout.replace("busiest name,", "busiest name on this poster,")
    expect run_with_cast("", cast_text, log) == CommandResult { stdout }
    expect run_with_cast("--only", "name Ann\nname Bo", log) == CommandResult { stdout }
  })
}

test "a hidden name's mentions still count for the story's dates" with scenarios {
  with_tool(() => {
    log = "2025-12-30 Bank\n2026-01-31 Ann\n2026-02-20 Bank\n"
    stdout = """
      story 2025-12-30 to 2026-02-20
      name Ann
        staring, coats 1, silence 14
        crack 2026-02-01 to 2026-02-20, days 20, open
      bath 2026-01 Ann

      """
    expect run_with_cast("--print-story", "name Bank\nhidden", log) == CommandResult { stdout }
    svg = run_with_cast("", "name Bank\nhidden", log).stdout
    expect svg.contains(">30 Dec 2025 – 20 Feb 2026 · 1 coat of wax · 1 crack<")
    expect not svg.contains("Bank")
  })
}

test "with no face left, nothing is written" with scenarios {
  options = each("", "--print-story", "-o old.svg")
  with_tool(() => {
    no_faces = refusal(1, "no faces are left, since every name in the log is hidden")
    log = "2026-03-01 plumber\n2026-04-01 Drains\n"
    expect run_with_cast(options, "name Plumber\n  also Drains\n  hidden\n", log) == no_faces
    expect run_with_cast("--only {options}", "", log) == no_faces
    warning = "silence: warning: the log never mentions Plummer\n"
    expect run_with_cast("--only {options}", "name Plummer", log)
      == CommandResult { ..no_faces, stderr: warning + no_faces.stderr }
    expect read_file("old.svg") == old_poster
  })
}

test "--only needs a cast" with scenarios {
  options = each("", "--print-log", "--print-story")
  with_tool(() => {
    expect run_command("calls --only {options}") == refusal(2, "--only needs a --cast (see --help)")
  })
}

test "a face's own silence says when it cracks, and so which dyes enter" with scenarios {
  with_tool(() => {
    cast_text = "name Gran\nsilence 35\nname Piano\nsilence 3\n"
    log = """
      2026-01-01 Gran
      2026-01-02 Piano
      2026-01-04 Ann
      2026-02-05 Gran
      2026-02-06 Piano
      2026-03-13 Gran
      2026-03-16 Piano
      """
    stdout = """
      story 2026-01-01 to 2026-03-16
      name Gran
        mended, coats 3, silence 35
        crack 2026-02-06 to 2026-03-12, days 35, sealed
          stain 2026-03 Piano
      name Piano
        mended, coats 3, silence 3
        crack 2026-01-03 to 2026-02-05, days 34, sealed
          stain 2026-01 Ann
          stain 2026-02 Piano
        crack 2026-02-07 to 2026-03-15, days 37, sealed
          stain 2026-02 Piano
          stain 2026-03 Piano
      name Ann
        staring, coats 1, silence 30
        crack 2026-01-05 to 2026-03-16, days 71, open
          stain 2026-02 Piano
          stain 2026-03 Piano
      bath 2026-01 Ann
      bath 2026-02 Piano
      bath 2026-03 Piano

      """
    expect run_with_cast("--print-story --silence 30", cast_text, log) == CommandResult { stdout }
  })
}

test "the key gives a face's silence only if it differs from --silence" with scenarios {
  with_tool(() => {
    svg = run_with_cast("", "name Ann\nsilence 35", calls).stdout
    expect svg.count(">cracks at ") == 1 and svg.contains(">cracks at 35 days of silence<")
    expect svg.contains("a silence of 14 days or more, unless a name has its own below.")
    expect run_with_cast("--silence 35", "name Ann\nsilence 35", calls)
      == run_command("calls --silence 35")
  })
}

test "a cast makes an unfair story fair" with scenarios {
  with_tool(() => {
    cast_text = """
      name Gran
        also Grandma
        silence 35
      name Sam
        undyed
      name New job
        colour #c8402a
      name Plumber
        hidden
      """
    log = """
      2026-01-01 Sam
      2026-01-02 Gran
      2026-01-05 Priya
      2026-01-10 Priya
      2026-01-12 Sam
      2026-01-15 Plumber
      2026-01-24 Sam
      2026-02-01 Grandma
      2026-02-05 Sam
      2026-02-10 New job
      2026-02-16 Sam
      2026-02-20 New job
      2026-02-27 Sam
      2026-03-02 Gran
      2026-03-04 New job
      """
    stdout = """
      story 2026-01-01 to 2026-03-04
      name Sam
        asleep, coats 6, silence 14
      name Gran
        asleep, coats 3, silence 35
      name Priya
        staring, coats 2, silence 14
        crack 2026-01-11 to 2026-03-04, days 53, open
          stain 2026-01 Priya
          stain 2026-02 New job
          stain 2026-03 New job
      name New job
        asleep, coats 3, silence 14
      bath 2026-01 Priya
      bath 2026-02 New job
      bath 2026-03 New job

      """
    expect run_with_cast("--print-story", cast_text, log) == CommandResult { stdout }
  })
}

test "a month with only undyed and hidden names is clear water" with scenarios {
  with_tool(() => {
    cast_text = "name Sam\n  undyed\n  silence 40\nname Ann\nname Bo\n"
    log = """
      2025-12-30 Bank
      2026-01-10 Ann
      2026-01-20 Bank
      2026-02-01 Sam
      2026-03-05 Bo
      2026-03-06 Sam
      2026-03-07 Sam
      2026-04-02 Bank
      """
    stdout = """
      story 2025-12-30 to 2026-04-02
      name Ann
        staring, coats 1, silence 14
        crack 2026-01-11 to 2026-04-02, days 82, open
          stain 2026-01 Ann
          stain 2026-03 Bo
      name Sam
        asleep, coats 3, silence 40
      name Bo
        staring, coats 1, silence 14
        crack 2026-03-06 to 2026-04-02, days 28, open
          stain 2026-03 Bo
      bath 2026-01 Ann
      bath 2026-03 Bo

      """
    expect run_with_cast("--print-story --only", cast_text, log) == CommandResult { stdout }
  })
}

test "undyed names are marked and keep their cracks, even if no month has a dye" with scenarios {
  with_tool(() => {
    svg = run_with_cast("", "name Ann\nundyed\nname Bo\nundyed\nsilence 1", calls).stdout
    expect svg.count(`class="crack"`) == 3 and svg.count(`class="bath"`) == 0
    expect svg.contains(">undyed<") and svg.contains(">undyed · cracks at 1 day of silence<")
    expect svg.contains("its busiest name that isn’t undyed, and stains")
  })
}

test "a name has the colour that the cast gives it, and no other name does" with scenarios {
  with_tool(() => {
    verdigris = "#12867c"  // Ann's, without a cast.
    plain = run_command("calls").stdout
    expect run_with_cast("", "name Ann\ncolour #C8402a\nname Bo\ncolour #c22b2e", calls).stdout
      == plain.replace(verdigris, "#c8402a")
    expect run_with_cast("", "name Bo\ncolour {verdigris}", calls).stdout
      == plain.replace(verdigris, "swap").replace("#c22b2e", verdigris).replace("swap", "#c22b2e")
    for faceless in ["name Bo\nhidden", "name Nobody"] {
      svg = run_with_cast("", "{faceless}\ncolour {verdigris}", calls).stdout
      expect svg.contains("Ann") and not svg.contains(verdigris)
    }
  })
}

test "Mum gets no red that's like the cast's, unless the cast gives it to her" with scenarios {
  with_tool(() => {
    madder = "#c22b2e"
    log = "2026-01-01 Ann\n2026-02-01 Mum\n2026-03-01 New job\n"
    expect run_command("-", input: log).stdout.contains(madder)
    for setting in ["", "hidden"] {
      svg = run_with_cast("", "name New job\ncolour #c8402a\n{setting}", log).stdout
      expect svg.contains("Mum") and not svg.contains(madder)
    }

    both = run_with_cast("", "name New job\ncolour #c8402a\nname Mum\ncolour {madder}", log)
    expect both.stdout.contains("#c8402a") and both.stdout.contains(madder) and both.stderr == ""
  })
}

const three_years = """
  2026-11-02 Plumber
  2026-11-10 Bo
  2026-12-01 Ann
  2026-12-28 Ann
  2027-01-04 Ann
  2027-01-15 Ann
  2027-11-20 New job
  2027-12-05 New job
  2027-12-27 New job
  2028-01-03 New job
  2028-01-10 Cy
  2028-01-12 New job
  """

test "a year has its own faces, coats and baths, and a later mention seals nothing" with scenarios {
  with_tool(() => {
    stdout = """
      story 2027-01-01 to 2027-12-31
      name Ann
        staring, coats 2, silence 14
        crack 2027-01-16 to 2027-12-31, days 350, open
          stain 2027-01 Ann
          stain 2027-11 New job
          stain 2027-12 New job
      name New job
        mended, coats 3, silence 14
        crack 2027-11-21 to 2027-12-04, days 14, sealed
          stain 2027-12 New job
        crack 2027-12-06 to 2027-12-26, days 21, sealed
          stain 2027-12 New job
      bath 2027-01 Ann
      bath 2027-11 New job
      bath 2027-12 New job

      """
    expect run_command("- --print-story --year 2027", input: three_years)
      == CommandResult { stdout }
  })
}

test "a year's story never starts before the log" with scenarios {
  with_tool(() => {
    stdout = """
      story 2026-11-02 to 2026-12-31
      name Plumber
        staring, coats 1, silence 14
        crack 2026-11-03 to 2026-12-31, days 59, open
          stain 2026-11 Bo
          stain 2026-12 Ann
      name Bo
        staring, coats 1, silence 14
        crack 2026-11-11 to 2026-12-31, days 51, open
          stain 2026-11 Bo
          stain 2026-12 Ann
      name Ann
        mended, coats 2, silence 14
        crack 2026-12-02 to 2026-12-27, days 26, sealed
          stain 2026-12 Ann
      bath 2026-11 Bo
      bath 2026-12 Ann

      """
    expect run_command("- --print-story --year 2026", input: three_years)
      == CommandResult { stdout }
  })
}

test "a year's story never ends after the log" with scenarios {
  with_tool(() => {
    stdout = """
      story 2028-01-01 to 2028-01-12
      name New job
        asleep, coats 2, silence 14
      name Cy
        asleep, coats 1, silence 14
      bath 2028-01 New job

      """
    expect run_command("- --print-story --year 2028", input: three_years)
      == CommandResult { stdout }
  })
}

test "a year's faces have the whole log's order and spellings" with scenarios {
  with_tool(() => {
    log = """
      2026-12-29 Zed
      2026-12-30 Ann
      2027-01-02 ANN
      2027-01-05 ann
      2027-01-03 zed
      2027-01-05 zed
      """
    stdout = """
      story 2027-01-01 to 2027-01-05
      name Zed
        asleep, coats 2, silence 14
      name Ann
        asleep, coats 2, silence 14
      bath 2027-01 Ann

      """
    expect run_command("- --print-story --year 2027", input: log) == CommandResult { stdout }
  })
}

test "a cast applies to a year, and a name from another year gets no warning" with scenarios {
  with_tool(() => {
    cast_text = """
      name Gran
        also Grandma
        silence 35
      name Sam
        undyed
      name Plumber
        hidden
      name Book club
      """
    log = """
      2026-10-01 Book club
      2026-12-20 Grandma
      2026-12-30 Sam
      2027-01-02 Sam
      2027-01-10 Sam
      2027-01-18 Gran
      2027-01-20 Sam
      2027-02-01 Sam
      2027-02-10 Sam
      2027-02-25 Plumber
      """
    stdout = """
      story 2027-01-01 to 2027-02-25
      name Gran
        staring, coats 1, silence 35
        crack 2027-01-19 to 2027-02-25, days 38, open
      name Sam
        staring, coats 5, silence 14
        crack 2027-02-11 to 2027-02-25, days 15, open
      bath 2027-01 Gran

      """
    expect run_with_cast("--print-story --year 2027", cast_text, log) == CommandResult { stdout }
    expect run_with_cast("--print-story --year 2027", "{cast_text}\nname Di", log)
      == CommandResult { stdout, stderr: "silence: warning: the log never mentions Di\n" }
  })
}

test "a year with no mentions, or only hidden ones, has no faces" with scenarios {
  options = each("", "--print-story", "-o old.svg")
  year = each("0000", "2025", "2027", "2028", "9999")
  with_tool(() => {
    no_faces = refusal(1, "no faces are left, since {year} has no mentions, or only hidden ones")
    log = "2026-03-01 Ann\n2027-03-01 Bo\n"
    if year != "2027" {
      expect run_command("- --year {year} {options}", input: log) == no_faces
    }

    expect run_with_cast("--year {year} {options}", "name Bo\nhidden", "{log}2029-03-01 Ann")
      == no_faces
    expect read_file("old.svg") == old_poster
  })
}

test "a year is four digits" with scenarios {
  options = each("", "--print-log")
  year = each("27", "", "02027", "20270", "+027", "+2027", "-027", "2_27", "20x7", "２０２７", "٢٧")
  with_tool(() => {
    expect run_command("- --year={year} {options}", input: "2027-03-01 Bo\n")
      == refusal(2, "--year must be four digits, such as 2027 (see --help)")
  })
}

test "--print-log prints the whole log, whatever the year" with scenarios {
  year = each("2027", "1999")
  with_tool(() => {
    log = "2026-03-01 Ann\n2027-03-01 Bo\n2028-03-01 Cy\n"
    expect run_command("- --year {year} --print-log", input: log) == CommandResult { stdout: log }
  })
}

test "a log within one year has the same poster with that year, and so does the keeper's"
    with scenarios {
  with_tool(() => {
    expect run_command("calls --year 2026") == run_command("calls")
    year = run_command("--print-log").stdout.first_bytes(4)
    expect run_command("--year {year}") == run_command("")
    expect run_command("--year 2027")
      == as_keeper(refusal(1, "no faces are left, since 2027 has no mentions, or only hidden ones"))
  })
}

test "a song with a start and an end time has one sleeping face" with scenarios {
  with_tool(() => {
    log = """
      date,start,end,song
      2026-03-01,9:30,10:30,Clair de lune
      2026-03-11,18:00,18:45,Clair de lune
      2026-03-21,9:30,10:15,Clair de lune
      """
    stdout = """
      story 2026-03-01 to 2026-03-21
      name Clair de lune
        asleep, coats 3, silence 14
      bath 2026-03 Clair de lune

      """
    expect run_command("- --print-story", input: log) == CommandResult { stdout }
  })
}

test "a second cast is refused, so it can't show who the first one hid" with scenarios {
  with_tool(() => {
    write_file("private", "name Plumber\n  hidden\n")
    write_file("family", "name Ann\n  silence 30\n")
    log = "2026-03-01 Plumber\n2026-03-03 Ann\n"
    expect run_command("- --print-story --cast private --cast family", input: log)
      == refusal(2, "--cast was given twice (see --help)")
  })
}

// The options that --help lists with a value after them, or those that it lists with none.
fn listed_options(has_value: Bool) -> List<Text> {
  run_command("--help").stdout.lines().filter_map(line => {
    if not line.starts_with("  -") or line.contains("--help") { return none }
    (name, value) = "--{try line.trim().cut_text("  ").0.cut_text("--").1}".cut(' ')
    if (value is not none) == has_value { "{name}" } else { none }
  })
}

test "any option that takes a value is refused if it's given twice" with scenarios {
  second = each("2026", "2027")
  with_tool(() => {
    // These suit every option, as a file, a number or a title.
    write_file("2026", "")
    write_file("2027", "")
    options = listed_options(has_value: true)
    expect options.size >= 6
    for option in options {
      expect run_command("{option} 2026 calls {option}={second}")
        == refusal(2, "{option} was given twice (see --help)")
    }

    expect run_command("calls -o 2026 --out {second}")
      == refusal(2, "--out was given twice (see --help)")
    expect read_file("2026") == "" and read_file("2027") == ""
  })
}

test "an option that takes no value may be repeated" with scenarios {
  with_tool(() => {
    options = listed_options(has_value: false)
    expect options.size >= 3
    for option in options {
      once = run_with_cast(option, "name Ann", calls)
      expect once.exit_code == 0 and run_with_cast("{option} {option}", "name Ann", calls) == once
    }
  })
}

test "a curly apostrophe or an emoji's selector doesn't split a friend" with scenarios {
  with_tool(() => {
    log = """
      2026-03-01 O'Neil
      2026-03-02 Mum ❤\u{fe0f}
      2026-03-11 O’Neil
      2026-03-12 Mum ❤
      2026-03-13 ONeil
      2026-03-20 mum ❤\u{fe0e}
      2026-03-21 O'Neil
      """
    stdout = """
      story 2026-03-01 to 2026-03-21
      name O'Neil
        asleep, coats 3, silence 14
      name Mum ❤\u{fe0f}
        asleep, coats 3, silence 14
      name ONeil
        asleep, coats 1, silence 14
      bath 2026-03 O'Neil

      """
    expect run_command("- --print-story", input: log) == CommandResult { stdout }
  })
}

test "a cast finds a name whichever apostrophe it has" with scenarios {
  with_tool(() => {
    cast_text = "name O'Neil\n  hidden\nname Gran’s garden\n  silence 30\n"
    log = """
      2026-03-01 O’Neil
      2026-03-02 Gran's garden
      2026-03-03 o‘neil
      2026-03-04 O'Neil
      2026-03-20 GRAN‘S GARDEN
      """
    stdout = """
      story 2026-03-01 to 2026-03-20
      name Gran’s garden
        asleep, coats 2, silence 30
      bath 2026-03 Gran’s garden

      """
    expect run_with_cast("--print-story", cast_text, log) == CommandResult { stdout }
  })
}

test "two songs with a long beginning in common can be told apart on paper" with scenarios {
  with_tool(() => {
    log = """
      2026-03-01 Bach, Well-Tempered Clavier, Prelude in C
      2026-03-02 Bach, Well-Tempered Clavier, Prelude in D
      2026-04-20 Bach, Well-Tempered Clavier, Prelude in D
      2026-04-21 Clair de lune
      """
    expect run_command("- -o songs.svg", input: log) == CommandResult {}
    svg = read_file("songs.svg") else ""

    // Each is printed once under its face, and once in the key.
    expect svg.count("Prelude in C</text>") == 2 and svg.count("Prelude in D</text>") == 2
    expect svg.count(">Bach, Well-Tempered Cla…</text>") == 1  // This is in the row of baths.
  })
}

test "piping a log in without its - gets a word of warning" with scenarios {
  with_tool(() => {
    expect run_command("-o calls.svg", input: "2026-03-01 Ann\n2026-03-08 Bo\n")
      == CommandResult { stderr: no_log }
    expect read_file("calls.svg") == run_command("").stdout
  })
}

test "whenever the keeper's log is used, one line says so, and nothing else changes"
    with scenarios {
  output = each("", "--print-log", "--print-story")
  options =
    each("", "-o old.svg", "-o calls", "-o nowhere/poster.svg", "--cast cast", "--year 2027")
  with_tool(() => {
    write_file("cast", "name Nobody")
    write_file("keeper", run_command("--print-log").stdout)
    invented = run_command("--title Log {output} {options}", input: "not a log")
    write_file("old.svg", old_poster)
    named = run_command("keeper --title Log {output} {options}")
    expect invented == as_keeper(named) and not named.stderr.contains("no log")
  })
}
