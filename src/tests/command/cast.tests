// What --cast and --only do, setting by setting.
import server/scenarios { CommandResult, read_file, run_command }
import /src/main { calls, old_poster, refusal, run_with_cast, with_tool }

test "a cast makes an unfair story fair" with scenarios {
  with_tool(() => {
    cast_text = """
      name Gran
        also Grandma
        silence 35
      name Sam
        undyed
      name New job
        colour #c8402a
      name Plumber
        hidden
      """
    log = """
      2026-01-01 Sam
      2026-01-02 Gran
      2026-01-05 Priya
      2026-01-10 Priya
      2026-01-12 Sam
      2026-01-15 Plumber
      2026-01-24 Sam
      2026-02-01 Grandma
      2026-02-05 Sam
      2026-02-10 New job
      2026-02-16 Sam
      2026-02-20 New job
      2026-02-27 Sam
      2026-03-02 Gran
      2026-03-04 New job
      """
    stdout = """
      story 2026-01-01 to 2026-03-04
      name Sam
        asleep, coats 6, silence 14
      name Gran
        asleep, coats 3, silence 35
      name Priya
        staring, coats 2, silence 14
        crack 2026-01-11 to 2026-03-04, days 53, open
          stain 2026-01 Priya
          stain 2026-02 New job
          stain 2026-03 New job
      name New job
        asleep, coats 3, silence 14
      bath 2026-01 Priya
      bath 2026-02 New job
      bath 2026-03 New job

      """
    expect run_with_cast("--print-story", cast_text, log) == CommandResult { stdout }
  })
}

test "a bad or unreadable cast is refused, and nothing is written" with scenarios {
  options = each("", "--print-log", "--print-story", "-o old.svg")
  with_tool(() => {
    cast_text = "name Mum\n  also Mom\n\n# again\nname MOM\n  loud\n"
    expect run_with_cast(options, cast_text, "2026-03-01 Mum\n")
      == refusal(2, "cast line 5: the cast has that spelling already")
    expect run_command("calls --cast x {options}")
      == refusal(2, "couldn't read the cast: \"x\": no such file or folder")
    expect read_file("old.svg") == old_poster
  })
}

test "a bad cast is reported before a bad log" with scenarios {
  with_tool(() => {
    expect run_with_cast("", "name Ann\n  silence 30\n  silence 40\n", "soon Ann\n")
      == refusal(2, "cast line 3: this name has that setting already")
  })
}

test "--print-log doesn't apply the cast" with scenarios {
  with_tool(() => {
    log = "2026-03-01 Mom\n2026-03-02 Plumber\n2026-03-03 Mum\n"
    expect run_with_cast("--print-log", "name Mum\n  also Mom\nname Plumber\n  hidden\n", log)
      == CommandResult { stdout: log }
    expect run_with_cast("--print-log", "name Nobody", log) == CommandResult { stdout: log }
  })
}

test "a face has all of its spellings' mentions, and a name with none gets a warning"
    with scenarios {
  with_tool(() => {
    cast_text = "# family\r\n\r\nname Mum\r\n\talso MOM\r\n\talso lee,  mary\u{200e}\r\n"
      + "\tcolour #AA00ff\r\nname Granddad\r\n\tsilence 60\r\n"
    log = """
      2026-03-01 mom
      2026-03-03 Bo
      2026-03-12 Lee, Mary
      2026-03-15 Bo
      2026-03-24 MUM
      2026-03-25 Bo
      2026-03-25 Mom
      """
    stdout = """
      story 2026-03-01 to 2026-03-25
      name Mum
        asleep, coats 4, silence 14
      name Bo
        asleep, coats 3, silence 14
      bath 2026-03 Mum

      """
    expect run_with_cast("--print-story", cast_text, log)
      == CommandResult { stdout, stderr: "silence: warning: the log never mentions Granddad\n" }
  })
}

test "a cast finds a name whichever apostrophe it has" with scenarios {
  with_tool(() => {
    cast_text = "name O'Neil\n  hidden\nname Gran’s garden\n  silence 30\n"
    log = """
      2026-03-01 O’Neil
      2026-03-02 Gran's garden
      2026-03-03 o‘neil
      2026-03-04 O'Neil
      2026-03-20 GRAN‘S GARDEN
      """
    stdout = """
      story 2026-03-01 to 2026-03-20
      name Gran’s garden
        asleep, coats 2, silence 30
      bath 2026-03 Gran’s garden

      """
    expect run_with_cast("--print-story", cast_text, log) == CommandResult { stdout }
  })
}

test "a face's own silence says when it cracks, and so which dyes enter" with scenarios {
  with_tool(() => {
    cast_text = "name Gran\nsilence 35\nname Piano\nsilence 3\n"
    log = """
      2026-01-01 Gran
      2026-01-02 Piano
      2026-01-04 Ann
      2026-02-05 Gran
      2026-02-06 Piano
      2026-03-13 Gran
      2026-03-16 Piano
      """
    stdout = """
      story 2026-01-01 to 2026-03-16
      name Gran
        mended, coats 3, silence 35
        crack 2026-02-06 to 2026-03-12, days 35, sealed
          stain 2026-03 Piano
      name Piano
        mended, coats 3, silence 3
        crack 2026-01-03 to 2026-02-05, days 34, sealed
          stain 2026-01 Ann
          stain 2026-02 Piano
        crack 2026-02-07 to 2026-03-15, days 37, sealed
          stain 2026-02 Piano
          stain 2026-03 Piano
      name Ann
        staring, coats 1, silence 30
        crack 2026-01-05 to 2026-03-16, days 71, open
          stain 2026-02 Piano
          stain 2026-03 Piano
      bath 2026-01 Ann
      bath 2026-02 Piano
      bath 2026-03 Piano

      """
    expect run_with_cast("--print-story --silence 30", cast_text, log) == CommandResult { stdout }
  })
}

test "the key gives a face's silence only if it differs from --silence" with scenarios {
  with_tool(() => {
    svg = run_with_cast("", "name Ann\nsilence 35", calls).stdout
    expect svg.count(">cracks at ") == 1 and svg.contains(">cracks at 35 days of silence<")
    expect svg.contains("a silence of 14 days or more, unless a name has its own below.")
    expect run_with_cast("--silence 35", "name Ann\nsilence 35", calls)
      == run_command("calls --silence 35")
  })
}

test "a month with only undyed and hidden names is clear water" with scenarios {
  with_tool(() => {
    cast_text = "name Sam\n  undyed\n  silence 40\nname Ann\nname Bo\n"
    log = """
      2025-12-30 Bank
      2026-01-10 Ann
      2026-01-20 Bank
      2026-02-01 Sam
      2026-03-05 Bo
      2026-03-06 Sam
      2026-03-07 Sam
      2026-04-02 Bank
      """
    stdout = """
      story 2025-12-30 to 2026-04-02
      name Ann
        staring, coats 1, silence 14
        crack 2026-01-11 to 2026-04-02, days 82, open
          stain 2026-01 Ann
          stain 2026-03 Bo
      name Sam
        asleep, coats 3, silence 40
      name Bo
        staring, coats 1, silence 14
        crack 2026-03-06 to 2026-04-02, days 28, open
          stain 2026-03 Bo
      bath 2026-01 Ann
      bath 2026-03 Bo

      """
    expect run_with_cast("--print-story --only", cast_text, log) == CommandResult { stdout }
  })
}

test "undyed names are marked and keep their cracks, even if no month has a dye" with scenarios {
  with_tool(() => {
    svg = run_with_cast("", "name Ann\nundyed\nname Bo\nundyed\nsilence 1", calls).stdout
    expect svg.count(`class="crack"`) == 3 and svg.count(`class="bath"`) == 0
    expect svg.contains(">undyed<") and svg.contains(">undyed · cracks at 1 day of silence<")
    expect svg.contains("its busiest name that isn’t undyed, and stains")
  })
}

test "a name has the colour that the cast gives it, and no other name does" with scenarios {
  with_tool(() => {
    verdigris = "#12867c"  // Ann's, without a cast.
    plain = run_command("calls").stdout
    expect run_with_cast("", "name Ann\ncolour #C8402a\nname Bo\ncolour #c22b2e", calls).stdout
      == plain.replace(verdigris, "#c8402a")
    expect run_with_cast("", "name Bo\ncolour {verdigris}", calls).stdout
      == plain.replace(verdigris, "swap").replace("#c22b2e", verdigris).replace("swap", "#c22b2e")
    for faceless in ["name Bo\nhidden", "name Nobody"] {
      svg = run_with_cast("", "{faceless}\ncolour {verdigris}", calls).stdout
      expect svg.contains("Ann") and not svg.contains(verdigris)
    }
  })
}

test "Mum gets no red that's like the cast's, unless the cast gives it to her" with scenarios {
  with_tool(() => {
    madder = "#c22b2e"
    log = "2026-01-01 Ann\n2026-02-01 Mum\n2026-03-01 New job\n"
    expect run_command("-", input: log).stdout.contains(madder)
    for setting in ["", "hidden"] {
      svg = run_with_cast("", "name New job\ncolour #c8402a\n{setting}", log).stdout
      expect svg.contains("Mum") and not svg.contains(madder)
    }

    both = run_with_cast("", "name New job\ncolour #c8402a\nname Mum\ncolour {madder}", log)
    expect both.stdout.contains("#c8402a") and both.stdout.contains(madder) and both.stderr == ""
  })
}

test "a hidden name changes only a caption, whatever else is set" with scenarios {
  cast_text = each(
    "name Plumber\nalso Drains\nhidden",
    "name Plumber\nalso Drains\nhidden\nsilence 2\nundyed\ncolour #010203",
  )
  with_tool(() => {
    log = "{calls}2026-01-02 plumber\n2026-01-02 Drains\n"
    stdout = run_command("calls").stdout.replace("busiest name,", "busiest name on this poster,")
    expect run_with_cast("", cast_text, log) == CommandResult { stdout }
    expect run_with_cast("--only", "name Ann\nname Bo", log) == CommandResult { stdout }
  })
}

test "a hidden name's mentions still count for the story's dates" with scenarios {
  with_tool(() => {
    log = "2025-12-30 Bank\n2026-01-31 Ann\n2026-02-20 Bank\n"
    stdout = """
      story 2025-12-30 to 2026-02-20
      name Ann
        staring, coats 1, silence 14
        crack 2026-02-01 to 2026-02-20, days 20, open
      bath 2026-01 Ann

      """
    expect run_with_cast("--print-story", "name Bank\nhidden", log) == CommandResult { stdout }
    svg = run_with_cast("", "name Bank\nhidden", log).stdout
    expect svg.contains(">30 Dec 2025 – 20 Feb 2026 · 1 coat of wax · 1 crack<")
    expect not svg.contains("Bank")
  })
}

test "with no face left, nothing is written" with scenarios {
  options = each("", "--print-story", "-o old.svg")
  with_tool(() => {
    no_faces = refusal(1, "no faces are left, since every name in the log is hidden")
    log = "2026-03-01 plumber\n2026-04-01 Drains\n"
    expect run_with_cast(options, "name Plumber\n  also Drains\n  hidden\n", log) == no_faces
    expect run_with_cast("--only {options}", "", log) == no_faces
    warning = "silence: warning: the log never mentions Plummer\n"
    expect run_with_cast("--only {options}", "name Plummer", log)
      == CommandResult { ..no_faces, stderr: warning + no_faces.stderr }
    expect read_file("old.svg") == old_poster
  })
}
