// What --year shows.
import server/scenarios { CommandResult, read_file, run_command }
import /src/main { as_keeper, calls, old_poster, refusal, run_with_cast, with_tool }

const three_years = """
  2026-11-02 Plumber
  2026-11-10 Bo
  2026-12-01 Ann
  2026-12-28 Ann
  2027-01-04 Ann
  2027-01-15 Ann
  2027-11-20 New job
  2027-12-05 New job
  2027-12-27 New job
  2028-01-03 New job
  2028-01-10 Cy
  2028-01-12 New job
  """

test "a year has its own faces, coats and baths, and a later mention seals nothing" with scenarios {
  with_tool(() => {
    stdout = """
      story 2027-01-01 to 2027-12-31
      name Ann
        staring, coats 2, silence 14
        crack 2027-01-16 to 2027-12-31, days 350, open
          stain 2027-01 Ann
          stain 2027-11 New job
          stain 2027-12 New job
      name New job
        mended, coats 3, silence 14
        crack 2027-11-21 to 2027-12-04, days 14, sealed
          stain 2027-12 New job
        crack 2027-12-06 to 2027-12-26, days 21, sealed
          stain 2027-12 New job
      bath 2027-01 Ann
      bath 2027-11 New job
      bath 2027-12 New job

      """
    expect run_command("- --print-story --year 2027", input: three_years)
      == CommandResult { stdout }
  })
}

test "a year's story never starts before the log" with scenarios {
  with_tool(() => {
    stdout = """
      story 2026-11-02 to 2026-12-31
      name Plumber
        staring, coats 1, silence 14
        crack 2026-11-03 to 2026-12-31, days 59, open
          stain 2026-11 Bo
          stain 2026-12 Ann
      name Bo
        staring, coats 1, silence 14
        crack 2026-11-11 to 2026-12-31, days 51, open
          stain 2026-11 Bo
          stain 2026-12 Ann
      name Ann
        mended, coats 2, silence 14
        crack 2026-12-02 to 2026-12-27, days 26, sealed
          stain 2026-12 Ann
      bath 2026-11 Bo
      bath 2026-12 Ann

      """
    expect run_command("- --print-story --year 2026", input: three_years)
      == CommandResult { stdout }
  })
}

test "a year's story never ends after the log" with scenarios {
  with_tool(() => {
    stdout = """
      story 2028-01-01 to 2028-01-12
      name New job
        asleep, coats 2, silence 14
      name Cy
        asleep, coats 1, silence 14
      bath 2028-01 New job

      """
    expect run_command("- --print-story --year 2028", input: three_years)
      == CommandResult { stdout }
  })
}

test "a silence that runs into a year is whole, and has only that year's stains" with scenarios {
  with_tool(() => {
    log = """
      2026-09-01 Ann
      2026-11-01 Ann
      2026-12-05 Bo
      2026-12-10 Cy
      2027-01-01 Cy
      2027-01-09 Cy
      2027-01-20 Cy
      2027-02-02 Cy
      2027-02-10 Ann
      """
    stdout = """
      story 2027-01-01 to 2027-02-10
      name Ann
        mended, coats 1, silence 14
        crack 2026-11-02 to 2027-02-09, days 100, sealed
          stain 2027-01 Cy
          stain 2027-02 Ann
      name Cy
        asleep, coats 4, silence 14
      bath 2027-01 Cy
      bath 2027-02 Ann

      """
    expect run_command("- --print-story --year 2027", input: log) == CommandResult { stdout }
  })
}

test "a year's faces have the whole log's order and spellings" with scenarios {
  with_tool(() => {
    log = """
      2026-12-29 Zed
      2026-12-30 Ann
      2027-01-02 ANN
      2027-01-05 ann
      2027-01-03 zed
      2027-01-05 zed
      """
    stdout = """
      story 2027-01-01 to 2027-01-05
      name Zed
        asleep, coats 2, silence 14
      name Ann
        asleep, coats 2, silence 14
      bath 2027-01 Ann

      """
    expect run_command("- --print-story --year 2027", input: log) == CommandResult { stdout }
  })
}

test "a cast applies to a year, and a name from another year gets no warning" with scenarios {
  with_tool(() => {
    cast_text = """
      name Gran
        also Grandma
        silence 35
      name Sam
        undyed
      name Plumber
        hidden
      name Book club
      """
    log = """
      2026-10-01 Book club
      2026-12-20 Grandma
      2026-12-30 Sam
      2027-01-02 Sam
      2027-01-10 Sam
      2027-01-18 Gran
      2027-01-20 Sam
      2027-02-01 Sam
      2027-02-10 Sam
      2027-02-25 Plumber
      """
    stdout = """
      story 2027-01-01 to 2027-02-25
      name Gran
        staring, coats 1, silence 35
        crack 2027-01-19 to 2027-02-25, days 38, open
      name Sam
        staring, coats 5, silence 14
        crack 2027-02-11 to 2027-02-25, days 15, open
      bath 2027-01 Gran

      """
    expect run_with_cast("--print-story --year 2027", cast_text, log) == CommandResult { stdout }
    expect run_with_cast("--print-story --year 2027", "{cast_text}\nname Di", log)
      == CommandResult { stdout, stderr: "silence: warning: the log never mentions Di\n" }
  })
}

test "a year with no mentions, or only hidden ones, has no faces" with scenarios {
  options = each("", "--print-story", "-o old.svg")
  year = each("0000", "2025", "2027", "2028", "9999")
  with_tool(() => {
    no_faces = refusal(1, "no faces are left, since {year} has no mentions, or only hidden ones")
    log = "2026-03-01 Ann\n2027-03-01 Bo\n"
    if year != "2027" {
      expect run_command("- --year {year} {options}", input: log) == no_faces
    }

    expect run_with_cast("--year {year} {options}", "name Bo\nhidden", "{log}2029-03-01 Ann")
      == no_faces
    expect read_file("old.svg") == old_poster
  })
}

test "--print-log prints the whole log, whatever the year" with scenarios {
  year = each("2027", "1999")
  with_tool(() => {
    log = "2026-03-01 Ann\n2027-03-01 Bo\n2028-03-01 Cy\n"
    expect run_command("- --year {year} --print-log", input: log) == CommandResult { stdout: log }
  })
}

test "a log within one year has the same poster with that year, and so does the keeper's"
    with scenarios {
  with_tool(() => {
    expect run_command("calls --year 2026") == run_command("calls")
    year = run_command("--print-log").stdout.first_bytes(4)
    expect run_command("--year {year}") == run_command("")
    expect run_command("--year 2027")
      == as_keeper(refusal(1, "no faces are left, since 2027 has no mentions, or only hidden ones"))
  })
}
