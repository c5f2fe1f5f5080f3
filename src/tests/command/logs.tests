// How the command takes a log that isn't written plainly. The details are in tests/reading/.
import server/scenarios { CommandResult, run_command }
import /src/main { refusal, with_tool }

test "a friend who is called at any time of day has one sleeping face" with scenarios {
  with_tool(() => {
    log = """
      2026-03-01 9:30 AM Ann
      2026-03-08 7:15 PM Ann
      2026-03-15 7pm Ann
      2026-03-22 7:15 PM Ann
      """
    untimed = "2026-03-01 Ann\n2026-03-08 Ann\n2026-03-15 Ann\n2026-03-22 Ann\n"
    expect run_command("- --print-log", input: log) == CommandResult { stdout: untimed }
    poster = run_command("-", input: log)
    expect poster == run_command("-", input: untimed)
    expect poster.stdout.count(">never cracked</text>") == 1
  })
}

test "a song with a start and an end time has one sleeping face" with scenarios {
  with_tool(() => {
    log = """
      date,start,end,song
      2026-03-01,9:30,10:30,Clair de lune
      2026-03-11,18:00,18:45,Clair de lune
      2026-03-21,9:30,10:15,Clair de lune
      """
    stdout = """
      story 2026-03-01 to 2026-03-21
      name Clair de lune
        asleep, coats 3, silence 14
      bath 2026-03 Clair de lune

      """
    expect run_command("- --print-story", input: log) == CommandResult { stdout }
  })
}

test "a friend with a column of notes has one sleeping face" with scenarios {
  with_tool(() => {
    log = "2026-03-01,Ann,\n2026-03-08,Ann,birthday\n2026-03-15,Ann,flat\n2026-03-22,Ann,\n"
    svg = run_command("-", input: log).stdout
    expect svg.count(`class="face"`) == 1 and svg.count(`class="crack"`) == 0
  })
}

test "a curly apostrophe or an emoji's selector doesn't split a friend" with scenarios {
  with_tool(() => {
    log = """
      2026-03-01 O'Neil
      2026-03-02 Mum ❤\u{fe0f}
      2026-03-11 O’Neil
      2026-03-12 Mum ❤
      2026-03-13 ONeil
      2026-03-20 mum ❤\u{fe0e}
      2026-03-21 O'Neil
      """
    stdout = """
      story 2026-03-01 to 2026-03-21
      name O'Neil
        asleep, coats 3, silence 14
      name Mum ❤\u{fe0f}
        asleep, coats 3, silence 14
      name ONeil
        asleep, coats 1, silence 14
      bath 2026-03 O'Neil

      """
    expect run_command("- --print-story", input: log) == CommandResult { stdout }
  })
}

const bad_date = "expected a real date, such as 2026-03-04, and then a name"

test "a bad line's number counts headings, comments and every kind of line break" with scenarios {
  with_tool(() => {
    log = "date,name\r2026-03-01 Ann\r\n# away\u{2028}2026-03-08 Bo\n2026-02-30 Ann\n"
    expect run_command("- --print-log", input: log) == refusal(1, "line 5: {bad_date}")
  })
}

test "a no-break space doesn't end a date" with scenarios {
  with_tool(() => {
    expect run_command("- --print-log", input: "2026-03-01 Ann\n2026-03-08\u{a0}Ann\n")
      == refusal(1, "line 2: {bad_date}")
  })
}
