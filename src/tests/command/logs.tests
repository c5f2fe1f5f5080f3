// Logs that are written in other ways, and still give each friend one face.
import server/scenarios { CommandResult, run_command }
import /src/main { with_tool }

test "a friend who is called at any time of day has one sleeping face" with scenarios {
  with_tool(() => {
    log = """
      2026-03-01 9:30 AM Ann
      2026-03-08 7:15 PM Ann
      2026-03-15 7pm Ann
      2026-03-22 7:15 PM Ann
      """
    untimed = "2026-03-01 Ann\n2026-03-08 Ann\n2026-03-15 Ann\n2026-03-22 Ann\n"
    expect run_command("- --print-log", input: log) == CommandResult { stdout: untimed }
    poster = run_command("-", input: log)
    expect poster == run_command("-", input: untimed)
    expect poster.stdout.count(">never cracked</text>") == 1
  })
}

test "a song with a start and an end time has one sleeping face" with scenarios {
  with_tool(() => {
    log = """
      date,start,end,song
      2026-03-01,9:30,10:30,Clair de lune
      2026-03-11,18:00,18:45,Clair de lune
      2026-03-21,9:30,10:15,Clair de lune
      """
    stdout = """
      story 2026-03-01 to 2026-03-21
      name Clair de lune
        asleep, coats 3, silence 14
      bath 2026-03 Clair de lune

      """
    expect run_command("- --print-story", input: log) == CommandResult { stdout }
  })
}

test "a friend with a column of notes has one sleeping face" with scenarios {
  with_tool(() => {
    log = "2026-03-01,Ann,\n2026-03-08,Ann,birthday\n2026-03-15,Ann,flat\n2026-03-22,Ann,\n"
    svg = run_command("-", input: log).stdout
    expect svg.count(`class="face"`) == 1 and svg.count(`class="crack"`) == 0
  })
}

test "a curly apostrophe or an emoji's selector doesn't split a friend" with scenarios {
  with_tool(() => {
    log = """
      2026-03-01 O'Neil
      2026-03-02 Mum ❤\u{fe0f}
      2026-03-11 O’Neil
      2026-03-12 Mum ❤
      2026-03-13 ONeil
      2026-03-20 mum ❤\u{fe0e}
      2026-03-21 O'Neil
      """
    stdout = """
      story 2026-03-01 to 2026-03-21
      name O'Neil
        asleep, coats 3, silence 14
      name Mum ❤\u{fe0f}
        asleep, coats 3, silence 14
      name ONeil
        asleep, coats 1, silence 14
      bath 2026-03 O'Neil

      """
    expect run_command("- --print-story", input: log) == CommandResult { stdout }
  })
}
