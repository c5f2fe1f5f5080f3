// What --print-story writes.
import server/scenarios { CommandResult, run_command }
import /src/main { with_tool }

test "--print-story writes the poster's facts in its place" with scenarios {
  with_tool(() => {
    log = "2026-01-05 Priya\n2026-01-10 Priya\n2026-02-10 New job\n2026-02-20 New job\n"
    stdout = """
      story 2026-01-05 to 2026-02-20
      name Priya
        staring, coats 2, silence 14
        crack 2026-01-11 to 2026-02-20, days 41, open
          stain 2026-01 Priya
          stain 2026-02 New job
      name New job
        asleep, coats 2, silence 14
      bath 2026-01 Priya
      bath 2026-02 New job

      """
    expect run_command("- --print-story", input: log) == CommandResult { stdout }
  })
}

test "a story lists each of a face's cracks, and a name can stain its own" with scenarios {
  with_tool(() => {
    log = """
      2026-01-01 Zed
      2026-01-15 Zed
      2026-01-30 Zed
      2026-01-20 Ann
      2026-02-10 Zed
      2026-02-10 Ann
      2026-04-01 Zed
      """
    stdout = """
      story 2026-01-01 to 2026-04-01
      name Zed
        mended, coats 5, silence 14
        crack 2026-01-16 to 2026-01-29, days 14, sealed
          stain 2026-01 Zed
        crack 2026-02-11 to 2026-03-31, days 49, sealed
          stain 2026-02 Ann
      name Ann
        staring, coats 2, silence 14
        crack 2026-01-21 to 2026-02-09, days 20, sealed
          stain 2026-02 Ann
        crack 2026-02-11 to 2026-04-01, days 50, open
          stain 2026-02 Ann
          stain 2026-04 Zed
      bath 2026-01 Zed
      bath 2026-02 Ann
      bath 2026-04 Zed

      """
    expect run_command("- --print-story", input: log) == CommandResult { stdout }
  })
}

test "a story has no line for clear water, and writes its numbers plainly" with scenarios {
  with_tool(() => {
    stdout = """
      story 0001-01-31 to 0004-02-01
      name Ann
        mended, coats 2, silence 1000
        crack 0001-02-01 to 0004-01-31, days 1095, sealed
      bath 0001-01 Ann
      bath 0004-02 Ann

      """
    expect run_command("- --print-story --silence 1000", input: "0001-01-31 Ann\n0004-02-01 Ann")
      == CommandResult { stdout }
  })
}
