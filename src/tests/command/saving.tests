// Which files --out may replace, and what a run that fails leaves behind.
import file_details
import server/scenarios {
  CommandResult, check_all_or_nothing, main_host, read_file, read_file_bytes, run_command,
  write_file,
}
import /src/main { as_keeper, calls, no_log, old_poster, refusal, with_tool }

test "a refused run says why, and leaves the files alone" with scenarios {
  with_tool(() => {
    expect run_command("- -o old.svg", input: "2026-01-01 Ann\n2026-01-02\n")
      == refusal(1, "line 2: expected a name after the date")
    expect run_command("-") == refusal(1, "the log has no entries")
    expect run_command("x") == refusal(2, "\"x\": no such file or folder")
    expect run_command("calls -o ./calls") == refusal(2, "--out would overwrite the log")
    expect run_command("calls --silence 0").exit_code == 2
    expect run_command("calls -o nowhere/poster.svg").exit_code == 3
    expect read_file("calls") == calls and read_file("old.svg") == old_poster
  })
}

test "a poster that can't be written is reported" with scenarios {
  with_tool(() => {
    expect run_command("- -o nowhere/poster.svg", input: "2026-03-01 Ann\n")
      == refusal(3, "couldn't write the output: \"nowhere/poster.svg\": no such file or folder")
  })
}

const not_a_poster = refusal(2, "--out won't overwrite what isn't a poster")

test "a slip of --out doesn't destroy the log" with scenarios {
  with_tool(() => {
    expect run_command("-o calls") == as_keeper(not_a_poster)
    expect run_command("- -o calls", input: calls) == not_a_poster
    expect run_command("- --print-log -o calls", input: "2026-05-01 Cy\n") == not_a_poster
    expect read_file("calls") == calls
  })
}

// How a file may begin. Random bytes alone would never come near a poster's start.
table Opening | text: Str {
  nothing     | ""
  poster      | "<svg"
  cut_short   | "<sv"
  capitals    | "<SVG"
  indented    | " <svg"
  marked      | "\u{feff}<svg"
  declared    | "<?xml version=\"1.0\"?><svg"
  log         | "2026-01-01 <svg"
}

test "--out replaces a file only if it's empty or begins as a poster does" (
  opening: Opening,
  rest: List<u8>,
) with scenarios {
  contents = concat([opening.text, rest])
  with_tool(() => {
    for command in ["calls", "-", "calls --print-log", "--print-log", "calls --print-story"] {
      write_file("target", contents)
      saved = run_command("{command} -o target", input: calls)
      stderr: Text = if command == "--print-log" { no_log } else { "" }
      if contents.is_empty() or contents.starts_with("<svg") {
        expect saved == CommandResult { stderr }
        expect read_file("target") == run_command(command, input: calls).stdout
      } else {
        expect saved == CommandResult { ..not_a_poster, stderr: stderr + not_a_poster.stderr }
        expect read_file_bytes("target") == contents
      }
    }
  })
}

test "--out leaves alone a file that it can't read" with scenarios {
  contents = each(old_poster, calls, "")
  with_tool(() => {
    write_file("locked", contents)
    main_host().edit_disk(disk => {
      with Fs, Disk, FileInfo, FileControl = edit disk { file_details.chmod("locked", 0o200) }
    })

    expect run_command("calls -o locked") == not_a_poster
    expect read_file("locked") == contents
  })
}

test "whatever fails, a saved poster is the old one or the new one" with scenarios {
  with_tool(() => check_all_or_nothing("calls -o old.svg"))
}
