// A run that names no log, and so uses the lighthouse keeper's.
import server/scenarios { CommandResult, read_file, run_command, write_file }
import /src/main { as_keeper, calls, no_log, old_poster, with_tool }

test "with no log, it draws the keeper's year, and can print his log" with scenarios {
  with_tool(() => {
    invented = run_command("--title Log --seed 7")
    expect invented.stdout.contains("Letters to Ada")
    log = run_command("--print-log --seed 7").stdout
    expect as_keeper(run_command("- --title Log --seed 7", input: log)) == invented
  })
}

test "a cast applies to the keeper's log too" with scenarios {
  with_tool(() => {
    write_file("cast", "name Rum\nalso whisky\nalso The supply boat")
    log = run_command("--print-log").stdout
      .replace("Whisky", "Rum")
      .replace("The supply boat", "Rum")
    expect run_command("--cast cast --title Log")
      == as_keeper(run_command("- --title Log", input: log))
  })
}

test "piping a log in without its - gets a word of warning" with scenarios {
  with_tool(() => {
    expect run_command("-o calls.svg", input: "2026-03-01 Ann\n2026-03-08 Bo\n")
      == CommandResult { stderr: no_log }
    expect read_file("calls.svg") == run_command("").stdout
  })
}

test "whenever the keeper's log is used, one line says so, and nothing else changes"
    with scenarios {
  output = each("", "--print-log", "--print-story")
  options =
    each("", "-o old.svg", "-o calls", "-o nowhere/poster.svg", "--cast cast", "--year 2027")
  with_tool(() => {
    write_file("cast", "name Nobody")
    write_file("keeper", run_command("--print-log").stdout)
    invented = run_command("--title Log {output} {options}", input: "not a log")
    write_file("old.svg", old_poster)
    named = run_command("keeper --title Log {output} {options}")
    expect invented == as_keeper(named) and not named.stderr.contains("no log")
  })
}
