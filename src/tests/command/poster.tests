// What a poster says, from a log with no cast.
import server/scenarios { CommandResult, read_file, run_command }
import /src/main { calls, with_tool }

test "a log makes one poster, from a file or a pipe, printed or saved" with scenarios {
  with_tool(() => {
    printed = run_command("calls")
    expect printed.stdout.starts_with("<svg ") and printed.stdout.ends_with("</svg>\n")
    expect run_command("-", input: calls) == printed
    expect run_command("calls -o poster.svg") == CommandResult {}
    expect read_file("poster.svg") == printed.stdout
  })
}

test "the key dates the worst fracture, and --silence says what counts" with scenarios {
  with_tool(() => {
    svg = run_command("calls").stdout
    expect svg.contains(">2 Jan – 31 Jan 2026 · 30 days, sealed</text>")
    expect svg.count(">never cracked</text>") == 1
    expect run_command("calls --silence 31").stdout.count(">never cracked</text>") == 2
  })
}

test "the title says whose log it is, and a seed models other faces" with scenarios {
  with_tool(() => {
    svg = run_command("calls").stdout
    expect svg.contains("<title>Where the Silence Cracked</title>")
    expect run_command("").stdout.contains("<title>The Keeper’s Final Year</title>")
    expect run_command("calls --title Calls").stdout.contains("<title>Calls</title>")
    expect run_command("calls --seed 1").stdout == svg
    expect run_command("calls --seed 2").stdout != svg
  })
}

test "a name can't add markup" with scenarios {
  with_tool(() => {
    svg = run_command("-", input: "2026-01-01 <b>&\u{1}\n").stdout
    expect svg.contains("&lt;b&gt;&amp;") and not svg.contains("<b>") and not svg.has(1)
  })
}

test "two songs with a long beginning in common can be told apart on paper" with scenarios {
  with_tool(() => {
    log = """
      2026-03-01 Bach, Well-Tempered Clavier, Prelude in C
      2026-03-02 Bach, Well-Tempered Clavier, Prelude in D
      2026-04-20 Bach, Well-Tempered Clavier, Prelude in D
      2026-04-21 Clair de lune
      """
    expect run_command("- -o songs.svg", input: log) == CommandResult {}
    svg = read_file("songs.svg") else ""

    // Each is printed once under its face, and once in the key.
    expect svg.count("Prelude in C</text>") == 2 and svg.count("Prelude in D</text>") == 2
    expect svg.count(">Bach, Well-Tempered Cla…</text>") == 1  // This is in the row of baths.
  })
}
