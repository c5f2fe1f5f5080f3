// Runs the real main on a simulated machine, for the tests in tests/command/.
import server/scenarios { CommandResult, run_command, write_file }

pub const calls = "2026-01-01 Ann\n2026-02-01 Ann\n2026-02-10 Bo\n2026-02-20 Bo\n"
pub const old_poster = "<svg xmlns=\"http://www.w3.org/2000/svg\"></svg>\n"

pub fn with_tool(scene: fn()) {
  scenarios.run(main, autostart: false, files: [("calls", calls), ("old.svg", old_poster)], scene)
}

// Runs the tool on a log that's piped in, with a cast.
pub fn run_with_cast(options: Str, cast_text: Str, log: Str) -> CommandResult {
  write_file("cast", cast_text)
  run_command("- --cast cast {options}", input: log)
}

pub fn refusal(exit_code: u8, message: Str) -> CommandResult {
  CommandResult { exit_code, stderr: "silence: {message}\n" }
}

pub const no_log = "silence: no log was named, so the keeper's is used (- reads standard input)\n"

// What a run would give if its log were the keeper's, and it named none.
pub fn as_keeper(named: CommandResult) -> CommandResult {
  CommandResult { ..named, stderr: no_log + named.stderr }
}
