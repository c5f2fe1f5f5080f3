// silence [LOG] [--cast FILE] [--year YYYY] [-o POSTER]
//
// Reads the log, or invents one, and writes the poster. Only this module touches files.
import cli
import io
import system
import ./batik { Batik }
import ./cast { Cast }
import ./cracks { Days }
import ./lighthouse
import ./lineup { Lineup }
import ./log_text { BadLine }
import ./logbook { EmptyLog, Logbook }
import ./poster
import ./story
import ./years { Year }

// Turns a log of dates and names into a batik poster, in SVG. Each line of LOG is like
// "2026-03-04 Ann", and - reads standard input. With no LOG, it invents a lighthouse keeper's.
data Options {
  log: cli.FileOrDash?,
  out: cli.FileOrDash?,  // save to this file, and print nothing
  cast: cli.File?,       // give names their own settings, from this file
  only: Bool,            // hide every name that isn't in the cast
  year: Year?,           // show just this calendar year
  silence: Days = 14,    // how many days without a mention crack the wax
  title: Text?,          // the words at the top of the poster
  seed: Int = 1,         // model other faces, and invent another year
  print_log: Bool,       // write the log as it was read or invented, in place of the poster
  print_story: Bool,     // write the poster's facts, in place of the poster
}
  where not (print_log and print_story), "--print-log and --print-story can't be used together",
    not only or cast is not none, "--only needs a --cast"

Options is cli.Cli {
  log as "LOG",
  out as "-o --out FILE",
  cast as "--cast FILE",
  year as "--year YYYY",
  silence as "--silence DAYS"
}

// Nothing is saved to a path that hasn't just been looked at, and found safe.
claim before io.save_or_print(out, _) { last is_safe_to_write(out) returned true }
claim never uses files except [files.read, io.save_or_print]

data Failure { exit_code: u8, message: Text }

fn read_cast(options: Options) -> Cast {
  file = options.cast else return Cast()
  source = io.reader(file.path()).read_all() catch e {
    fail Failure { exit_code: 2, message: "couldn't read the cast: {e}" }
  }

  var parsed = cast.parse(source) catch line {
    fail Failure { exit_code: 2, message: "cast line {line.number}: {line.mistake.message}" }
  }

  if options.only { parsed.hide_others() }
  parsed
}

fn read_log(file: cli.FileOrDash, out: Path?) -> Logbook {
  source = read_source(file, out) catch io.Error(e) {
    fail Failure { exit_code: 2, message: "{e}" }
  }

  log_text.parse(source) catch e {
    message = match e {
      BadLine(line) => "line {line.number}: {line.mistake.message}"
      EmptyLog(_) => "the log has no entries"
    }

    fail Failure { exit_code: 1, message }
  }
}

// Standard input may be a file too, as in `silence - < calls`, and --out mustn't replace it.
fn read_source(file: cli.FileOrDash, out: Path?) -> List<u8> {
  if file.path() is some(path) {
    if io.stat(path) is some(log) { refuse_to_overwrite(log, out) }
    return io.reader(path).read_all()
  }

  redirected = io.open_stdin() else return io.read_stdin()
  refuse_to_overwrite(redirected.stat(), out)
  redirected.read_all()
}

fn refuse_to_overwrite(log: io.Stat, out: Path?) {
  if out is some(path) and io.stat(path) is some(target) and target.is_same_file(log) {
    fail Failure { exit_code: 2, message: "--out would overwrite the log" }
  }
}

// These are added to and never replaced, even if the shell has pointed them at a file.
const standard_streams: List<Text> = [
  "/dev/stdout", "/dev/fd/1", "/proc/self/fd/1", "/dev/stderr", "/dev/fd/2", "/proc/self/fd/2",
]

// Whether writing here can lose nothing but an old poster.
fn is_safe_to_write(out: Path?) -> Bool {
  path = out else return true
  if standard_streams.has(path.display()) { return true }
  target = io.stat(path) else return true
  if target.kind is not :file { return true }

  opening = io.open(path).reader(max_bytes: "<svg".size).read_all() catch _ { return false }
  opening.is_empty() or opening.starts_with("<svg")
}

fn save(out: Path?, output: Str) {
  if not is_safe_to_write(out) {
    fail Failure { exit_code: 2, message: "--out won't overwrite what isn't a poster" }
  }

  io.save_or_print(out, add => add(output))
}

fn default_title(options: Options) -> Text {
  if options.log is none { "The Keeper’s Final Year" } else { "Where the Silence Cracked" }
}

fn make_batik(log: Logbook, cast: Cast, options: Options) -> Batik {
  for name in cast.unmentioned(log) {
    Log.line("silence: warning: the log never mentions {system.unquoted_line(name)}")
  }

  whole = Lineup(log, cast) catch _ {
    fail Failure {
      exit_code: 1,
      message: "no faces are left, since every name in the log is hidden",
    }
  }

  year = options.year else return batik.make(whole, options.silence)
  lineup = whole.in_year(year) catch _ {
    fail Failure {
      exit_code: 1,
      message: "no faces are left, since {year} has no mentions, or only hidden ones",
    }
  }

  batik.make(lineup, options.silence)
}

fn run(options: Options) {
  out = options.out?.path()
  cast = read_cast(options)
  log = if options.log is some(file) {
    read_log(file, out)
  } else {
    Log.line("silence: no log was named, so the keeper's is used (- reads standard input)")
    lighthouse.final_year(options.seed)
  }

  output = if options.print_log {
    log_text.write(log)
  } else if options.print_story {
    story.text(make_batik(log, cast, options))
  } else {
    title = options.title else default_title(options)
    poster.draw(make_batik(log, cast, options), title, options.seed)
  }

  save(out, output) catch io.Error(e) {
    fail Failure { exit_code: 3, message: "couldn't write the output: {e}" }
  }
}

fn main() -> u8 {
  options = cli.read<Options>("silence", reject_repeats: true) catch e { return cli.report(e) }
  run(options) catch failure {
    return io.report(failure.exit_code, "silence: {system.unquoted_line(failure.message)}")
  }

  0
}
