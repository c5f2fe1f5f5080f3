// silence [LOG] [--cast FILE] [--year YYYY] [-o POSTER]
//
// Reads the log, or invents one, and writes the poster. Only this module touches files.
part log_source, saving

import cli
import io
import system
import ./batik
import ./cast { Cast }
import ./cracks { Days }
import ./lighthouse
import ./lineup { Lineup }
import ./log_text { BadLine }
import ./logbook { EmptyLog, Logbook }
import ./poster
import ./story
import ./years { Year }

// Turns a log of dates and names into a batik poster, in SVG. Each line of LOG is like
// "2026-03-04 Ann", and - reads standard input. With no LOG, it invents a lighthouse keeper's.
data Options {
  log: cli.FileOrDash?,
  out: cli.FileOrDash?,  // save to this file, and print nothing
  cast: cli.File?,       // give names their own settings, from this file
  only: Bool,            // hide every name that isn't in the cast
  year: Year?,           // show just this calendar year
  silence: Days = 14,    // how many days without a mention crack the wax
  title: Text?,          // the words at the top of the poster
  seed: Int = 1,         // model other faces, and invent another year
  print_log: Bool,       // write the log as it was read or invented, in place of the poster
  print_story: Bool,     // write the poster's facts, in place of the poster
}
  where not (print_log and print_story), "--print-log and --print-story can't be used together",
    not only or cast is not none, "--only needs a --cast"

Options is cli.Cli {
  log as "LOG",
  out as "-o --out FILE",
  cast as "--cast FILE",
  year as "--year YYYY",
  silence as "--silence DAYS"
}

// Nothing is saved to a path that hasn't just been looked at, and found safe.
claim before io.save_or_print(out, _) { last is_safe_to_write(out) returned true }
claim never uses files except [files.read, io.save_or_print]

data Failure { exit_code: u8, message: Text }

fn read_cast(options: Options) -> Cast {
  file = options.cast else return Cast()
  source = io.reader(file.path()).read_all() catch e {
    fail Failure { exit_code: 2, message: "couldn't read the cast: {e}" }
  }

  var parsed = cast.parse(source) catch line {
    fail Failure { exit_code: 2, message: "cast line {line.number}: {line.mistake.message}" }
  }

  if options.only { parsed.hide_others() }
  parsed
}

fn parse_log(contents: [u8]) -> Logbook {
  log_text.parse(contents) catch e {
    message = match e {
      BadLine(line) => "line {line.number}: {line.mistake.message}"
      EmptyLog(_) => "the log has no entries"
    }

    fail Failure { exit_code: 1, message }
  }
}

fn warn_of_unmentioned(log: Logbook, cast: Cast) {
  for name in cast.unmentioned(log) {
    Log.line("silence: warning: the log never mentions {system.unquoted_line(name)}")
  }
}

fn choose_lineup(log: Logbook, cast: Cast, options: Options) -> Lineup {
  whole = Lineup(log, cast) catch _ { fail no_faces("every name in the log is hidden") }
  year = options.year else return whole
  whole.in_year(year) catch _ { fail no_faces("{year} has no mentions, or only hidden ones") }
}

fn no_faces(reason: Str) -> Failure {
  Failure { exit_code: 1, message: "no faces are left, since {reason}" }
}

fn default_title(options: Options) -> Text {
  if options.log is none { "The Keeper’s Final Year" } else { "Where the Silence Cracked" }
}

fn story_or_poster(lineup: Lineup, options: Options) -> Text {
  made = batik.make(lineup, options.silence)
  if options.print_story { return story.text(made) }
  poster.draw(made, options.title else default_title(options), options.seed)
}

fn run(options: Options) {
  out = options.out?.path()
  cast = read_cast(options)
  log = if options.log is some(file) {
    contents = {
      source = LogSource(file)
      refuse_to_overwrite_log(source, out)
      source.read_all()
    } catch io.Error(e) {
      fail Failure { exit_code: 2, message: "{e}" }
    }

    parse_log(contents)
  } else {
    Log.line("silence: no log was named, so the keeper's is used (- reads standard input)")
    lighthouse.final_year(options.seed)
  }

  output = if options.print_log {
    log_text.write(log)
  } else {
    warn_of_unmentioned(log, cast)
    story_or_poster(choose_lineup(log, cast, options), options)
  }

  save(out, output) catch io.Error(e) {
    fail Failure { exit_code: 3, message: "couldn't write the output: {e}" }
  }
}

fn main() -> u8 {
  options = cli.read<Options>("silence", reject_repeats: true) catch e { return cli.report(e) }
  run(options) catch failure {
    return io.report(failure.exit_code, "silence: {system.unquoted_line(failure.message)}")
  }

  0
}
