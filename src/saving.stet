// Saves the output, with two guards against a slip of --out. Each stops what the other can't.
//
// `refuse_to_overwrite_log` goes by which file --out is. So it protects the log even where the
// other guard doesn't look, as in `silence calls -o /dev/stdout >> calls`.
//
// `is_safe_to_write` goes by what the file holds. So it protects a log that this run can't
// recognize, since that was piped in or wasn't read at all, and it protects any other file too.
part of main

fn refuse_to_overwrite_log(source: LogSource, out: Path?) {
  log = source.stat() else return
  if out is some(path) and io.stat(path) is some(target) and target.is_same_file(log) {
    fail Failure { exit_code: 2, message: "--out would overwrite the log" }
  }
}

// These are added to and never replaced, even if the shell has pointed them at a file.
const standard_streams: List<Text> = [
  "/dev/stdout", "/dev/fd/1", "/proc/self/fd/1", "/dev/stderr", "/dev/fd/2", "/proc/self/fd/2",
]

// Whether writing here can lose nothing but an old poster.
fn is_safe_to_write(out: Path?) -> Bool {
  path = out else return true
  if standard_streams.has(path.display()) { return true }
  target = io.stat(path) else return true
  if target.kind is not :file { return true }

  opening = io.open(path).reader(max_bytes: "<svg".size).read_all() catch _ { return false }
  opening.is_empty() or opening.starts_with("<svg")
}

fn save(out: Path?, output: Str) {
  if not is_safe_to_write(out) {
    fail Failure { exit_code: 2, message: "--out won't overwrite what isn't a poster" }
  }

  io.save_or_print(out, add => add(output))
}
