// Where a log that was named on the command line comes from.
part of main

// Standard input may be a file too, as in `silence - < calls`.
type LogSource = named(Path) | redirected(io.File) | stream

fn LogSource.new(file: cli.FileOrDash) -> LogSource {
  if file.path() is some(path) { return :named(path) }
  if io.open_stdin() is some(redirected) { :redirected(redirected) } else { :stream }
}

// Returns none if it isn't known to be a file.
fn LogSource.stat(self) -> io.Stat? {
  match self {
    :named(path) => io.stat(path)
    :redirected(file) => file.stat()
    :stream => none
  }
}

fn LogSource.read_all(self) -> List<u8> {
  match self {
    :named(path) => io.reader(path).read_all()
    :redirected(file) => file.read_all()
    :stream => io.read_stdin()
  }
}
