#!/bin/sh
# Tests the output and exit codes of the built program, $PROGRAM. It runs in an empty folder.
set -eu

# Runs a command, saves what it prints in the files out and err, and checks its exit code.
expect_exit() {
  expected_code=$1
  shift
  code=0
  "$@" > out 2> err || code=$?
  if [ "$code" != "$expected_code" ]; then
    echo "$*: expected exit code $expected_code, but got $code: $(cat err)"
    exit 1
  fi
}

expect_text() {
  grep -qF -- "$2" "$1" || { echo "expected '$2' in $1, but got: $(cat "$1")"; exit 1; }
}

expect_exit 0 "$PROGRAM"
expect_text out 'Letters to Ada'
expect_text err 'no log'

# That notice can be lost without harm, and standard input is left for the next reader.
"$PROGRAM" > unheard 2> /dev/full
cmp out unheard
echo '2026-01-01 Ann' | { "$PROGRAM" > /dev/null 2>&1; cat > unread; }
expect_text unread '2026-01-01 Ann'

printf '2026-01-01 Ann\n2026-02-01 Ann\n' > calls
expect_exit 0 "$PROGRAM" calls -o poster.svg
expect_text poster.svg '2 Jan – 31 Jan 2026 · 30 days, sealed'

ln -s calls link
expect_exit 2 "$PROGRAM" calls -o link
expect_text err 'would overwrite the log'

expect_exit 2 "$PROGRAM" - -o calls < calls
expect_text err 'would overwrite the log'
expect_text calls '2026-02-01 Ann'

expect_exit 2 "$PROGRAM" missing
expect_text err 'no such file or folder'

expect_exit 0 "$PROGRAM" --help
expect_text out usage
