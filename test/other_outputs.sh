#!/bin/sh
# --out still writes wherever that loses nothing but an old poster.
set -eu

complain() {
  echo "$1: the output is wrong"
  exit 1
}

"$PROGRAM" > expected 2> notice

: > empty
echo '<svg></svg>' > poster
echo '<svg></svg>' > linked
ln -s linked link
ln -s missing dangling
for out in new empty poster link dangling; do
  "$PROGRAM" -o $out
  cmp -s $out expected || complain $out
done

"$PROGRAM" -o /dev/null
"$PROGRAM" -o /dev/stdout | cmp -s - expected || complain 'a pipe'

mkfifo named_pipe
timeout 20 cat named_pipe > received &
"$PROGRAM" -o named_pipe
wait
cmp -s received expected || complain 'a named pipe'

# A standard stream is added to, even when it leads to a file that isn't a poster. The line that
# says that no log was named comes first.
for out in /dev/stdout /dev/fd/1 /proc/self/fd/1 /dev/stderr /dev/fd/2 /proc/self/fd/2; do
  echo '<html>' > page
  "$PROGRAM" -o $out >> page 2>&1 || complain $out
  { echo '<html>'; cat notice expected; } | cmp -s - page || complain $out
done
