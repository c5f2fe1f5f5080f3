#!/bin/sh
# However a log's file is given, and whatever --out calls that file, the log is left as it was.
set -eu

printf '# my only copy\n2026-01-01 9:30 Ann\n2026-02-01 Ann\n' > original
cp original calls
cp original twin
ln calls hard
ln -s calls soft
ln -s . here
names="calls ./calls hard soft here/calls $PWD/calls"

# Saves to $out from a log that's given in one of these ways, and prints the exit code.
save() {
  code=0
  case $way in
    named) "$PROGRAM" "$log" -o "$out" $option ;;
    redirected) "$PROGRAM" - -o "$out" $option < "$log" ;;
    device) "$PROGRAM" /dev/stdin -o "$out" $option < "$log" ;;
    piped) cat "$out" | "$PROGRAM" - -o "$out" $option ;;
    shared) "$PROGRAM" - -o "$out" $option <> "$out" ;;
    invented) "$PROGRAM" -o "$out" $option ;;
  esac 2> err || code=$?
  echo "$code"
}

complain() {
  echo "$way $log -o $out $option: $1"
  exit 1
}

for way in named redirected device; do
  for option in '' --print-log; do
    "$PROGRAM" original $option > expected
    for log in $names; do
      for out in $names; do
        code=$(save)
        cmp -s "$out" original || complain 'the log was overwritten'
        [ "$code" = 2 ] && grep -q 'would overwrite the log' err || complain "exit code $code"
      done

      out=poster
      echo '<svg></svg>' > poster
      [ "$(save)" = 0 ] && cmp -s poster expected || complain 'the output is wrong'
    done
  done
done

# Nor is it replaced by a run that doesn't read it, or can't tell that it does.
log=twin
for way in named redirected device piped shared invented; do
  for option in '' --print-log; do
    for out in $names; do
      code=$(save)
      cmp -s "$out" original || complain 'the log was overwritten'
      [ "$code" = 2 ] && grep -q "overwrite what isn't a poster" err || complain "exit code $code"
    done
  done
done

# Nor is a poster added to its end, though a standard stream is otherwise safe to write to.
way=named log=calls out=/dev/stdout option=
code=0
"$PROGRAM" calls -o /dev/stdout >> calls 2> err || code=$?
cmp -s calls original || complain 'the log was added to'
[ "$code" = 2 ] && grep -q 'would overwrite the log' err || complain "exit code $code"
