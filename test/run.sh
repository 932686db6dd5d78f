#!/bin/sh
# Tests the output and exit codes of the built program, $PROGRAM. It runs in an empty folder.
set -eu

# Runs a command, saves what it prints in the files out and err, and checks its exit code.
expect_exit() {
  expected_code=$1
  shift
  code=0
  "$@" > out 2> err || code=$?
  if [ "$code" != "$expected_code" ]; then
    echo "$*: expected exit code $expected_code, but got $code: $(cat err)"
    exit 1
  fi
}

expect_text() {
  grep -qF -- "$2" "$1" || { echo "expected '$2' in $1, but got: $(cat "$1")"; exit 1; }
}

printf 'app.Main -> a:\n    1:2:void run():10:11 -> b\n' > first
printf 'caf\351\n\tat a.b(SourceFile:2)\n' > crash
printf 'caf\351\n\tat app.Main.run(Main.java:11)\n' > expected
expect_exit 0 "$PROGRAM" restore -m first crash
cmp expected out

expect_exit 2 "$PROGRAM" restore -m missing crash
expect_text err 'no such file or folder'

# A map isn't overwritten through another name for it, whichever of the two is given as the map.
printf 'a -> x:\n' > second
cp second kept
ln -s second soft
ln second hard
for name in soft hard "$PWD/second"; do
  expect_exit 2 "$PROGRAM" compose first second -o "$name"
  expect_text err 'is one of the maps to combine'
  expect_exit 2 "$PROGRAM" compose first "$name" -o second
  expect_text err 'is one of the maps to combine'
done
cmp kept second

# As in a map, an id has to be UTF-8.
expect_exit 2 "$PROGRAM" compose first --stamp "$(printf 'caf\351')"
expect_text err 'has to be one word'
cmp /dev/null out

expect_exit 0 "$PROGRAM" --help
expect_text out usage
