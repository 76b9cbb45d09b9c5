#!/bin/sh
# Tests the output and exit codes of the built program, $PROGRAM. It runs in an empty folder.
set -eu

# Runs a command, saves what it prints in the files out and err, and checks its exit code.
expect_exit() {
  expected_code=$1
  shift
  code=0
  "$@" > out 2> err || code=$?
  if [ "$code" != "$expected_code" ]; then
    echo "$*: expected exit code $expected_code, but got $code: $(cat err)"
    exit 1
  fi
}

expect_text() {
  grep -qF -- "$2" "$1" || { echo "expected '$2' in $1, but got: $(cat "$1")"; exit 1; }
}

printf 'T1C400\r\nX2000Y2000\r\nX4000\r\nX6000\r\nX8000\r\nM30\r\n' > old.drl
cp old.drl original

expect_exit 1 "$PROGRAM" old.drl --board 20x20mm -o new.drl
expect_text out 'Undecided: 2 readings fit equally'
test ! -e new.drl

expect_exit 0 "$PROGRAM" old.drl --board 20x20mm -o new.drl --choose inch-2.4-omit-leading
expect_text new.drl 'X20.320Y5.080'

# The converted file needs no guess, and converts to itself.
expect_exit 0 "$PROGRAM" new.drl -o again.drl
expect_text out 'Convention: mm (declared by the file)'
cmp new.drl again.drl

# The original is safe under another name too.
ln -s old.drl link.drl
expect_exit 2 "$PROGRAM" old.drl --board 10x10mm -o link.drl
cmp old.drl original

expect_exit 0 "$PROGRAM" --help
expect_text out usage
expect_text out '--tool Tn=LENGTH'
