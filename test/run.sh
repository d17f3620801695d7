#!/bin/sh
# Tests the output and exit codes of the built program, $PROGRAM. It runs in an empty folder.
set -eu

# Runs a command, saves what it prints in the files out and err, and checks its exit code.
expect_exit() {
  expected_code=$1
  shift
  code=0
  "$@" > out 2> err || code=$?
  if [ "$code" != "$expected_code" ]; then
    echo "$*: expected exit code $expected_code, but got $code: $(cat err)"
    exit 1
  fi
}

expect_text() {
  grep -qF -- "$2" "$1" || { echo "expected '$2' in $1, but got: $(cat "$1")"; exit 1; }
}

printf 'block 40 30 10\nprotect 10 10 0 30 20 4\n' > stock
expect_exit 0 "$PROGRAM" new part stock
expect_exit 0 "$PROGRAM" status part
expect_text out 'remaining 12000'

expect_exit 2 "$PROGRAM" status missing
expect_text err 'no workpiece'

expect_exit 0 "$PROGRAM" --help
expect_text out usage
