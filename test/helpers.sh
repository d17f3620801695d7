# What the scripts in this folder share. Each of them runs in an empty folder, with `set -e`, and
# finds the built program in $PROGRAM.

# Prints a message and fails.
fail() {
  echo "$1" >&2
  return 1
}

# expect_exit CODE COMMAND...
# Runs a command, saves what it prints in the files out and err, and checks its exit code.
expect_exit() {
  expected_code=$1
  shift
  code=0
  "$@" > out 2> err || code=$?
  [ "$code" = "$expected_code" ] ||
    fail "$*: expected exit code $expected_code, but got $code: $(cat err)"
}

# expect_line FILE LINE
expect_line() { grep -qxF -- "$2" "$1" || fail "no line of $1 is '$2': $(tail "$1")"; }

# expect_text FILE TEXT
expect_text() { grep -qF -- "$2" "$1" || fail "no line of $1 has '$2': $(tail "$1")"; }
