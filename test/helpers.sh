# What the scripts in this folder share. Each of them runs in an empty folder, with `set -e`, and
# finds the built program in $PROGRAM.

# Prints a message and fails.
fail() {
  echo "$1" >&2
  return 1
}

# expect_exit CODE COMMAND...
# Runs a command, saves what it prints in the files out and err, and checks its exit code.
expect_exit() {
  expected_code=$1
  shift
  code=0
  "$@" > out 2> err || code=$?
  [ "$code" = "$expected_code" ] ||
    fail "$*: expected exit code $expected_code, but got $code: $(cat err)"
}

# expect_line FILE LINE
expect_line() { grep -qxF -- "$2" "$1" || fail "no line of $1 is '$2': $(tail "$1")"; }

# expect_text FILE TEXT
expect_text() { grep -qF -- "$2" "$1" || fail "no line of $1 has '$2': $(tail "$1")"; }

# milliseconds_for FUNCTION PAGE_SIZE
# Makes a new workpiece called part from the file stock, and times a function that cuts it.
milliseconds_for() {
  rm -rf part
  "$PROGRAM" new part stock --page-size "$2"
  start=$(date +%s%N)
  "$1"
  echo $((($(date +%s%N) - start) / 1000000))
}

# expect_about_as_quick TIMED BASELINE FACTOR SLACK PAGE_SIZE
# The functions TIMED and BASELINE have to leave the same totals in out, and TIMED has to take less
# than FACTOR times as long, plus SLACK milliseconds. Other work on the machine can slow either, so
# the pair gets a few tries.
expect_about_as_quick() {
  for _ in 1 2 3 4 5; do
    baseline=$(milliseconds_for "$2" "$5")
    mv out baseline.out
    timed=$(milliseconds_for "$1" "$5")
    diff baseline.out out
    [ "$timed" -ge $(($3 * baseline + $4)) ] || return 0
  done

  fail "$1 took $timed ms, and $2 took $baseline ms"
}
