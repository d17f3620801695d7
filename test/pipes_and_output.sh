#!/bin/sh
# Output that can't be written is a failure, and input from a pipe is read just as a file is.
set -eu
. "$(dirname "$0")/helpers.sh"

printf 'block 40 30 10\nprotect 10 10 0 30 20 4\n' > stock
expect_exit 0 "$PROGRAM" new part stock
expect_exit 0 "$PROGRAM" status part
expect_text out 'remaining 12000'

# Output that's lost to a full disk is a failure, even from a job that would have exited with 1.
to_full_disk() { "$@" > /dev/full; }
printf 'tool 2 20\nplace 10 10 20\nrapid 10 10 3\n' > gouge
for command in 'cut part gouge' 'status part' 'report part' 'crashes part' 'column part 0 0' \
  'verify part'; do
  expect_exit 2 to_full_disk "$PROGRAM" $command
  expect_text err 'standard output'
done

# A pipe whose writer stops at any byte gives what a file of those bytes does.
printf 'tool 2 20\nplace 9 9 20\nmove 9 9 9\r\n move 9 19 11\n' > job
for command in 'new stock' 'cut job'; do
  set -- $command
  for size in $(seq 0 "$(wc -c < "$2")"); do
    head -c "$size" "$2" > start
    from_file=$("$PROGRAM" "$1" filed start 2>&1 || echo "exit $?")
    from_pipe=$(cat start | "$PROGRAM" "$1" piped /dev/stdin 2>&1 || echo "exit $?")
    [ "$from_pipe" = "$from_file" ] || { echo "$size bytes of $2 gave: $from_pipe"; exit 1; }
  done
done

head -c -2 job | expect_exit 2 "$PROGRAM" cut piped /dev/stdin
expect_text err 'line 4: the last line has no line end'
expect_exit 0 "$PROGRAM" cut piped job
expect_text out 'moves 2'

expect_exit 2 "$PROGRAM" status missing
expect_text err 'no workpiece'

expect_exit 0 "$PROGRAM" --help
expect_text out usage
