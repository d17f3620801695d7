#!/bin/sh
# A holder that's twenty times as wide as the cutter, and stays above the block, mustn't double the
# time of a long job.
set -eu
. "$(dirname "$0")/helpers.sh"

echo 'block 2000 2000 100' > stock

# The holder's bottom just touches the top of the block at the lowest moves.
awk 'BEGIN {
  print "tool 10 50"
  for (i = 0; i < 8; i++) print "holder 200 30"
  print "place 0 0 100"
  for (y = 0; y < 2000; y += 4) for (x = 0; x < 2000; x += 4) {
    print "move", y % 8 ? 2000 - x : x, y, 50 + (7 * x + 3 * y) % 23
  }
}' > held
grep -v holder held > bare

cut_held() { expect_exit 0 "$PROGRAM" cut part held; }
cut_bare() { expect_exit 0 "$PROGRAM" cut part bare; }

expect_about_as_quick cut_held cut_bare 2 0 4096
