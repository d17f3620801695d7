#!/bin/sh
# A holder that's twenty times as wide as the cutter, and stays above the block, mustn't double the
# time of a long job.
set -eu

echo 'block 2000 2000 100' > stock

# The holder's bottom just touches the top of the block at the lowest moves.
awk 'BEGIN {
  print "tool 10 50"
  for (i = 0; i < 8; i++) print "holder 200 30"
  print "place 0 0 100"
  for (y = 0; y < 2000; y += 4) for (x = 0; x < 2000; x += 4) {
    print "move", y % 8 ? 2000 - x : x, y, 50 + (7 * x + 3 * y) % 23
  }
}' > held
grep -v holder held > bare

nanoseconds_for() {
  rm -rf part
  "$PROGRAM" new part stock
  start=$(date +%s%N)
  "$PROGRAM" cut part "$1" > "$1.status"
  echo $(($(date +%s%N) - start))
}

# Other work on the machine can slow either run, so the pair gets a few tries.
for _ in 1 2 3 4 5; do
  bare=$(nanoseconds_for bare)
  held=$(nanoseconds_for held)
  diff bare.status held.status
  [ "$held" -ge $((2 * bare)) ] || exit 0
done

echo "the job took $held ns with its holder, and $bare ns without"
exit 1
