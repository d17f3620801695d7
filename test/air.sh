#!/bin/sh
# Moves take no time for the air that they pass through. Each of these jobs takes a second or two at
# most, and would take minutes if it looked at every column that it passes over.
set -eux

# Cuts the job on a new workpiece, and checks its exit code and how much it removed.
expect_quick() {
  rm -rf part
  "$PROGRAM" new part stock
  timeout 20 "$PROGRAM" cut part job > out && code=0 || code=$?
  [ "$code" = "$1" ]
  grep -qx "removed $2" out
}

# A wide cutter comes down across a plate to a point beside it, and goes back.
echo 'block 100000 100000 1000' > stock
printf 'tool 5000 3000\nplace 100000 100000 33000\nrapid -10000 -10000 0\n' > job
echo 'rapid 100000 100000 33000' >> job
expect_quick 0 0

# A holder climbs away from the plate, once it has hit a corner.
printf 'tool 20 100\nholder 2000 1000\nplace 0 0 899\nrapid 100000 100000 20000\n' > job
expect_quick 1 779697
[ "$("$PROGRAM" crashes part)" = 'move 1 line 4 rapid 779697 holder 790650 box 0 0 899 1003 1003 1000' ]

# A block is faced, and then engraved with a wide chuck that stays well above its new top.
echo 'block 10000 10000 3000' > stock
awk 'BEGIN {
  print "tool 6000 1000\nplace -3000 2500 2500"
  print "move 13000 2500 2500\nmove 13000 7500 2500\nmove -3000 7500 2500"
  print "tool 20 300\nholder 8000 2000\nplace 4500 4500 2490"
  for (i = 0; i < 4000; i++) print "move", 4500 + i % 100 * 10, 4500 + int(i / 100) * 25, 2490
}' > job
expect_quick 0 50009591580
