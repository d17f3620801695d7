#!/bin/sh
# Moves take no time for the air that they pass through. Each of these jobs takes a few seconds at
# most, and would take minutes if it looked at every column that it passes over.
set -eux
. "$(dirname "$0")/helpers.sh"

# The limit is on the time of all cores together, since other scripts run beside this one.
ulimit -t 60

# A wide cutter comes down across a plate to a point beside it, and goes back.
echo 'block 100000 100000 1000' > stock
printf 'tool 5000 3000\nplace 100000 100000 33000\nrapid -10000 -10000 0\n' > approach
echo 'rapid 100000 100000 33000' >> approach
"$PROGRAM" new plate stock
cat approach | expect_exit 0 "$PROGRAM" cut plate /dev/stdin
expect_line out 'removed 0'

# Then a holder climbs away from the plate, once it has hit a corner.
{ echo '# edited between runs'; cat approach; } > job
printf 'tool 20 100\nholder 2000 1000\nplace 0 0 899\nrapid 100000 100000 20000\n' >> job
expect_exit 1 "$PROGRAM" cut plate job
expect_line out 'removed 779697'
"$PROGRAM" crashes plate > out
[ "$(cat out)" = 'move 3 line 9 rapid 779697 holder 790650 box 0 0 899 1003 1003 1000' ]

# A block is faced, and then engraved with a wide chuck that stays well above its new top.
echo 'block 10000 10000 3000' > stock
awk 'BEGIN {
  print "tool 6000 1000\nplace -3000 2500 2500"
  print "move 13000 2500 2500\nmove 13000 7500 2500\nmove -3000 7500 2500"
  print "tool 20 300\nholder 8000 2000\nplace 4500 4500 2490"
  for (i = 0; i < 4000; i++) print "move", 4500 + i % 100 * 10, 4500 + int(i / 100) * 25, 2490
}' > job
"$PROGRAM" new faced stock
expect_exit 0 "$PROGRAM" cut faced job
expect_line out 'removed 50009591580'

# A holder that does reach the new top, later in the same batch, is still caught.
head -n 1008 job > hit
printf 'tool 20 30\nholder 60 100\nplace 2000 2000 2600\nmove 2000 2000 2465\n' >> hit
"$PROGRAM" new dented stock
expect_exit 1 "$PROGRAM" cut dented hit
expect_line out 'removed 50002379240'
"$PROGRAM" crashes dented > out
[ "$(cat out)" = 'move 1004 line 1012 rapid 0 holder 12560 box 1970 1970 2495 2030 2030 2500' ]
