#!/bin/sh
# Runs the largest block, the tallest column and a long job through the built program.
set -eu
. "$(dirname "$0")/helpers.sh"

# A cut along the diagonal of the largest block takes the top two cells of each column on it.
echo 'block 1000000 1000000 1000000' > stock
printf 'tool 1 1000000\nplace -1000000 -1000000 999998\nmove 1000000 1000000 999998\n' > job
"$PROGRAM" new wide stock
"$PROGRAM" cut wide job > out
expect_line out 'remaining 999999999998000000'
"$PROGRAM" column wide 999999 999999 > out
expect_line out '0 999998 waste'

# All that's below that cut can still be protected, and no more.
expect_exit 2 "$PROGRAM" protect wide 0 0 0 1000000 1000000 999999
expect_line err "block: moves have already cut waste from that box, and the log can't say which"
"$PROGRAM" protect wide 0 0 0 1000000 1000000 999998
"$PROGRAM" column wide 999999 999999 > out
expect_line out '0 999998 protected'
"$PROGRAM" verify wide > out

# Verifying takes time for the floor that was cut, and not for all that's protected.
awk 'BEGIN {
  print "block 1000000 1000000 1000000"
  for (i = 0; i < 20000; i++) print "protect", i, i, 0, 1000000 - i, 1000000 - i, i + 1
}' > stock
printf 'tool 2 1\nplace 0 0 0\nmove 0 0 0\n' > job
"$PROGRAM" new pyramid stock
expect_exit 1 "$PROGRAM" cut pyramid job
expect_line out 'protected-removed 1'

# So does protecting, and the one cell that has gone was protected already.
"$PROGRAM" protect pyramid 0 0 0 1000000 1000000 1000000
"$PROGRAM" verify pyramid > out

# Half a million moves divide one column into as many intervals as it can have.
echo 'block 1 1 1000000' > stock
awk 'BEGIN {
  print "tool 2 1"
  for (z = 1; z < 1000000; z += 2) print "place 0 0", z "\nmove 0 0", z
}' > job
"$PROGRAM" new tall stock --page-size 256
"$PROGRAM" cut tall job > out
expect_line out 'removed 500000'
[ "$("$PROGRAM" column tall 0 0 | wc -l)" -eq 500000 ]
"$PROGRAM" report tall > out
expect_line out 'move 500000 line 1000001 removed 1 protected 0'
"$PROGRAM" protect tall 0 0 999998 1 1 999999
[ "$("$PROGRAM" column tall 0 0 | tail -n 1)" = '999998 999999 protected' ]
"$PROGRAM" verify tall > out

# One move faces a block that has a protected post under every hundredth point.
awk 'BEGIN {
  print "block 4000 4000 100"
  for (x = 0; x < 4000; x += 10) for (y = 0; y < 4000; y += 10) print "protect", x, y, 0, x + 1, y + 1, 91
}' > stock
printf 'tool 1000000 1000000\nplace 0 0 90\nmove 0 0 90\n' > job
"$PROGRAM" new posts stock --page-size 65536
expect_exit 1 "$PROGRAM" cut posts job
expect_line out 'removed 160000000'
expect_line out 'protected-removed 160000'
"$PROGRAM" protect posts 0 0 0 4000 4000 90
"$PROGRAM" column posts 3999 3999 > out
expect_line out '0 90 protected'
"$PROGRAM" verify posts > out

# Half a million moves crash in the tall column: each is a rapid, and its holder hits the next cell.
awk 'BEGIN {
  print "tool 2 1\nholder 2 1"
  for (z = 0; z < 1000000; z += 2) print "place 0 0", z "\nrapid 0 0", z
}' > job
echo 'block 1 1 1000000' > stock
"$PROGRAM" new crashed stock
expect_exit 1 "$PROGRAM" cut crashed job
expect_line out 'crashes 500000'
"$PROGRAM" crashes crashed > out
[ "$(wc -l < out)" -eq 500000 ]
expect_line out 'move 500000 line 1000002 rapid 1 holder 1 box 0 0 999998 1 1 1000000'
"$PROGRAM" verify crashed > out

# The largest holder rises through the whole of a block, and each cell counts once.
echo 'block 1000 1000 1000000' > stock
awk 'BEGIN {
  print "tool 1 1"
  for (i = 0; i < 8; i++) print "holder 1000000 1000000"
  print "place -1000 -1000 -1000000\nrapid -999 -1000 1000000"
}' > job
"$PROGRAM" new rammed stock
expect_exit 1 "$PROGRAM" cut rammed job
"$PROGRAM" crashes rammed > out
expect_line out 'move 1 line 11 rapid 0 holder 1000000000000 box 0 0 0 1000 1000 1000000'
