#!/bin/sh
# Kills a real job again and again, and compares what it ends with to a job that was left alone,
# which has other sizes of batch and page.
set -eu
. "$(dirname "$0")/helpers.sh"

printf 'block 1500 1500 200\nprotect 100 100 0 1400 1400 20\n' > stock
awk 'BEGIN {
  print "tool 30 8\nplace 0 0 210"
  for (i = 1; i <= 1500; i++) {
    if (i % 20 == 1) print "holder 24 6\nholder 40 10"
    if (i % 20 == 5) print "tool 30 8"
    print i % 7 ? "move" : "rapid", i * 389 % 1500, i * i % 1499, 10 + i * 37 % 200
  }
}' > job

# The job cuts protected material, so it ends with exit code 1.
finish() {
  expect_exit 1 "$PROGRAM" cut "$1" job
  mv out "$1.status"
  "$PROGRAM" report "$1" > "$1.report"
  "$PROGRAM" crashes "$1" > "$1.crashes"
  [ -s "$1.crashes" ]
  [ "$("$PROGRAM" verify "$1")" = ok ]
}

figure() { "$PROGRAM" status killed | awk -v name="$1" '$1 == name { print $2 }'; }

"$PROGRAM" new unharmed stock --page-size 16384
finish unharmed

"$PROGRAM" new killed stock
for _ in 1 2 3 4 5 6; do
  before=$(figure moves)
  "$PROGRAM" cut killed job --batch 3 > /dev/null &
  pid=$!
  waits=0
  while [ "$(figure moves)" -le "$before" ] && [ "$before" -lt 1500 ] && [ "$waits" -lt 3000 ]; do
    waits=$((waits + 1))
    sleep 0.02
  done
  kill -9 "$pid" 2> /dev/null || true
  wait "$pid" 2> /dev/null || true

  moves=$(figure moves)
  [ "$moves" -gt "$before" ] || [ "$moves" = 1500 ]
  head -n "$moves" unharmed.report > expected
  "$PROGRAM" report killed | diff expected -
  awk -v last="$moves" '$2 <= last' unharmed.crashes > expected
  "$PROGRAM" crashes killed | diff expected -
  [ "$("$PROGRAM" verify killed)" = ok ]
done

finish killed
diff unharmed.status killed.status
diff unharmed.report killed.report
diff unharmed.crashes killed.crashes
