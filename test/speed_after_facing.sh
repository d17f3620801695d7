#!/bin/sh
# A job is about as quick in one run as it is with a stop after its facing, since a move takes no
# time for material that has gone, even in the same batch. The jobs are drawn from seeds.
set -eu
. "$(dirname "$0")/helpers.sh"

echo 'block 2000 2000 300' > stock

# Writes a job that faces the block, perhaps leaving a rim, and then has 3,000 moves in which
# something wide stays above the new top. Prints a page size, a batch size and where the facing ends.
draw_job() {
  awk -v seed="$1" '
    function below(n) { state = state * 16807 % 2147483647; return state % n }
    function put(line) { print line > "job" }
    BEGIN {
      state = 1 + 7919 * seed
      diameter = below(2) ? 1200 : 100
      rim = below(2) * 50
      put("tool " diameter " 200")
      for (y = -diameter / 2; y <= 2000 - rim - diameter / 2; y += 50) {
        put("place -1000 " y " 200\nmove 3000 " y " " 200 - below(3))
        faced++
      }

      # Either a chuck is above a small cutter, or the cutter itself is wide.
      is_held = seed % 3
      put(is_held ? "tool 10 30\nholder 10 10\nholder 1500 200" : "tool 1500 200")
      low = is_held ? 190 : 210
      slope = below(2) * 20
      put("place 1000 1000 " low)
      for (i = 0; i < 3000; i++) {
        put((is_held ? "move " : "rapid ") 950 + below(100) " " 950 + below(100) " " low + below(1 + slope))
      }

      # The same pages may be cut again afterwards.
      if (below(2)) put("tool 4000 200\nmove 1000 1000 150")
      print seed % 2 ? 4096 : 256, below(2) ? 4096 : 1000, faced
    }'
}

# Exit code 0 shows that no move has crashed.
cut_through() { expect_exit 0 "$PROGRAM" cut part job --batch "$batch" --through "$1"; }

cut_in_one_run() { cut_through 9999; }

cut_with_a_stop() {
  cut_through "$faced"
  cut_through 9999
}

for seed in $(seq 12); do
  echo "seed $seed"
  set -- $(draw_job "$seed")
  page_size=$1 batch=$2 faced=$3
  expect_about_as_quick cut_in_one_run cut_with_a_stop 3 200 "$page_size"
done
