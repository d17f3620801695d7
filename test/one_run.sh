#!/bin/sh
# A job is about as quick in one run as it is with a stop after its facing, since a move takes no
# time for material that has gone, even in the same batch. The jobs are drawn from seeds.
set -eu

echo 'block 2000 2000 300' > stock

# Writes a job that faces the block, perhaps leaving a rim, and then has 3,000 moves in which
# something wide stays above the new top. Prints a page size, a batch size and where the facing ends.
draw_job() {
  awk -v seed="$1" '
    function below(n) { state = state * 16807 % 2147483647; return state % n }
    function put(line) { print line > "job" }
    BEGIN {
      state = 1 + 7919 * seed
      diameter = below(2) ? 1200 : 100
      rim = below(2) * 50
      put("tool " diameter " 200")
      for (y = -diameter / 2; y <= 2000 - rim - diameter / 2; y += 50) {
        put("place -1000 " y " 200\nmove 3000 " y " " 200 - below(3))
        faced++
      }

      # Either a chuck is above a small cutter, or the cutter itself is wide.
      is_held = seed % 3
      put(is_held ? "tool 10 30\nholder 10 10\nholder 1500 200" : "tool 1500 200")
      low = is_held ? 190 : 210
      slope = below(2) * 20
      put("place 1000 1000 " low)
      for (i = 0; i < 3000; i++) {
        put((is_held ? "move " : "rapid ") 950 + below(100) " " 950 + below(100) " " low + below(1 + slope))
      }

      # The same pages may be cut again afterwards.
      if (below(2)) put("tool 4000 200\nmove 1000 1000 150")
      print seed % 2 ? 4096 : 256, below(2) ? 4096 : 1000, faced
    }'
}

# Cuts the job on a new workpiece, in a run for each of the stops.
milliseconds_for() {
  folder=$1
  shift
  rm -rf "$folder"
  "$PROGRAM" new "$folder" stock --page-size "$page_size"
  start=$(date +%s%N)
  for stop in "$@"; do
    "$PROGRAM" cut "$folder" job --batch "$batch" --through "$stop" > "$folder.status" || [ $? = 1 ]
  done
  echo $((($(date +%s%N) - start) / 1000000))
}

# Other work on the machine can slow either run, so the pair gets a few tries.
check_job() {
  for _ in 1 2 3 4 5; do
    stopped=$(milliseconds_for stopped "$faced" 9999)
    whole=$(milliseconds_for whole 9999)
    diff stopped.status whole.status
    if grep crashes whole.status; then exit 1; fi
    [ "$whole" -gt $((3 * stopped + 200)) ] || return 0
  done

  echo "the job of seed $seed took $whole ms in one run, and $stopped ms with a stop"
  exit 1
}

for seed in $(seq 12); do
  set -- $(draw_job "$seed")
  page_size=$1 batch=$2 faced=$3
  check_job
done
