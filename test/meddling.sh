#!/bin/sh
# Does things to the files of a real job while it runs.
set -eux
. "$(dirname "$0")/helpers.sh"

printf 'block 4000 4000 100\nprotect 3000 3990 0 4000 4000 11\n' > stock

# The last of these 3,600 moves cuts protected material.
awk 'BEGIN {
  print "tool 40 100\nplace 0 0 90"
  for (z = 90; z > 0; z -= 10) for (y = 0; y < 4000; y += 20) {
    printf "move    0 %4d %d\nmove 4000 %4d %d\n", y, z, y, z
  }
}' > long

"$PROGRAM" new unharmed stock
expect_exit 1 "$PROGRAM" cut unharmed long
expect_line out 'protected-removed 10000'
"$PROGRAM" report unharmed | cut -d ' ' -f 1,2,5- > unharmed.report

# during_cut CODE MEDDLING [NAME]
# Starts the long job on a new workpiece, named as part or as NAME, and runs the shell command
# MEDDLING once it has logged some moves. Checks the job's exit code, and leaves what it printed in
# out and err.
during_cut() {
  rm -rf part
  cp long job
  "$PROGRAM" new part stock
  ln -sfn part link
  "$PROGRAM" cut "${3:-part}" job --batch 10 > job.out 2> job.err &
  pid=$!
  while "$PROGRAM" status part | grep -qx 'moves 0' && kill -0 "$pid"; do sleep 0.01; done
  kill -STOP "$pid"
  eval "$2" || { kill -KILL "$pid"; exit 1; }
  kill -CONT "$pid"
  expect_exit "$1" wait "$pid"
  mv job.out out
  mv job.err err
}

# The workpiece goes on to the report of a job that was left alone, but for its line numbers.
expect_to_resume() {
  expect_exit 1 "$PROGRAM" cut "$1" "$2" --through 3600
  "$PROGRAM" report "$1" | cut -d ' ' -f 1,2,5- | diff unharmed.report -
  [ "$("$PROGRAM" verify "$1")" = ok ]
}

# The job is saved in place, added to, replaced, and rewritten with its size and time kept.
{ echo '# checked by Anna'; cat long; } > commented
sed 's/move    0/move 0   /' long > respaced
for edit in 'cp commented job' 'echo "move 3500 3995 0" >> job' 'cp commented new && mv new job' \
  'touch -r job respaced && cp -p respaced job'; do
  during_cut 2 "$edit"
  [ ! -s out ]
  expect_text err 'job changed'
  expect_to_resume part job
done

printf 'block 40 30 10\nprotect 10 10 0 30 20 4\n' > small
printf 'tool 6 2\nplace 20 -5 3\nmove 20 35 3\n' > gouge

# Makes another workpiece, and a copy of it to compare with.
make_other() {
  rm -rf copy
  "$PROGRAM" new "$1" small && expect_exit 1 "$PROGRAM" cut "$1" gouge && cp -r "$1" copy
}

# The workpiece is renamed, and another takes its name.
during_cut 1 'mv part old && make_other part'
diff -r copy part
expect_to_resume old job

# The link that names it is pointed at another.
during_cut 1 'make_other other && ln -sfn other link' link
diff -r copy other
expect_to_resume part job
