#!/bin/sh
# Does things to the files of a real job while it runs.
set -eux

printf 'block 4000 4000 100\nprotect 3000 3990 0 4000 4000 11\n' > stock

# The last of these 3,600 moves cuts protected material.
awk 'BEGIN {
  print "tool 40 100\nplace 0 0 90"
  for (z = 90; z > 0; z -= 10) for (y = 0; y < 4000; y += 20) {
    printf "move    0 %4d %d\nmove 4000 %4d %d\n", y, z, y, z
  }
}' > long

exit_code_of() { "$@" > out 2> err && echo 0 || echo $?; }

"$PROGRAM" new unharmed stock
[ "$(exit_code_of "$PROGRAM" cut unharmed long)" = 1 ]
grep -qx 'protected-removed 10000' out
"$PROGRAM" report unharmed | cut -d ' ' -f 1,2,5- > unharmed.report

# Starts the long job on a new workpiece, named as part or as $2, and runs the shell command $1 once
# it has logged some moves. Its exit code is left in $code, and what it printed in out and err.
during_cut() {
  rm -rf part
  cp long job
  "$PROGRAM" new part stock
  ln -sfn part link
  "$PROGRAM" cut "${2:-part}" job --batch 10 > job.out 2> job.err &
  pid=$!
  while "$PROGRAM" status part | grep -qx 'moves 0' && kill -0 "$pid"; do sleep 0.01; done
  kill -STOP "$pid"
  eval "$1" || { kill -KILL "$pid"; exit 1; }
  kill -CONT "$pid"
  wait "$pid" && code=0 || code=$?
  mv job.out out
  mv job.err err
}

# The workpiece goes on to the report of a job that was left alone, but for its line numbers.
expect_to_resume() {
  [ "$(exit_code_of "$PROGRAM" cut "$1" "$2" --through 3600)" = 1 ]
  "$PROGRAM" report "$1" | cut -d ' ' -f 1,2,5- | diff unharmed.report -
  [ "$("$PROGRAM" verify "$1")" = ok ]
}

# The job is saved in place, added to, replaced, and rewritten with its size and time kept.
{ echo '# checked by Anna'; cat long; } > commented
sed 's/move    0/move 0   /' long > respaced
for edit in 'cp commented job' 'echo "move 3500 3995 0" >> job' 'cp commented new && mv new job' \
  'touch -r job respaced && cp -p respaced job'; do
  during_cut "$edit"
  [ "$code" = 2 ]
  [ ! -s out ]
  grep -q 'job changed' err
  expect_to_resume part job
done

printf 'block 40 30 10\nprotect 10 10 0 30 20 4\n' > small
printf 'tool 6 2\nplace 20 -5 3\nmove 20 35 3\n' > gouge

# Makes another workpiece, and a copy of it to compare with.
make_other() {
  rm -rf copy
  "$PROGRAM" new "$1" small && [ "$(exit_code_of "$PROGRAM" cut "$1" gouge)" = 1 ] && cp -r "$1" copy
}

# The workpiece is renamed, and another takes its name.
during_cut 'mv part old && make_other part'
[ "$code" = 1 ]
diff -r copy part
expect_to_resume old job

# The link that names it is pointed at another.
during_cut 'make_other other && ln -sfn other link' link
[ "$code" = 1 ]
diff -r copy other
expect_to_resume part job
