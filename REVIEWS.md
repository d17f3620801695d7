# Reviews

## 2027-01-09, at 2a19500
Two bugs were found. `stock.txt` and `job.txt` are those of README.md's first example.

### Bug 1: renaming a workpiece while `cut` runs can destroy it, and the one that takes its name
**Input.** A long job is set aside, and a new workpiece is made under its name:

    echo 'block 4000 4000 100' > big.txt
    awk 'BEGIN { print "tool 40 100\nplace 0 0 90"
      for (z = 90; z > 0; z -= 10) for (y = 0; y < 4000; y += 20) print "move 0", y, z "\nmove 4000", y, z }' > long.txt
    block new part big.txt
    block cut part long.txt --batch 10 &
    sleep 1; mv part old; block new part stock.txt; block cut part job.txt; wait

**Right answer.** The first `cut` either finishes in `old`, or stops and leaves it able to resume, as it does after the `mv` alone. The new `part` has its own two moves. Rule 6 says that no move is lost, and README.md that commands which run at the same time don't disturb each other.

**What it did.** No command was refused, and the first `cut` printed `moves 3600` and exited with 0. But both workpieces were lost. `status part` exits with 3, "the log is unreadable at byte 230". `status old` gives about a third of the moves, and `verify old` and `cut old long.txt` exit with 3, "the page at slot 2831 has the wrong checksum". The same happens if the job is run through a link, as `block cut current long.txt`, and `ln -sfn other current` points it at another workpiece meanwhile. `other` is then destroyed, though no command was writing to it.

**It can also hide a gouge, with no warning.** In an empty folder:

    block new part stock.txt
    (sleep 2; head -n 3 job.txt) | block cut part /dev/stdin &
    sleep 1; mv part old; block new part stock.txt; block cut part job.txt --batch 1; wait

The second `cut` prints `moves 2` and `protected-removed 60`. Afterwards `status part` says `moves 1` and `protected-removed 0`, `report part --protected` prints nothing, and `verify part` says `ok`, against rules 1 and 5. A box that `protect` had added to the new workpiece vanished in the same way.

### Bug 2: a sloping move through air takes minutes
**Input.** The stock is `block 100000 100000 1000`, a plate of 1 m in cells of 0.01 mm. A 50 mm cutter comes down across it to a point beside it, and is always at least 1,000 cells above its top while over it:

    tool 5000 3000
    place 100000 100000 33000
    rapid -10000 -10000 0

**Right answer.** `removed 0`, in about a second or less. The same path in two moves, with `rapid -5000 -5000 1500` before the last line, takes 0.1 s.

**What it did.** It gave that answer after 137 s, on four cores. Two more cases:
- In `block 20000 20000 1000` with `tool 1000 3000`, take 100 approaches, `place 20000 Y 22000` and `rapid -2000 Y 0` for Y = 100, 300, … 19900. They were stopped after 280 s. With each split at `-1000 Y 1000`, they take 0.1 s and remove nothing.
- It's the same on the way up, with a holder. On the plate, `tool 100 500`, `holder 5000 1000`, `place 0 0 499`, `rapid 100000 100000 20000` was stopped after 100 s. Nearly the same path, split at `100 100 518`, takes 5 s.

### For the owner to decide
These look deliberate, and README.md or NOTES.md gives most of them. Each was tried, and could hurt a user.
- **`protect` refuses a box that has lost any waste,** though its ticket says to add the box. After `job.txt` on a stock with no box, `protect part 10 10 0 30 20 4` exits with 2. So whoever has already nicked the boss has to run the whole job again. This is the open question in NOTES.md.
- **A file that's cut off at a line end looks whole.** With just the first line of `stock.txt`, `job.txt` gives `protected-removed 0` and exit code 0.
- **An older `block.log.end` that's put back takes the workpiece back unnoticed.** A box that had been added was waste again, and `verify` said `ok`. The next `cut` then erased the later records for good, even though it was refused for having the wrong job.
- **A rapid is taken to be straight.** With `tool 2 5`, one from `-5 20 5` to `15 100 5` passes. A machine that drives both axes at one speed goes by `15 40 5`, and crashes through 75 cells.
- **`place` isn't checked.** It can take the tool through the block, from `-5 15 1` to `45 15 1`, with no cut and no crash. And a tool with no `holder` has nothing above its flutes, so `tool 4 2` can tunnel under 7 cells of material with no crash.
- **Only the commands that need a page notice that it's lost.** With `block.pages` emptied, `status` and a `cut` that had no moves left gave their totals and exit code 0. `status` and `report` do so even if the file is missing, though README.md gives 3 for a workpiece that has lost a file. `verify` does notice.
- **Memory has no limit.** README.md's 4,096 fins took 5.2 GB with `--page-size 65536`.

### What else was tried, and held
- 2,211 random jobs with ramps, holders, rapids and far-off points, at five page sizes, stopped and resumed in several batch sizes, with 26,319 calls of `protect` along the way. Totals, reports, crashes, columns and refusals all matched a separate model in exact fractions.
- 56 kills of `cut` and `protect`, by SIGKILL, SIGTERM and SIGINT, with `status` running beside them. The final report was that of an unbroken run.
- 4,044 truncations and flipped bits across the three files. Each command gave the right answer, or exited with 3.
- Odd folder names, links, pipes, a comment of 200 MB, the log as a job, bad numbers, closed or full output, and removing the folder during a `cut`.
- A rough surface of 6,000 × 6,000 columns at three page sizes, where no command took over 19 s. With 1,000 stacked boxes over 4,000 × 4,000 columns, `cut` took 7 s, `verify` 20 s and `protect` 28 s.

Not tried: power cuts, workpieces from earlier builds, and a file of 2^32 slots.
