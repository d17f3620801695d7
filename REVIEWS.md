# Reviews

Each review describes the program at its commit. Bugs 1 to 4 have since been fixed, and so have the points about hard links and about moves that are added during a `cut`.

## 2027-01-09, at 2a19500
Two bugs were found. `stock.txt` and `job.txt` are those of README.md's first example.

### Bug 1: renaming a workpiece while `cut` runs can destroy it, and the one that takes its name
**Input.** A long job is set aside, and a new workpiece is made under its name:

    echo 'block 4000 4000 100' > big.txt
    awk 'BEGIN { print "tool 40 100\nplace 0 0 90"
      for (z = 90; z > 0; z -= 10) for (y = 0; y < 4000; y += 20) print "move 0", y, z "\nmove 4000", y, z }' > long.txt
    block new part big.txt
    block cut part long.txt --batch 10 &
    sleep 1; mv part old; block new part stock.txt; block cut part job.txt; wait

**Right answer.** The first `cut` either finishes in `old`, or stops and leaves it able to resume, as it does after the `mv` alone. The new `part` has its own two moves. Rule 6 says that no move is lost, and README.md that commands which run at the same time don't disturb each other.

**What it did.** No command was refused, and the first `cut` printed `moves 3600` and exited with 0. But both workpieces were lost. `status part` exits with 3, "the log is unreadable at byte 230". `status old` gives about a third of the moves, and `verify old` and `cut old long.txt` exit with 3, "the page at slot 2831 has the wrong checksum". The same happens if the job is run through a link, as `block cut current long.txt`, and `ln -sfn other current` points it at another workpiece meanwhile. `other` is then destroyed, though no command was writing to it.

**It can also hide a gouge, with no warning.** In an empty folder:

    block new part stock.txt
    (sleep 2; head -n 3 job.txt) | block cut part /dev/stdin &
    sleep 1; mv part old; block new part stock.txt; block cut part job.txt --batch 1; wait

The second `cut` prints `moves 2` and `protected-removed 60`. Afterwards `status part` says `moves 1` and `protected-removed 0`, `report part --protected` prints nothing, and `verify part` says `ok`, against rules 1 and 5. A box that `protect` had added to the new workpiece vanished in the same way.

### Bug 2: a sloping move through air takes minutes
**Input.** The stock is `block 100000 100000 1000`, a plate of 1 m in cells of 0.01 mm. A 50 mm cutter comes down across it to a point beside it, and is always at least 1,000 cells above its top while over it:

    tool 5000 3000
    place 100000 100000 33000
    rapid -10000 -10000 0

**Right answer.** `removed 0`, in about a second or less. The same path in two moves, with `rapid -5000 -5000 1500` before the last line, takes 0.1 s.

**What it did.** It gave that answer after 137 s, on four cores. Two more cases:
- In `block 20000 20000 1000` with `tool 1000 3000`, take 100 approaches, `place 20000 Y 22000` and `rapid -2000 Y 0` for Y = 100, 300, … 19900. They were stopped after 280 s. With each split at `-1000 Y 1000`, they take 0.1 s and remove nothing.
- It's the same on the way up, with a holder. On the plate, `tool 100 500`, `holder 5000 1000`, `place 0 0 499`, `rapid 100000 100000 20000` was stopped after 100 s. Nearly the same path, split at `100 100 518`, takes 5 s.

### For the owner to decide
These look deliberate, and README.md or NOTES.md gives most of them. Each was tried, and could hurt a user.
- **`protect` refuses a box that has lost any waste,** though its ticket says to add the box. After `job.txt` on a stock with no box, `protect part 10 10 0 30 20 4` exits with 2. So whoever has already nicked the boss has to run the whole job again. This is the open question in NOTES.md.
- **A file that's cut off at a line end looks whole.** With just the first line of `stock.txt`, `job.txt` gives `protected-removed 0` and exit code 0.
- **An older `block.log.end` that's put back takes the workpiece back unnoticed.** A box that had been added was waste again, and `verify` said `ok`. The next `cut` then erased the later records for good, even though it was refused for having the wrong job.
- **A rapid is taken to be straight.** With `tool 2 5`, one from `-5 20 5` to `15 100 5` passes. A machine that drives both axes at one speed goes by `15 40 5`, and crashes through 75 cells.
- **`place` isn't checked.** It can take the tool through the block, from `-5 15 1` to `45 15 1`, with no cut and no crash. And a tool with no `holder` has nothing above its flutes, so `tool 4 2` can tunnel under 7 cells of material with no crash.
- **Only the commands that need a page notice that it's lost.** With `block.pages` emptied, `status` and a `cut` that had no moves left gave their totals and exit code 0. `status` and `report` do so even if the file is missing, though README.md gives 3 for a workpiece that has lost a file. `verify` does notice.
- **Memory has no limit.** README.md's 4,096 fins took 5.2 GB with `--page-size 65536`.

### What else was tried, and held
- 2,211 random jobs with ramps, holders, rapids and far-off points, at five page sizes, stopped and resumed in several batch sizes, with 26,319 calls of `protect` along the way. Totals, reports, crashes, columns and refusals all matched a separate model in exact fractions.
- 56 kills of `cut` and `protect`, by SIGKILL, SIGTERM and SIGINT, with `status` running beside them. The final report was that of an unbroken run.
- 4,044 truncations and flipped bits across the three files. Each command gave the right answer, or exited with 3.
- Odd folder names, links, pipes, a comment of 200 MB, the log as a job, bad numbers, closed or full output, and removing the folder during a `cut`.
- A rough surface of 6,000 × 6,000 columns at three page sizes, where no command took over 19 s. With 1,000 stacked boxes over 4,000 × 4,000 columns, `cut` took 7 s, `verify` 20 s and `protect` 28 s.

Not tried: power cuts, workpieces from earlier builds, and a file of 2^32 slots.

## 2027-01-09, a second review, at 059af8a
Two more bugs were found. The code hasn't changed since the review above, so its two are still open.

### Bug 3: saving the job file while `cut` runs can hide a gouge, and leave a job that can't resume
**Input.** The job's last move cuts protected material. While it runs, a comment is added at the top, and the file is saved in place, as `cp`, `>` and many editors do:

    printf 'block 4000 4000 100\nprotect 3000 3990 0 4000 4000 11\n' > big.txt
    awk 'BEGIN { print "tool 40 100\nplace 0 0 90"
      for (z = 90; z > 0; z -= 10) for (y = 0; y < 4000; y += 20)
        printf "move    0 %4d %d\nmove 4000 %4d %d\n", y, z, y, z }' > long.txt
    { echo '# checked by Anna'; cat long.txt; } > edited.txt
    block new part big.txt
    block cut part long.txt --batch 10 &
    sleep 1; cp edited.txt long.txt; wait $!

**Right answer.** Both versions have the same moves, and NOTES.md lets a job's comments change. So it's `protected-removed 10000` and exit code 1, as when nothing is saved. Or `cut` stops with 2, having logged only moves of the job, and can resume.

**What it did.** It printed `moves 3600` and `protected-removed 0`, and exited with 0. `report part --protected` prints nothing, against rule 5, and `verify` says `ok`. The last move was never cut, and 2,261 moves have the wrong volume, against rule 3. From then on, `cut` refuses both versions with "the job doesn't begin with the moves that have been cut already", so the whole job has to be run again.

The harm depends on the edit's length. On Bug 1's `long.txt`, comments of 2 to 18 bytes were added or removed, in 34 runs. In 27, `cut` stopped at a bad line that neither version has, and could resume. In the other 7 it couldn't, and one of those had exited with 0. With the default batch, copying a revision of the same size over a job of 32,000 moves gave totals that belong to neither, with no warning.

### Bug 4: after a facing cut, a holder that hits nothing makes a job of 2 s take 3 minutes
**Input.** In cells of 0.01 mm, 5 mm is faced off a 100 mm block. Then a small cutter in an 80 mm chuck engraves it, with the chuck 2.9 mm above the new top. Every move is level, so this isn't Bug 2.

    echo 'block 10000 10000 3000' > plate.txt
    awk 'BEGIN { print "tool 6000 1000\nplace -3000 2500 2500"
      print "move 13000 2500 2500\nmove 13000 7500 2500\nmove -3000 7500 2500"
      print "tool 20 300\nholder 8000 2000\nplace 4500 4500 2490"
      for (i = 0; i < 4000; i++) print "move", 4500 + i % 100 * 10, 4500 + int(i / 100) * 25, 2490 }' > face.txt
    block new part plate.txt
    block cut part face.txt

**Right answer.** `removed 50009591580` and no crash, in about 2 s. It takes 1.8 s without the `holder` line. With that line, it takes 1.8 s if it's stopped by `--through 3` and resumed, and 2.9 s with `--batch 10`. README.md says that a holder's cylinders that stay above the material are left out.

**What it did.** It gave that answer, and the same report, after 188 s on four cores.

### For the owner to decide
Each of these was tried, and could hurt a user.
- **Moves that are added to the job file while `cut` runs are left out, with no warning.** A gouge was appended a second into a run, which gave `protected-removed 0` and exit code 0. The next `cut` did find it. NOTES.md says to add moves to the end of the file, and doesn't say to wait.
- **A backup that's made of hard links isn't one, and using it can destroy the original.** With README.md's first example, run `cut part job.txt --through 1`, `cp -al part backup` and `cut part job.txt`. Then `cut backup job.txt --through 1`, which has nothing to cut, exits with 0, and `status part` exits with 3.
- **A smaller page size, which is README.md's remedy for columns with many intervals, can take 350 times the disk.** Equal neighbors stop being stored once when one column outgrows a page. With `--page-size 256`, 120 level fins across 2,000 × 2,000 columns took 7.9 MB and 8 s, and 130 took 2.8 GB and 49 s. At the default size, 2,000 fins across 256 × 256 columns took 96 KB, and 2,100 took 520 MB.
- **`verify` and `protect` can take ten times as long as the job, and keep `cut` out meanwhile.** The largest block had its lower half protected, and two diagonal moves with `tool 3 1000000`. With `--page-size 256`, `cut` took 16 s, `verify` 180 s, and repeating the box 192 s. At the default size, `verify` took 37 s.
- **`block.pages` can't be moved to a larger disk and linked.** `cut` and `verify` then exit with 2, and tell the user to edit package.stet. `status` still works.

### What else was tried, and held
- 400 random workpieces that were made and partly cut by up to three of five earlier builds, from bc81709 to f407329. This build added 850 boxes to them and finished their jobs, with holders and rapids. Totals, reports, crashes and columns matched those of a new workpiece whose stock had the boxes.
- 663 runs of `new`, `cut` and `protect` with a failure or a kill injected at one system call, including a full disk and a failed sync or rename. None claimed a success that it hadn't had, each `cut` and `protect` left a whole state, and running the command again gave the right answer.
- 960 imitated power cuts in `cut` and `protect`, with the old `block.log.end` and a random mix of old, new and garbage sectors in the other files. Each gave the earlier state, and resumed. A trace shows the syncs in the right order, including those of the folders that `new` makes.
- A stock of 1,000,000 boxes, a job of 5,000,000 moves, and 30,000 batches of one move, in which memory and open files stayed level.
- Odd numbers, spaces and bytes in a job, negative corners for `protect`, one workpiece inside another, a backup copied over a later state, a hangup under `nohup`, and all three standard streams closed.

Not tried: a real power cut, a network disk, a user without write access, and a file of 2^32 slots.
