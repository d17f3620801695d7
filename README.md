# What Remains of the Block

`block` checks a long cutting job against a model of the workpiece that's too big for memory. Each point of the floor holds a list of solid height intervals, in pages on disk. It reports what each move removed, which moves cut protected material and which would crash the machine, and after a kill it resumes where its log ends.

## Running it

Build it with `stet build -o block`. Then:

    cat > stock.txt <<END
    block 40 30 10            # width, depth and height, in cells
    protect 10 10 0 30 20 4   # a box that mustn't be cut, by its two corners
    END
    cat > job.txt <<END
    tool 4 20                 # diameter and length
    place -5 15 6             # puts the tool there without cutting
    move 45 15 6              # a slot
    tool 6 2
    place 20 -5 3
    move 20 35 3              # an undercut, which is too deep
    END
    ./block new part stock.txt
    ./block cut part job.txt
    ./block report part --protected
    ./block column part 20 12

This prints:

    moves 2
    original 12000
    removed 1000
    remaining 11000
    protected-removed 60
    move 2 line 6 removed 360 protected 60
    0 3 protected
    5 10 waste

| Command | What it does |
|-|-|
| `new FOLDER STOCK [--page-size N]` | Makes an uncut workpiece. A page is 256 to 65,536 bytes, and 4,096 by default |
| `cut FOLDER JOB [--batch N] [--through N]` | Cuts the moves that haven't been cut, up to move N if that's given, and prints the totals. To resume, run it again. It logs every 4,096 moves by default, so use a smaller batch if moves are slow |
| `protect FOLDER X0 Y0 Z0 X1 Y1 Z1` | Adds a protected box, even in the middle of a job, unless the job has already cut waste from it |
| `status FOLDER` | Prints the totals, even while a job runs |
| `report FOLDER [--protected]` | Prints what each move removed, or just the moves that cut protected material |
| `crashes FOLDER` | Prints each move that crashed. Like `report`, it works while a job runs |
| `column FOLDER X Y` | Prints the intervals above one point, from the bottom up |
| `verify FOLDER` | Reads every page, checks that none overlap, and recounts the totals, protected cells and crashed moves included |

The exit code is 1 from `cut` if any move so far has cut protected material or crashed, 2 for bad input, a job that changed, a busy workpiece, a failing disk or output that can't be written, and 3 for a workpiece that's damaged or has lost a file.

Coordinates are whole numbers that name grid lines, with the block's corner at 0 0 0 and z upward. No number may be beyond ±1,000,000. A tool is an upright cylinder, and its position is the center of its bottom face. It moves in straight lines, and cuts each cell whose center it reaches.

Every line of a stock or a job has to end in LF or CR LF, even the last, and even in a pipe. Anything but white space after the last LF is a bad line, even a comment, since the file may be cut short. `new` then makes nothing, and `cut` cuts the moves before that line, exits with 2, and resumes once it's mended. **A file that's cut off just at a line end looks whole,** so a stock can still lose its last boxes unnoticed, or a job its last moves.

**Edit a job between runs.** If its file changes while `cut` runs, `cut` says so, prints no totals and exits with 2. It looks before each batch and at the end, so it has logged only moves of the job as it was, and the next `cut` resumes as usual.
- A change is any write to the file, even of a comment, of the same bytes or past `--through`. So is a name that now leads to another file, or to none. `cut` goes by the file's identity, size and times, so `touch`, `chmod` and a new hard link count too.
- It can't notice a write that keeps the size and doesn't move the times. That can be one within a tick of the disk's clock after the write before it (a few milliseconds, or 2 s on FAT), one that was already under way when `cut` began, one through a memory mapping, or one that a network disk hasn't shown yet. Nor can it notice a change to the file that feeds a pipe, or one that comes after its last look.

A workpiece's folder may be renamed at any time, and a link to it repointed. A command that's running finishes on the workpiece that it began on, though a job file that's inside the folder then counts as changed. If its files are moved out of the folder, a `cut` or `protect` stops with exit code 2, and can be run again where they are now. But don't put other files in their place until it has stopped, since it may be just about to save `block.log.end`.

Back up and restore a workpiece's whole folder, while no `cut` or `protect` runs. Its files only make sense together: an older `block.log.end` that's put back alone can take the workpiece back to that earlier state, with no warning.

**Make a real copy, as `cp -r` does, and not one of hard links.** `cut` and `protect` change `block.log` and `block.pages` in place, so they refuse a workpiece in which either has another hard link, with exit code 2 and before changing anything. If a link is made while `cut` runs, it stops before its next batch. Commands that only read still work, and the others do again once the other links are gone.

## Protecting another box

    ./block protect part 0 0 0 8 8 10

The corners are as on a stock's `protect` line, and a bad box is refused for the same reasons. From then on, every command answers as if the box had been in the stock file, and the next `cut` takes the same job and goes on with the next move. If `protect` is killed or the power fails, either the whole box is protected or nothing has changed. It's refused as busy whenever `cut` would be, and `status`, `report` and `crashes` work while it runs.

**A box is refused, with exit code 2, if the job has already removed any of its cells as waste.** Those would be cuts into protected material, and a workpiece doesn't keep its moves, so it can't say which to blame. To find out, add the box to the stock file and cut a new workpiece. Or protect just what's left, with smaller boxes. Cells that were protected already when they were removed don't stand in the way, so a box can always be repeated.

It takes time for the part of the box's floor that has been cut, on one core: 0.02 s for 300 × 300 columns, and 7 to 11 s for 8,000 × 8,000, in 3 MB. Workpieces from earlier builds take the command too, but those builds then report them as damaged.

## Crashes

`holder DIAMETER LENGTH` stacks a cylinder that doesn't cut on the tool, or on its last holder. A tool can have eight, and the next `tool` line starts a bare one. `rapid X Y Z` is a move that's meant to go through air. It cuts just as `move` does. **A rapid is taken to be a straight line, though some machines move otherwise,** such as with each axis at its own top speed, and a crash on such a path can be missed.

    echo 'block 60 30 40' > tall.txt
    cat > slot.txt <<END
    tool 6 20         # flutes that are 20 long
    holder 6 15       # the shank
    holder 30 20      # the chuck
    place -5 15 10
    move 30 15 10     # a slot that's 30 deep
    rapid 30 15 45    # straight up
    rapid 65 15 35    # clips the far edge
    END
    ./block new slot tall.txt
    ./block cut slot slot.txt
    ./block crashes slot

`cut` exits with 1, and this prints:

    moves 3
    original 72000
    removed 4428
    remaining 67572
    protected-removed 0
    crashes 3
    move 1 line 5 rapid 0 holder 1960 box 0 12 30 33 18 40
    move 2 line 6 rapid 320 holder 320 box 27 12 30 33 18 40
    move 3 line 7 rapid 188 holder 0 box 46 12 36 60 18 40

A move has crashed if its holder hits any cell, or if it's a rapid and removes any. The job goes on. `rapid` is the number of cells that a rapid removed, `holder` is the number that were hit, and `box` is the smallest box around them all, by its two corners. The totals have a `crashes` line only once there's been one.

A holder hits each cell whose center it reaches and that no earlier move removed. On the way down the cutter goes ahead, so the cells that the same move removes aren't hit, but on the way up they can be. A holder removes nothing, so later moves can hit the same cells again.

Workpieces from before there were holders still open and resume. But once this build has cut one further, an earlier build reports it as damaged.

## How it works

- **Pages** (`page`, `packing`) hold a rectangle of columns, with equal neighbors stored once. One that overflows is halved. A single column that overflows takes several slots. Uncut parts of the block aren't stored.
- **The index** (`index`) is a tree whose branches are pages too. Each entry has a box around its material.
- **A batch** (`batch`) is handed down the tree, and each entry gets the moves that may touch its box, which a sloping move does only where it's at that height. So a page is read and written at most once per batch, and takes its moves in order. Pages are cut on all cores. A holder is checked against each page as the moves before it left that page, and a cutter or a cylinder that stays above the material is left out, even if it's an earlier move of the same batch that has cleared its way.
- **A box that's added later** (`protection`) is written into the stored pages that it overlaps, and committed as a batch is. Uncut parts get it from the list of boxes.
- **The folder** (`home`) is opened once, and a command reaches the workpiece's files through it.
- **The log** (`history`, `log_file`) has a record for each batch, with the new root and each move's credit and crash, and one for each box that's added. Changed pages go to free slots of `block.pages`, and the record to `block.log`. Once both are synced, replacing `block.log.end`, which says where the log ends, commits the batch.

Memory holds a batch, the protected boxes, a byte for each slot and the pages being cut. An unpacked page takes about 24 bytes for each interval of each column. On four cores, 500,000 finishing moves over 20,000 × 20,000 columns took 39 s and 13 MB, and left 1.1 GB of pages. Another job left 6.2 GB, and took 19 MB.

Columns with thousands of intervals need far more, and a smaller page size is the remedy: cutting 4,096 fins across 256 × 256 columns took 2.4 GB, or 0.3 GB with `--page-size 256`. The file of pages can have 2^32 slots, which is 16 TiB at the default size, and a job that needs more panics.

## What's proved, and what isn't

`stet prove --list-claims` lists the claims, and src/proofs/ has their lemmas. Two gaps apply to all of them:
- They're about calls that return. That a good job runs to its end is only tested.
- They start from what's in memory. That a command gets the right moves and boxes from its input, and the latest index, totals and boxes from the log, is only tested.

**Proved, in memory:**
- The cells computed for a move are exactly those whose centers its cylinder reaches at some moment. `Move.reaches` defines that, apart from the code.
- The same goes for a holder, up to the top of the material. `Move.holder_reaches` stacks its cylinders on the cutter. On the way down, a holder never gets to a cell before a cutter that removes it.
- The box computed for a page or a branch encloses all of its material. A move skips it only if neither the tool nor its holder reaches any cell of that box.
- An uncut page is protected just where the boxes are, however they overlap.
- Cutting a page removes just the cells that the move reaches, and reports just those, with their protected share. No material appears.
- Splitting and packing a page keep each cell once, in its place and of its material, and the parts don't overlap. A packed page unpacks to the same cells. What was cut from a page and what's left add up to what it held.
- Each move that's read goes into the job's hash, with all of its numbers, its holder and whether it's a rapid.

**Proved of one batch,** whatever its size and however the pages are split:
- Each move is credited with exactly the cells that it's the first to reach, with waste and protected cells counted apart.
- What's left is exactly the cells that no move of the batch reaches, as they were. So no material comes back.
- Holders and rapids make no difference to either of those.
- A move has a crash just if its holder hits a cell, or it's a rapid and removes one. The crash counts exactly those cells, and its box is the smallest around them. `crashes_into` defines the rule, apart from the code.

These proofs assume a sound model: the index describes its pages correctly, and each page and branch reads back as it was written. That the model stays sound from batch to batch, and after a restart, is only tested.

**Proved of saving a batch:**
- It starts from the index that the command read from the log, or last logged. It logs the new index and each move's credit and crash, with totals that count each of them once.
- Its pages are synced before it's logged, and the log is synced before its end moves.
- Writing a page never overwrites a slot that's marked as taken, and shortening the file of pages never cuts one off. Nothing else writes into that file in place. That the marks are on just the slots in use is only tested.
- The slots that a batch gives up are freed once it's logged, and not before. The lowest free slot is used first.

**Proved of every command:** it opens its workpiece's folder at most once, and no other part of it changes a file by its path. That it also reads the workpiece only through that folder, so that a rename makes no difference, is only tested.

**Proved of `cut`,** whatever its options:
- It logs nothing and gives no totals until it has read moves that match the log's count and hash. That it then cuts each later move of the job, once and in order, is only tested.
- It checks that the job file is unchanged between reading a batch and cutting it, and again before it gives totals. That the check notices a change is only tested.
- If it finishes, it exits with 1 when its totals show a cut into protected material or a crash, and otherwise with 0. If it fails, the code is 2 or more. That those totals include every batch is only tested.

**Proved of `protect`:**
- In a sound model, it removes no cell and adds none. In the stored pages, the cells in the box become protected, and the others stay as they were.
- The pages are synced first, and then one record logs both the box and the new index. The job's place and totals stay as they were.
- It changes no file unless it has counted no waste removed from the box. That this count is right is only tested.

Uncut parts of the block have no stored pages, and are protected only because later commands read the box back from the log. So for those parts, the protection is only tested.

**Checked at run time:**
- Removed plus remaining equals the original, before each batch or box is logged. It's proved that neither is logged without that check.
- Every page and record is checked against its checksum when it's read. It's proved that one which doesn't match is never returned, provided that a record doesn't change as it's read, and that a bad record is never skipped. That the command then exits with 3 is only tested.

**Only tested:**
- That whole jobs give the credits, crashes and columns of a separate model of single cells, in batches of any size, that the credits and crashes are the same across restarts, and that the file of pages stops growing.
- That the files give back what was written, that damage is reported, that an older `block.log.end` from the same history gives its own state's answers or exit code 3, and that `verify` finds wrong bounds, volumes and totals, and pages that overlap.
- That a workpiece from before holders opens and resumes, and that a wide holder above the block doesn't double a job's time.
- That a move skips the boxes that it doesn't come close to, whatever its slope, and that a job which faces the block first is about as quick in one run as in two.
- That `protect` refuses just the boxes that are bad or have lost waste, that the others give the answers of a stock that has them, that it's all or nothing after a kill, a power cut or a failing disk, and that an earlier build's workpiece takes it.
- That `cut` and `protect` refuse files that have another hard link, and leave both workpieces whole.
- That `new` writes over nothing. It's proved to look first, but what it finds is only tested.
- That a job resumes at the right move after a kill, a power cut or a failing disk. These are simulated at each file operation, and the built program is killed too.
- That the job which was begun is accepted, and that a changed one has another hash. This rests on 64 bits, as the checksums do.
- That stock and job files are read correctly, even if they're cut off at any byte, and all that the commands print.
- That commands which run at the same time don't disturb each other.
