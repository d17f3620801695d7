# What Remains of the Block

`block` checks a cutting job before a machine tool runs it. It cuts a model of the workpiece, and tells you what each move removed, which moves cut material that should have stayed, and which would crash the machine. The model is kept on disk, so it can be larger than memory, and a job that's killed resumes where it left off.

## Checking a job

Build the program with `stet build -o block`. It needs a *stock* file, which describes the uncut block, and a *job* file, which lists the tool's moves.

    cat > stock.txt <<END
    block 40 30 10
    protect 10 10 0 30 20 4   # this box mustn't be cut
    END
    cat > job.txt <<END
    tool 4 20
    place -5 15 6
    move 45 15 6              # a slot
    tool 6 2
    place 20 -5 3
    move 20 35 3              # an undercut, which is too deep
    END
    ./block new part stock.txt
    ./block cut part job.txt
    ./block report part --protected

`new` makes a workpiece in the folder `part`. `cut` runs the job and prints the totals, and `report` names the move that's to blame:

    moves 2
    original 12000
    removed 1000
    remaining 11000
    protected-removed 60
    move 2 line 6 removed 360 protected 60

Volumes are counted in cells. The block had 12,000, and the two moves removed 1,000, of which 60 were protected. The second move, on line 6 of the job, removed 360 cells, including all 60. So `cut` exits with 1.

| Exit code | What it means |
|-|-|
| 0 | The command worked. From `cut`, it also means that no move so far has cut protected material or crashed. |
| 1 | Some move so far has cut protected material or crashed. Only `cut` gives this code. |
| 2 | The command was refused or couldn't finish, and says why. The cause may be bad input, a job that changed, a busy workpiece, a failing disk or output that can't be written. |
| 3 | Something that the command needs from the workpiece is damaged or missing. |

### The lines of a stock and a job

| File | Line | What it does |
|-|-|-|
| stock | `block WIDTH DEPTH HEIGHT` | Gives the block's size in cells. It comes first, and only once. |
| stock | `protect X0 Y0 Z0 X1 Y1 Z1` | Protects the box with this lowest corner and this highest one. All other material is *waste*. |
| job | `tool DIAMETER LENGTH` | Chooses a cutter, with no holder. A job needs one before its first move or holder. |
| job | `holder DIAMETER LENGTH` | Stacks a cylinder that doesn't cut on the cutter, or on its last holder. A tool can have eight. |
| job | `place X Y Z` | Puts the tool at a point without cutting. A job needs one before its first move. |
| job | `move X Y Z` | Moves the tool to a point in a straight line, and cuts each cell whose center it reaches. |
| job | `rapid X Y Z` | Cuts just as `move` does, but is meant to go through air. |

Coordinates name grid lines, with the block's corner at 0 0 0 and z upward. All numbers are whole, and none may be beyond ±1,000,000. A cutter is an upright cylinder, and its position is the center of its bottom face. A `#` starts a comment, and every line has to end in LF or CR LF, even the last.

### The commands

| Command | What it does |
|-|-|
| `new FOLDER STOCK [--page-size N]` | Makes an uncut workpiece. A page is 256 to 65,536 bytes, and 4,096 by default. |
| `cut FOLDER JOB [--batch N] [--through N]` | Cuts the moves that haven't been cut, up to move N with `--through`, and prints the totals. To resume, run it again. It saves every 4,096 moves by default, so use a smaller batch if moves are slow. |
| `status FOLDER` | Prints the totals. Like `report` and `crashes`, it works while `cut` or `protect` runs. |
| `report FOLDER [--protected]` | Prints what each move removed, or just the moves that cut protected material. |
| `crashes FOLDER` | Prints each move that crashed. |
| `column FOLDER X Y` | Prints the heights and the material of each interval above one point, from the bottom up, as in `0 3 protected`. |
| `protect FOLDER X0 Y0 Z0 X1 Y1 Z1` | Protects another box, even in the middle of a job. From then on, every command answers as if the box had been in the stock file. |
| `verify FOLDER` | Reads every page, checks that none overlap, recounts the totals and prints `ok`. |

### Crashes

A move has crashed if its holder hits any cell, or if it's a rapid and removes any. The job goes on.

    echo 'block 60 30 40' > tall.txt
    cat > slot.txt <<END
    tool 6 20         # flutes that are 20 long
    holder 6 15       # the shank
    holder 30 20      # the chuck
    place -5 15 10
    move 30 15 10     # a slot that's 30 deep
    rapid 30 15 45    # straight up
    rapid 65 15 35    # clips the far edge
    END
    ./block new slot tall.txt
    ./block cut slot slot.txt
    ./block crashes slot

`cut` exits with 1, and its totals gain a line that counts the crashed moves:

    moves 3
    original 72000
    removed 4428
    remaining 67572
    protected-removed 0
    crashes 3
    move 1 line 5 rapid 0 holder 1960 box 0 12 30 33 18 40
    move 2 line 6 rapid 320 holder 320 box 27 12 30 33 18 40
    move 3 line 7 rapid 188 holder 0 box 46 12 36 60 18 40

`rapid` is the number of cells that a rapid removed, `holder` is the number that were hit, and `box` is the smallest box around them all. A holder hits each cell whose center it reaches and that no earlier move removed. On the way down the cutter goes ahead, so the cells that the same move removes aren't hit, but on the way up they can be. A holder removes nothing, so later moves can hit the same cells again.

## What's proved, and what's only tested

The proofs are about calls that return, and they start from what's in memory. Those about a batch of moves or a new box also assume a sound model, whose index describes its pages correctly, and whose pages read back as they were written. `stet prove --list-claims` lists the claims.

**These things are proved:**
- A cutter reaches exactly the cells whose centers are in its cylinder at some moment, and so does a holder, up to the top of the material. A move skips a page only if neither reaches any cell of the box around its material.
- In a batch of any size, however the pages are split, each move is credited with exactly the cells that it's the first to reach, with protected cells counted apart. The other cells are left as they were, so no material comes back. Holders and rapids make no difference to this.
- In a batch, a move has a crash just if the rule above says so, with exactly those cells and the smallest box around them.
- A batch's pages are synced before its credits and crashes are logged, and the totals count each once. No page is written over a slot that's marked as taken, and a batch frees slots only once it's logged.
- `cut` logs nothing until it has read moves that match the log's count and hash. It checks that the job file is unchanged before it cuts each batch, and before it gives totals. If it finishes, it exits with 1 just if those totals show a protected cut or a crash, and if it fails, the code is 2 or more.
- `protect` removes no cell and adds none, and in stored pages it protects just the cells in the box. It changes no file unless it has counted no waste removed from the box.
- A command opens its workpiece's folder at most once, and changes files only through that folder.

**Two things are checked at run time.** Removed plus remaining has to equal the original before a batch or a box is logged, and each page and log record has to match its checksum when it's read. It's proved that neither check is skipped, provided that a record doesn't change as it's read.

**All the rest is only tested,** including that:
- A good job runs to its end, with each move cut once and in order, and gives the same answers as a separate model of single cells.
- Stock files, job files and the log are read correctly, and the output is printed correctly.
- The model stays sound from batch to batch, and just the slots in use are marked as taken.
- After a kill, a power cut or a failing disk, a job resumes at the right move, and a box is protected wholly or not at all.
- A changed job is noticed, and damage is reported. Both rest in part on hashes of 64 bits.
- `protect` counts a box's lost waste correctly, and protects the parts of the block that are still uncut.
- `new` writes over nothing, `verify` finds wrong totals and pages, and earlier builds' workpieces still open.
- Commands that run at the same time, renamed folders and hard links do no harm, and moves through air are quick.

## Warnings and limits

### Stocks and jobs
- **A rapid is taken to be a straight line, though some machines move otherwise,** such as with each axis at its own top speed. A crash on such a path can be missed.
- **A file that's cut off just at a line end looks whole,** so a stock can lose its last boxes unnoticed, or a job its last moves. Anything but white space after the last LF is a bad line, even in a comment or a pipe. `new` then makes nothing, and `cut` cuts the moves before that line, exits with 2, and resumes once it's mended.
- **Edit a job only between runs.** If its file changes while `cut` runs, `cut` says so, prints no totals and exits with 2, and the next `cut` resumes as usual. Any write counts, and so does replacing or removing the file. `cut` goes by the file's identity, size and times, so `touch`, `chmod` and a new hard link count too.
- `cut` can't notice a write that keeps the job's size and times. That can be one within a tick of the disk's clock after the write before it (a few milliseconds, or 2 s on FAT), one that was under way when `cut` began, one through a memory mapping, or one that a network disk hasn't shown yet. Nor can it notice a change to the file that feeds a pipe, or one after its last look.
- **`protect` refuses a box if the job has already removed any of its cells as waste,** since a workpiece doesn't keep its moves and can't say which to blame. To find out, add the box to the stock file and cut a new workpiece. Or protect just what's left, with smaller boxes. A box that's protected already can always be repeated.

### The workpiece's folder
- **Back up and restore the whole folder,** while no `cut` or `protect` runs. An older `block.log.end` that's put back alone can take the workpiece back to that earlier state, with no warning.
- **Make a real copy, as `cp -r` does.** `cut` and `protect` change `block.log` and `block.pages` in place, so they exit with 2 and change nothing while either has another hard link. A link that's made during a `cut` stops it before its next batch. Commands that only read still work.
- **A workpiece's files can't be symbolic links to places outside its folder,** such as another disk. A command that needs such a file exits with 2. Move the whole folder instead.
- **`status`, `report` and `crashes` read only the log.** With `block.pages` damaged or gone, they still answer, and exit with 0. Use `verify` to check a whole workpiece.
- The folder may be renamed at any time, and a link to it repointed. A running command finishes on the workpiece that it began on, though a job file that's inside the folder then counts as changed.
- If the files are moved out of the folder, `cut` or `protect` stops with exit code 2, and can be run again where they are now. Don't put other files in their place until it has stopped, since it may be just about to save `block.log.end`.
- Workpieces from earlier builds still open and resume. But a build from before holders reports one as damaged once this build has cut it further, and a build from before `protect` does so once a box has been added.

### Time and space
- Memory holds a batch, the protected boxes, a byte for each slot of `block.pages` and the pages being cut. On four cores, 500,000 finishing moves over 20,000 × 20,000 columns took 39 s and 13 MB, and left 1.1 GB of pages.
- **Columns with thousands of intervals need far more memory,** at about 24 bytes for each interval in a page, and there's no fixed limit. A smaller page size is the remedy: cutting 4,096 fins across 256 × 256 columns took 2.4 GB, or 0.3 GB with `--page-size 256`.
- `protect` takes time for the part of the box's floor that has been cut, on one core. It took 7 to 11 s for 8,000 × 8,000 columns.
- `block.pages` can have 2^32 slots, which is 16 TiB at the default page size. A job that needs more panics.

## How it works

- **Pages** (`page`, `packing`) each hold a rectangle of the floor, with a list of solid intervals for each point. One that overflows is halved. Uncut parts of the block aren't stored.
- **The index** (`index`) is a tree whose branches are pages too. Each entry has a box around its material.
- **A batch** (`batch`, `step`, `page_cut`) is handed down the tree, and each branch gets the moves that may touch its box. A page that any of those may touch is read once, and gets all of its branch's moves, in order. It skips those that miss what's left of its material. Pages are cut on all cores.
- **A box that's added later** (`protection`) is written into the stored pages that it overlaps. Uncut parts get it from the list of boxes.
- **The log** (`history`, `log_file`) has a record for each batch and each added box. Changed pages go to free slots of `block.pages`, and the record to `block.log`. Once both are synced, replacing `block.log.end` commits the change.
- **The commands** (`main`) read a workpiece through `workpiece`, and change it through `writer`. `refusal` lists the reasons for refusing one.

The proofs' lemmas are in src/proofs/. The tests of whole commands are in src/end_to_end/, with a file for each subject, and the scripts in test/ run the built program. NOTES.md has the rules that must always hold, and the finer ones.
