# Notes

## Rules that must always hold
1. Material never comes back.
2. The removed volume plus the remaining volume equals the original, in whole cells.
3. A cell is credited to the first move that reaches it, however the moves are batched and the pages are split.
4. A page is skipped only when its bounds prove that the tool, with its holder, misses all its material.
5. Every cut into protected material is reported, against the move that made it.
6. Every crash is listed once, against the move that made it, and no other move is listed. The list is the same whatever the batch size and page size, and however often the job is stopped or killed.
7. Adding holders to a job, or changing `move` to `rapid`, never changes what any move removes.
8. After a kill or a power cut, the model is exactly as some move left it, and a box that was being added is either wholly protected or not added at all. The job resumes with the next move, so no move is lost or counted twice.
9. Damaged bytes are never read as material.
10. Every move that `cut` logs is a move of the job as it stood when that `cut` began.
11. Wherever a job file is cut off, only moves of the whole job are cut, and running the whole job afterwards gives the same report as if it had come first.
12. Once `protect` has added a box, every command answers as if the box had been in the stock file. So it never changes how many cells any move removes, or the list of crashes.
13. `protect` refuses a box if any cell of it was removed while it was waste, since the log can't name the move that rule 5 would blame. Cells that were protected already when they were removed don't stop it. A `protect` that's refused changes nothing.
14. A command never changes another workpiece, or mixes the files of two. It finishes on the workpiece that it began on, or exits with 2 and leaves that one able to resume.
15. A workpiece that an earlier build made still opens and resumes, even with holders and rapids in its later moves, and takes `protect`.

## Other rules

### Stock files and job files
- A byte-order mark at the start of a file is no part of its first line.
- A line with a CR in the middle of it is a bad line, even in a comment.
- Protected boxes may overlap, and a cell counts once. A box that's empty or reaches outside the block is refused.
- A `holder` line may come between moves, and then adds to the cylinders that the tool has. A cylinder may be narrower than what it stands on, and the stack may reach above 1,000,000.

### What a move cuts and hits
- `tool`, `holder` and `place` cut nothing and hit nothing. A move cuts and hits at both of its ends, even if they're the same point.
- A center that's exactly on the tool's surface is cut. So along an axis, a tool with an odd diameter cuts one cell wider than that.
- Protected material doesn't stop the tool. It's removed like any other material, and counted apart.
- A cell counts once in a move's hits, however many cylinders reach it. Protected cells are hit like any others.
- `report` and `crashes` give the line that a move was on when it was cut.

### Stopping and resuming
- A workpiece has one job. To go on to another, add its moves to the end of the job file. A job that doesn't begin with the moves that have been cut is refused, though its comments and spacing may change.
- A move's holder, and whether it's a rapid, are part of the job. Holders are compared line by line, so one cylinder isn't the same as two of its diameter that are as long together.
- After a kill, the moves of the unfinished batch are cut again. With batches of one move, that's only the move that was interrupted.
- `--through` never undoes a move. If the job is already past that move, nothing is cut.
- A job with a bad line is cut up to that line, and resumes there once the line is mended. A `--through` that stops before that line doesn't read it. But each `cut` reads the moves that have been cut again, whatever its `--through`, so a bad line among those stops the job until it's mended.
- If the job changes while `cut` runs, that's what `cut` reports, whatever else went wrong. The batch that was being cut is still logged.

### The workpiece's folder
- `new` refuses a folder whose `block.log` or `block.pages` has anything in it, unless that's just what an unfinished `new` leaves.
- While `cut` or `protect` runs, `new`, `cut`, `protect`, `column` and `verify` are refused as busy, and so are `cut` and `protect` while any of those runs.
- A workpiece's file may be a symbolic link to another place in its folder. Renaming the folder may then stop a command, with exit code 2.
- An older `block.log.end` that's put back alone needn't be noticed. Each command then gives that earlier state's answer, or exits with 3. If the workpiece has since been taken back and cut differently, an end that falls inside a record is damage, and one that falls between two gives the new history's state there.
- The file of pages keeps the slots that its largest batch or `protect` replaced, so it can be about twice the model's size.
