# Notes

## Open questions about the spec
- **Does "cut in place" forbid moving a page?** It's taken to mean that there's one model, which each job changes, and never a second copy. A changed page goes to a free slot of the same file, and its old slot is reused once the batch is logged, so that a kill can't leave half a page.
- **Does "the exact move" mean that no work is repeated?** It's taken to mean that after a kill the model is exactly as some move left it, and that the job goes on from the next move. The work of the unfinished batch is done again. With batches of one move, that's only the move that was interrupted.
- **Does protected material stop the tool?** It's taken not to, since the spec asks for such cuts to be reported. It's removed like any other material, and counted apart.
- **What shape is a tool?** The spec doesn't say. It's an upright cylinder that moves in straight lines. Its length is finite, so it can undercut, which is what divides an interval.
- **How much memory may a job take?** The spec gives no figure. It doesn't grow with the model, but it does with the intervals in a column, to gigabytes for thousands of them (README.md). The alternative is to split pages by their size in memory too, while they're being cut.
- **Must an older `block.log.end` be noticed?** If that file alone is put back from a backup, the workpiece goes back to that batch, and the later moves are cut again. That's reported as damage only if the batch's pages have been reused. One batch back looks just like a kill, but more could be refused.

## Rules that must always hold
1. Material never comes back.
2. The removed volume plus the remaining volume equals the original, in whole cells.
3. A cell is credited to the first move that reaches it, however the moves are batched and the pages are split.
4. A page is skipped only when its bounds prove that the tool misses all its material.
5. Every cut into protected material is reported, against the move that made it.
6. After a kill or a power cut, the model is exactly as some move left it, and the job resumes with the next. No move is lost or counted twice.
7. Damaged bytes are never read as material.
8. Wherever a job file is cut off, only moves of the whole job are cut, and running the whole job afterwards gives the same report as if it had come first.

## Other rules
- A workpiece has one job. To go on to another, add its moves to the end of the job file. A job that doesn't begin with the moves that have been cut is refused, though its comments and spacing may change.
- `new` refuses a folder whose `block.log` or `block.pages` has anything in it, unless that's just what an unfinished `new` leaves.
- A report gives the line that a move was on when it was cut.
- Lines end in LF or CR LF. A line with a CR in the middle of it is a bad line, even in a comment.
- A job with a bad line is cut up to that line, and resumes there once the line is mended. A `--through` that stops before that line doesn't read it.
- The moves that have been cut are read again by each `cut`, whatever its `--through`. So a bad line among them, such as a last line with no line end, stops the job until it's mended.
- A byte-order mark at the start of a file is no part of its first line.
- `--through` never undoes a move. If the job is already past that move, nothing is cut.
- A center that's exactly on the tool's surface is cut. So along an axis, a tool with an odd diameter cuts one cell wider than that.
- `tool` and `place` cut nothing. A move cuts at both of its ends, even if they're the same point.
- Protected boxes may overlap, and a cell counts once. A box that's empty or reaches outside the block is refused.
- While a job runs, `new`, `cut`, `column` and `verify` are refused as busy, and so is `cut` while any of those runs.
- Pages are never merged, and a page with no material is dropped. The file of pages also keeps the slots that its largest batch replaced, so it can be about twice the model's size.
