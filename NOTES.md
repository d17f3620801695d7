# Notes

## Open questions about the spec
- **Must a `block.log.end` from an abandoned history be noticed?** Say that a workpiece is taken back to an earlier state and then cut differently, and that an end from before that is put back alone. If it falls inside a record, that's damage. If it happens to fall between two, commands give the state of the new history there, and not the one that the end came from. That's taken to be acceptable, since the end is only an offset. To notice it, the file would need a new format.

## Rules that must always hold
1. Material never comes back.
2. The removed volume plus the remaining volume equals the original, in whole cells.
3. A cell is credited to the first move that reaches it, however the moves are batched and the pages are split.
4. A page is skipped only when its bounds prove that the tool misses all its material.
5. Every cut into protected material is reported, against the move that made it.
6. After a kill or a power cut, the model is exactly as some move left it, and the job resumes with the next. No move is lost or counted twice.
7. Damaged bytes are never read as material.
8. Wherever a job file is cut off, only moves of the whole job are cut, and running the whole job afterwards gives the same report as if it had come first.

## Other rules
- A workpiece has one job. To go on to another, add its moves to the end of the job file. A job that doesn't begin with the moves that have been cut is refused, though its comments and spacing may change.
- `new` refuses a folder whose `block.log` or `block.pages` has anything in it, unless that's just what an unfinished `new` leaves.
- After a kill, the moves of the unfinished batch are cut again. With batches of one move, that's only the move that was interrupted.
- Protected material doesn't stop the tool. It's removed like any other material, and counted apart.
- A report gives the line that a move was on when it was cut.
- Lines end in LF or CR LF. A line with a CR in the middle of it is a bad line, even in a comment.
- A job with a bad line is cut up to that line, and resumes there once the line is mended. A `--through` that stops before that line doesn't read it.
- The moves that have been cut are read again by each `cut`, whatever its `--through`. So a bad line among them, such as a last line with no line end, stops the job until it's mended.
- A byte-order mark at the start of a file is no part of its first line.
- `--through` never undoes a move. If the job is already past that move, nothing is cut.
- A center that's exactly on the tool's surface is cut. So along an axis, a tool with an odd diameter cuts one cell wider than that.
- `tool` and `place` cut nothing. A move cuts at both of its ends, even if they're the same point.
- Protected boxes may overlap, and a cell counts once. A box that's empty or reaches outside the block is refused.
- While a job runs, `new`, `cut`, `column` and `verify` are refused as busy, and so is `cut` while any of those runs.
- An older `block.log.end` that's put back alone needn't be noticed. Each command then gives that earlier state's answer, or exits with 3, apart from the open question above.
- There's no fixed limit on memory.
- A changed page may move to a free slot of the same file.
- Pages are never merged, and a page with no material is dropped. The file of pages also keeps the slots that its largest batch replaced, so it can be about twice the model's size.
