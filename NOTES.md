# Notes

## Open questions about the spec
- **Does "cut in place" forbid moving a page?** It's taken to mean that there's one model, which each job changes, and never a second copy. A changed page goes to a free slot of the same file, and its old slot is reused once the batch is logged, so that a kill can't leave half a page.
- **Does "the exact move" mean that no work is repeated?** It's taken to mean that after a kill the model is exactly as some move left it, and that the job goes on from the next move. The work of the unfinished batch is done again. With batches of one move, that's only the move that was interrupted.
- **Does protected material stop the tool?** It's taken not to, since the spec asks for such cuts to be reported. It's removed like any other material, and counted apart.
- **What shape is a tool?** The spec doesn't say. It's an upright cylinder that moves in straight lines. Its length is finite, so it can undercut, which is what divides an interval.

## Rules that must always hold
1. Material never comes back.
2. The removed volume plus the remaining volume equals the original, in whole cells.
3. A cell is credited to the first move that reaches it, however the moves are batched and the pages are split.
4. A page is skipped only when its bounds prove that the tool misses all its material.
5. Every cut into protected material is reported, against the move that made it.
6. After a kill or a power cut, the model is exactly as some move left it, and the job resumes with the next. No move is lost or counted twice.
7. A damaged file is reported, and never read as material.
