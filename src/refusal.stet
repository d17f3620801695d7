// The reasons for refusing a command, each of which gives exit code 2. So does bad input, which is
// a `BadLine` or a `BadBox` and has a message of its own, and so does an `io.Error`.
pub table Refusal | message: Str {
  missing         | "there's no workpiece in that folder"
  exists          | "that folder already has a workpiece"
  in_the_way      | "that folder already has a block.log or a block.pages, which would be lost"
  busy            | "the workpiece is busy with another command"
  hard_linked
    | "the workpiece shares block.log or block.pages with another hard link, "
      + "so make a real copy, as with cp -r, and use that"
  outside_floor   | "that point is outside the block"
  other_job       | "the job doesn't begin with the moves that have been cut already"
  job_changed     | "the job changed while it was being cut, so run it again to resume"
  box_is_cut      | "moves have already cut waste from that box, and the log can't say which"
}
