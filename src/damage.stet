// The failure for a workpiece's file that doesn't hold what was written to it.
import io

pub data Damaged { problem: Text }

// Opens one of the files that every workpiece has, so that it's damage if the file is missing.
pub fn require_file(name: Str, open: fn() -> io.File fails io.Error) -> io.File {
  open() catch io.Error { reason: :missing, .. } { fail Damaged { problem: "{name} is missing" } }
}
