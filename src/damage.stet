// The failure for a workpiece's file that doesn't hold what was written to it.
pub data Damaged { problem: Text }
