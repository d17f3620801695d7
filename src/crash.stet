// A move has crashed if its holder hits any cell, or if it's a rapid and removes any.
import ./patch { Patch, around }
import ./space { Bounds }

// How many cells a move removed as a rapid, how many its holder hit, and the smallest box around
// them all. A cell may be in both counts.
pub data Crash { rapid: Int, holder: Int, box: Bounds }
  where rapid >= 0 and holder >= 0 and (rapid > 0 or holder > 0)

// Returns none if neither patch has a cell.
pub fn Crash.of(rapid: Patch, holder: Patch) -> Crash? {
  Crash { rapid: rapid.cells, holder: holder.cells, box: try around(rapid.box, holder.box) }
}

// Joins what one move did in two parts of the block.
pub fn Crash.join(self, other: Crash) -> Crash {
  Crash { rapid: @rapid + other.rapid, holder: @holder + other.holder, box: @box.union(other.box) }
}
