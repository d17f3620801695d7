// A move has crashed if its holder hits any cell, or if it's a rapid and removes any.
import ./patch { Patch, around }
import ./space { Bounds, Cell }

// How many cells a move removed as a rapid, how many its holder hit, and the smallest box around
// them all. A cell may be in both counts.
pub data Crash { rapid: Int, holder: Int, box: Bounds }
  where rapid >= 0 and holder >= 0 and (rapid > 0 or holder > 0)

// The cells that a move removed as a rapid, and those that its holder hit.
pub data Contact { rapid: Patch, holder: Patch }

pub spec type Cause = rapid | holder

// How many times the cell is counted for this cause.
pub spec fn Contact.copies(self, cause: Cause, cell: Cell) -> Int {
  if cause is :rapid { @rapid.copies(cell) } else { @holder.copies(cell) }
}

// Adds what the same move met in another part of the block.
pub fn Contact.add(edit self, other: Contact) {
  claim every cause: Cause {
    every cell: Cell {
      @copies(cause, cell) == (old self).copies(cause, cell) + other.copies(cause, cell)
    }
  }

  @rapid.add(other.rapid)
  @holder.add(other.holder)
}

// Returns none if there's no cell of either kind.
pub fn Contact.crash(self) -> Crash? {
  Crash { rapid: @rapid.cells, holder: @holder.cells, box: try around(@rapid.box, @holder.box) }
}
