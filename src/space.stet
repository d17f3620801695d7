// Positions and shapes on the grid. Coordinates name grid lines, and the cell (x, y, z) is the unit
// cube from there to (x + 1, y + 1, z + 1).

// The largest round limit at which a block's volume fits in an Int.
pub const max_length = 1_000_000

// A grid line of the block.
pub type Position = Int where 0 <= it <= max_length

// The cells along one axis from `low` up to, but not including, `high`. It's never empty.
pub data Span { low: Position, high: Position } where low < high

pub fn Span.length(self) -> Int { @high - @low }

pub spec fn Span.has(self, cell: Int) -> Bool { @low <= cell < @high }
