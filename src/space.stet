// Positions and shapes on the grid. Coordinates name grid lines, and the cell (x, y, z) is the unit
// cube from there to (x + 1, y + 1, z + 1).
part proofs/all_cells

// The largest round limit at which a block's volume fits in an Int.
pub const max_length = 1_000_000

// A grid line of the block.
pub type Position = Int where 0 <= it <= max_length

// The cells along one axis from `low` up to, but not including, `high`. It's never empty.
pub data Span { low: Position, high: Position } where low < high

pub fn Span.length(self) -> Int { @high - @low }

pub spec fn Span.has(self, cell: Int) -> Bool { @low <= cell < @high }

pub fn Span.encloses(self, other: Span) -> Bool { @low <= other.low and other.high <= @high }

pub fn Span.overlaps(self, other: Span) -> Bool { @low < other.high and other.low < @high }

pub fn Span.intersection(self, other: Span) -> Span? {
  span_between(max(@low, other.low), min(@high, other.high))
}

// The smallest span that covers both.
pub fn Span.union(self, other: Span) -> Span {
  Span { low: min(@low, other.low), high: max(@high, other.high) }
}

fn Span.halves(self) -> (Span, Span) {
  require @length() > 1

  middle = @low + @length() / 2
  (Span { low: @low, high: middle }, Span { low: middle, high: @high })
}

// The cells from `low` to `high` that a block can have, or none if there aren't any.
pub fn span_between(low: Int, high: Int) -> Span? {
  (from, to) = (max(low, 0), min(high, max_length))
  if from < to { Span { low: from, high: to } } else { none }
}

pub spec data Cell { x: Int, y: Int, z: Int }

// Whether any block can have this cell.
pub spec fn Cell.is_in_space(self) -> Bool {
  0 <= @x < max_length and 0 <= @y < max_length and 0 <= @z < max_length
}

// All the cells that any block can have, so that a claim can count them.
pub spec fn all_cells() -> [Cell] {
  opaque
  range_list(0, max_length).flat_map(y => cells_of_row(y))
}

spec fn cells_of_row(y: Int) -> [Cell] {
  range_list(0, max_length).flat_map(x => cells_above(x, y))
}

spec fn cells_above(x: Int, y: Int) -> [Cell] {
  range_list(0, max_length).map(z => Cell { x, y, z })
}

// A box of cells.
pub data Bounds { x: Span, y: Span, z: Span }

pub spec fn Bounds.has(self, cell: Cell) -> Bool {
  @x.has(cell.x) and @y.has(cell.y) and @z.has(cell.z)
}

pub fn Bounds.cells(self) -> Int { @area().points() * @z.length() }

pub fn Bounds.overlaps(self, other: Bounds) -> Bool {
  @x.overlaps(other.x) and @y.overlaps(other.y) and @z.overlaps(other.z)
}

pub fn Bounds.intersection(self, other: Bounds) -> Bounds? {
  Bounds {
    x: try @x.intersection(other.x),
    y: try @y.intersection(other.y),
    z: try @z.intersection(other.z),
  }
}

// The smallest box that covers both.
pub fn Bounds.union(self, other: Bounds) -> Bounds {
  Bounds { x: @x.union(other.x), y: @y.union(other.y), z: @z.union(other.z) }
}

pub fn Bounds.encloses(self, other: Bounds) -> Bool {
  @x.encloses(other.x) and @y.encloses(other.y) and @z.encloses(other.z)
}

// A rectangle of the floor.
pub data Area { x: Span, y: Span }

pub fn Area.points(self) -> Int { @x.length() * @y.length() }

pub fn Area.has(self, x: Int, y: Int) -> Bool { @x.low <= x < @x.high and @y.low <= y < @y.high }

pub fn Area.overlaps(self, other: Area) -> Bool { @x.overlaps(other.x) and @y.overlaps(other.y) }

pub spec fn Area.covers(self, cell: Cell) -> Bool { @x.has(cell.x) and @y.has(cell.y) }

pub fn Bounds.area(self) -> Area { Area { x: @x, y: @y } }

pub fn Area.with_heights(self, z: Span) -> Bounds { Bounds { x: @x, y: @y, z } }

// Divides the area across its longer side.
pub fn Area.halves(self) -> (Area, Area) {
  require @points() > 1

  if @x.length() > @y.length() {
    (left, right) = @x.halves()
    (Area { x: left, y: @y }, Area { x: right, y: @y })
  } else {
    (front, back) = @y.halves()
    (Area { x: @x, y: front }, Area { x: @x, y: back })
  }
}
