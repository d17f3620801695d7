// Cells that are known just by their number and the smallest box around them.
part proofs/patches

import ./space { Bounds, Cell, Position, Span, all_cells }

pub type Patch {
  pub readonly cells: Int = 0,
  pub readonly box: Bounds? = none,
  parts: ProofOnly<List<Bounds>> = proof_only([]),
}
  claim @cells == all_cells().sum(cell => copies_in(@parts, cell))
  claim @cells >= 0 and (@cells == 0) == (@box is none)
  claim (@cells == 0) == every cell: Cell { copies_in(@parts, cell) == 0 }

  // The box fits inside just those boxes that have all the cells, so none of them is smaller.
  claim every other: Bounds {
    fits_in(@box, other) == every cell: Cell {
      if copies_in(@parts, cell) > 0 { other.has(cell) }
    }
  }

spec fn copies_in(parts: [Bounds], cell: Cell) -> Int { parts.count(part => part.has(cell)) }

// How many times the cell has been added.
pub spec fn Patch.copies(self, cell: Cell) -> Int { copies_in(@parts, cell) }

pub spec fn fits_in(box: Bounds?, other: Bounds) -> Bool {
  if box is some(inner) { other.encloses(inner) } else { true }
}

pub fn Patch.new() -> Patch {
  claim every cell: Cell { result.copies(cell) == 0 }

  Patch {}
}

// The cells at these heights above one point of the floor.
pub fn Patch.above(x: Position, y: Position, heights: Span) -> Patch {
  claim every cell: Cell {
    result.copies(cell) == Int(cell.x == x and cell.y == y and heights.has(cell.z))
  }

  box = Bounds { x: Span { low: x, high: x + 1 }, y: Span { low: y, high: y + 1 }, z: heights }
  proof counts_post(box)
  proof box_is_tight(box)
  Patch { cells: heights.length(), box, parts: proof_only([box]) }
}

pub fn Patch.add(edit self, other: Patch) {
  claim every cell: Cell {
    @copies(cell) == (old self).copies(cell) + other.copies(cell)
  }

  @cells += other.cells
  @box = around(@box, other.box)
  @parts = proof_only(@parts + other.parts)
}

// The smallest box that covers whichever of the two there are.
pub fn around(first: Bounds?, second: Bounds?) -> Bounds? {
  if first is some(box) { box.union(second else box) } else { second }
}
