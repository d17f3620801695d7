// Why building columns upward, a box at a time, marks just the protected cells.
part of page

spec fn is_under(box: Bounds, x: Int, y: Int) -> Bool { box.x.has(x) and box.y.has(y) }

// Whether the column reaches to the top of the highest box over it, and is right so far.
spec fn is_marked(column: Column, boxes: [Bounds], x: Int, y: Int) -> Bool {
  (every box in boxes {
    if is_under(box, x, y) { box.z.high <= column.top() }
  })
    and (column.top() == 0
      or any box in boxes { is_under(box, x, y) and box.z.high == column.top() })
    and every z in 0..column.top() {
      column.at(z)
        == if boxes.any(box => box.has(Cell { x, y, z })) { Material.protected } else { :waste }
    }
}

spec fn is_raised(before: Column, after: Column, box: Bounds, x: Int, y: Int) -> Bool {
  if not is_under(box, x, y) { return after == before }
  after.top() == max(before.top(), box.z.high) and every z in 0..after.top() {
    after.at(z)
      == if z < before.top() { before.at(z) } else if z < box.z.low { :waste } else { :protected }
  }
}

spec fn is_filled(before: Column, after: Column, height: Int) -> Bool {
  every z: Int {
    after.at(z) == if before.top() <= z < height { some(Material.waste) } else { before.at(z) }
  }
}

spec fn are_marked(rows: [List<Column>], area: Area, boxes: [Bounds]) -> Bool {
  fills(rows, area) and every j, row in rows {
    every i, column in row { is_marked(column, boxes, area.x.low + i, area.y.low + j) }
  }
}

// Whether the columns that come before (x, y) have been raised, and the others are as they were.
spec fn are_raised(
  before: [List<Column>],
  rows: [List<Column>],
  area: Area,
  box: Bounds,
  x: Int,
  y: Int,
) -> Bool {
  fills(before, area) and fills(rows, area) and every j, row in rows {
    every i, column in row {
      if area.y.low + j < y or (area.y.low + j == y and area.x.low + i < x) {
        is_raised(before[j][i], column, box, area.x.low + i, area.y.low + j)
      } else {
        column == before[j][i]
      }
    }
  }
}

spec fn is_row_filled(before: [Column], row: [Column], height: Int) -> Bool {
  row.size == before.size and every i, column in row { is_filled(before[i], column, height) }
}

proof fn rows_are_uncut(
  marked: [List<Column>],
  rows: [List<Column>],
  block: Bounds,
  boxes: [Bounds],
) {
  require are_marked(marked, block.area(), boxes), every box in boxes { block.encloses(box) }
  require rows.size == marked.size,
    every j, row in rows { is_row_filled(marked[j], row, block.z.high) }
  claim every cell: Cell {
    if block.z.low == 0 and block.area().covers(cell) {
      rows[cell.y - block.y.low][cell.x - block.x.low].at(cell.z) == uncut_at(block, boxes, cell)
    }
  }
}
