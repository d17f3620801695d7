// Why a page's volume is the number of its cells.
part of page

pub spec fn Page.amount(self, material: Material) -> Int {
  if material is :protected { @protected_cells() } else { @cells() - @protected_cells() }
}

pub proof fn Page.counts_cells(self, material: Material) {
  claim @amount(material) == all_cells().count(cell => @at(cell) == material)

  space.counts_by_column(cell => @at(cell) == material, y => count_in_row(self, y, material))
  rows_add_up(@rows, material)
  prove every y: Int {
    count_in_row(self, y, material)
      == if @area.y.has(y) { amount_in(@rows[y - @area.y.low], material) } else { 0 }
  } by {
    counts_row(self, y, material)
  }

  sum_within(
    max_length,
    y => count_in_row(self, y, material),
    @area.y.low,
    @rows,
    row => amount_in(row, material),
  )
}

spec fn amount_in(row: [Column], material: Material) -> Int {
  if material is :protected { protected_in(row) } else { cells_in(row) - protected_in(row) }
}

spec fn count_in_column(page: Page, x: Int, y: Int, material: Material) -> Int {
  range_list(0, max_length).count(z => page.at(Cell { x, y, z }) == material)
}

spec fn count_in_row(page: Page, y: Int, material: Material) -> Int {
  range_list(0, max_length).sum(x => count_in_column(page, x, y, material))
}

proof fn counts_row(page: Page, y: Int, material: Material) {
  claim count_in_row(page, y, material)
    == if page.area.y.has(y) { amount_in(page.rows[y - page.area.y.low], material) } else { 0 }

  if page.area.y.has(y) {
    row = page.rows[y - page.area.y.low]
    prove every x: Int {
      count_in_column(page, x, y, material)
        == if page.area.x.has(x) { row[x - page.area.x.low].amount(material) } else { 0 }
    } by {
      if page.area.x.has(x) { row[x - page.area.x.low].counts_cells(material) }
    }

    sum_within(
      max_length,
      x => count_in_column(page, x, y, material),
      page.area.x.low,
      row,
      column => column.amount(material),
    )
  } else {
    prove every x: Int { count_in_column(page, x, y, material) == 0 }
  }
}

// A sum over a range, whose terms are 0 except where the items are.
proof fn sum_within<T: Exact>(
  end: Int,
  term: fn(Int) -> Int,
  low: Int,
  items: [T],
  amount: fn(T) -> Int,
) {
  require 0 <= low, 0 <= end, items.size == 0 or low + items.size <= end
  require every at in 0..end {
    term(at) == if low <= at < low + items.size { amount(items[at - low]) } else { 0 }
  }

  decreases end
  claim range_list(0, end).sum(term) == items.sum(amount)

  if end > 0 {
    if items.size > 0 and low + items.size == end {
      sum_within(end - 1, term, low, items[..items.size - 1], amount)
    } else {
      sum_within(end - 1, term, low, items, amount)
    }
  }
}

proof fn rows_add_up(rows: [List<Column>], material: Material) {
  spec (cells, protected) = (rows.sum(row => cells_in(row)), rows.sum(row => protected_in(row)))
  claim rows.sum(row => amount_in(row, material))
    == if material is :protected { protected } else { cells - protected }
}

proof fn counts_loss(before: Page, after: Page, move: Move, material: Material) {
  require every cell: Cell {
    after.at(cell) == if move.reaches(cell) { none } else { before.at(cell) }
  }

  claim before.amount(material) - after.amount(material)
    == all_cells().count(cell => before.at(cell) == material and move.reaches(cell))

  // Both volumes are counts of cells, and those differ just where the move reaches.
  before.counts_cells(material)
  after.counts_cells(material)
}

proof fn counts_gain(before: Page, after: Page, box: Bounds) {
  require every cell: Cell {
    after.at(cell) == protected_if(box.has(cell), before.at(cell))
  }

  claim after.protected_cells() - before.protected_cells()
    == all_cells().count(cell => box.has(cell) and before.at(cell) == :waste)

  before.counts_cells(:protected)
  after.counts_cells(:protected)
}
