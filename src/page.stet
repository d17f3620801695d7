// The columns of one rectangle of the floor, as they're held in memory to be cut.
part proofs/counting, proofs/marking

import ./column { Column, Material, Volume, protected_if }
import ./patch { Patch }
import ./space { Area, Bounds, Cell, Position, Span, all_cells, max_length, span_between }
import ./sweep { Move, Sweep, any_reaches }

pub type Page { pub readonly area: Area, pub readonly rows: List<List<Column>> }
  claim fills(@rows, @area)

spec fn fills(rows: [List<Column>], area: Area) -> Bool {
  rows.size == area.y.length() and every row in rows { row.size == area.x.length() }
}

spec fn cells_in(row: [Column]) -> Int { row.sum(column => column.cells()) }

spec fn protected_in(row: [Column]) -> Int { row.sum(column => column.protected_cells()) }

pub spec fn Page.cells(self) -> Int { @rows.sum(row => cells_in(row)) }

pub spec fn Page.protected_cells(self) -> Int { @rows.sum(row => protected_in(row)) }

// The material of a cell, or none if it's air or isn't in this page.
pub spec fn Page.at(self, cell: Cell) -> Material? {
  opaque

  claim if result is not none { @area.covers(cell) and cell.is_in_space() }

  if not @area.covers(cell) { return none }
  @rows[cell.y - @area.y.low][cell.x - @area.x.low].at(cell.z)
}

// Whether `after` is `before` without the cells that the move reaches above this point.
spec fn is_cut_by(before: Column, after: Column, move: Move, x: Int, y: Int) -> Bool {
  every z: Int {
    after.at(z) == if move.reaches(Cell { x, y, z }) { none } else { before.at(z) }
  }
}

pub fn Page.new(area: Area, take rows: List<List<Column>>) -> Page {
  require rows.size == area.y.length() and rows.all(row => row.size == area.x.length())

  Page { area, rows }
}

// The material of a cell in a part of the block that hasn't been cut.
pub spec fn uncut_at(block: Bounds, protected: [Bounds], cell: Cell) -> Material? {
  if not block.has(cell) { return none }
  if protected.any(box => box.has(cell)) { :protected } else { :waste }
}

// Returns a part of the block as it is before any cut. The protected boxes may overlap.
pub fn Page.uncut(block: Bounds, protected: [Bounds]) -> Page {
  claim result.area == block.area()
  claim if block.z.low == 0 {
    every cell: Cell { result.at(cell) == uncut_at(block, protected, cell) }
  }

  area = block.area()
  var rows = List.filled(area.y.length(), List.filled(area.x.length(), Column.new()))
  boxes = parts_inside(block, protected)
  for done, box in boxes {
    invariant are_marked(rows, area, boxes[..done])

    mark(edit rows, area, box)
  }

  spec marked = rows
  fill(edit rows, block.z.high)
  proof rows_are_uncut(marked, rows, block, boxes)
  Page { area, rows }
}

// The parts of the boxes that are inside the block, in the order of their bottoms.
fn parts_inside(block: Bounds, boxes: [Bounds]) -> List<Bounds> {
  claim every part in result { block.encloses(part) }
  claim every k in 0..result.size {
    every i in 0..k { result[i].z.low <= result[k].z.low }
  }

  claim every cell: Cell {
    uncut_at(block, result, cell) == uncut_at(block, boxes, cell)
  }

  boxes.filter_map(box => box.intersection(block)).sorted_by(box => box.z.low)
}

// Builds the columns under a box up to its top, with waste below it.
fn mark(edit rows: List<List<Column>>, area: Area, box: Bounds) {
  proved require fills(rows, area), area.x.encloses(box.x), area.y.encloses(box.y)
  claim are_raised(old rows, rows, area, box, box.x.low, box.y.high)

  for y in box.y.low..box.y.high {
    for x in box.x.low..box.x.high {
      invariant are_raised(old rows, rows, area, box, x, y)

      edit column = rows[y - area.y.low][x - area.x.low]
      column.fill_to(box.z.low, :waste)
      column.fill_to(box.z.high, :protected)
    }
  }
}

fn fill(edit rows: List<List<Column>>, height: Position) {
  claim rows.size == old rows.size
  claim every j, row in rows { is_row_filled((old rows)[j], row, height) }

  for edit row in rows { fill_row(edit row, height) }
}

fn fill_row(edit row: List<Column>, height: Position) {
  claim is_row_filled(old row, row, height)

  for edit column in row { column.fill_to(height, :waste) }
}

pub fn Page.column(self, x: Position, y: Position) -> read Column {
  @rows[y - @area.y.low][x - @area.x.low]
}

pub fn Page.volume(self) -> Volume {
  claim result.cells == @cells() and result.protected == @protected_cells()
  claim if result.cells == 0 {
    every cell: Cell { @at(cell) is none }
  }

  var volume = Volume {}
  for row in @rows {
    for column in row { volume.add(column.volume()) }
  }

  volume
}

// Returns a box around all of the page's material, or none if it has none.
pub fn Page.bounds(self) -> Bounds? {
  claim if result is some(bounds) { bounds.area() == @area }
  claim every row in @rows {
    every column in row {
      every z: Int {
        every material: Material {
          if column.has(z, material) { result is some(bounds) and bounds.z.has(z) }
        }
      }
    }
  }

  claim every cell: Cell {
    if @at(cell) is not none { result is some(bounds) and bounds.has(cell) }
  }

  var heights: Span? = none
  for row in @rows {
    for column in row {
      if column.extent() is some(extent) { heights = extent.union(heights else extent) }
    }
  }

  @area.with_heights(try heights)
}

// Removes the material that the tool passes through, and returns how much there was.
pub fn Page.cut(edit self, sweep: Sweep) -> Volume {
  // The cells in the tool's way go, the others stay as they were, and none appears.
  claim @area == old @area
  claim every cell: Cell {
    @at(cell) == if sweep.move.reaches(cell) { none } else { (old self).at(cell) }
  }

  // What's reported is exactly what the page lost.
  claim result.cells + @cells() == (old self).cells()
  claim result.protected + @protected_cells() == (old self).protected_cells()
  claim every material: Material {
    result.of(material)
      == all_cells().count(cell => (old self).at(cell) == material and sweep.move.reaches(cell))
  } by {
    counts_loss(old self, self, sweep.move, material)
  }

  var removed = Volume {}
  ys = @area.y.intersection(sweep.bounds.y) else return removed
  for y in ys.low..ys.high {
    removed.add(cut_row(edit @rows[y - @area.y.low], @area.x, y, sweep))
  }

  removed
}

fn cut_row(edit row: List<Column>, row_xs: Span, y: Position, sweep: Sweep) -> Volume {
  require row.size == row_xs.length()
  proved require y < max_length
  claim row.size == old row.size
  claim every i, column in row {
    is_cut_by((old row)[i], column, sweep.move, row_xs.low + i, y)
  }

  claim result.cells + cells_in(row) == cells_in(old row)
  claim result.protected + protected_in(row) == protected_in(old row)

  var removed = Volume {}
  xs = row_xs.intersection(sweep.bounds.x) else return removed
  for x in xs.low..xs.high {
    invariant every i, column in row {
      if xs.low <= row_xs.low + i < x {
        is_cut_by((old row)[i], column, sweep.move, row_xs.low + i, y)
      } else {
        column == (old row)[i]
      }
    }

    edit column = row[x - row_xs.low]

    // Most columns under a tool have been cut down already, and this is cheaper than the geometry.
    if column.top() <= sweep.bounds.z.low { continue }
    if sweep.span_at(x, y) is some(span) { removed.add(column.cut(span)) }
  }

  removed
}

// Protects the material in the box, and returns how much of it was waste.
pub fn Page.protect(edit self, box: Bounds) -> Int {
  // No cell goes and none appears, and those outside the box stay as they were.
  claim @area == old @area and @cells() == (old self).cells()
  claim every cell: Cell {
    @at(cell) == protected_if(box.has(cell), (old self).at(cell))
  }

  claim @protected_cells() == (old self).protected_cells() + result
  claim result == all_cells().count(cell => box.has(cell) and (old self).at(cell) == :waste) by {
    counts_gain(old self, self, box)
  }

  claim every cell: Cell {
    if result == 0 { @at(cell) == (old self).at(cell) }
  } by {
    space.is_listed(cell)
  }

  var gained = 0
  ys = @area.y.intersection(box.y) else return gained
  for y in ys.low..ys.high {
    gained += protect_row(edit @rows[y - @area.y.low], @area.x, box)
  }

  gained
}

fn protect_row(edit row: List<Column>, row_xs: Span, box: Bounds) -> Int {
  require row.size == row_xs.length()
  claim row.size == old row.size
  claim every i, column in row {
    every z: Int {
      column.at(z) == protected_if(box.x.has(row_xs.low + i) and box.z.has(z), (old row)[i].at(z))
    }
  }

  claim cells_in(row) == cells_in(old row) and protected_in(row) == protected_in(old row) + result

  var gained = 0
  xs = row_xs.intersection(box.x) else return gained
  for x in xs.low..xs.high { gained += row[x - row_xs.low].protect(box.z) }
  gained
}

// The material that any of the sweeps passes through. A cell counts once, however many do.
pub fn Page.reached_by(self, sweeps: [Sweep]) -> Patch {
  claim every cell: Cell {
    result.copies(cell) == Int(@at(cell) is not none and any_reaches(sweeps, cell))
  }

  var patch = Patch.new(), reach = sweeps.first()?.bounds else return patch
  for sweep in sweeps { reach = reach.union(sweep.bounds) }
  prove every cell: Cell {
    if cell.is_in_space() and any_reaches(sweeps, cell) { reach.has(cell) }
  }

  xs = @area.x.intersection(reach.x) else return patch
  ys = @area.y.intersection(reach.y) else return patch
  for y in ys.low..ys.high {
    invariant every cell: Cell {
      patch.copies(cell) == Int(@at(cell) is not none and any_reaches(sweeps, cell) and cell.y < y)
    }

    for x in xs.low..xs.high {
      invariant every cell: Cell {
        patch.copies(cell) == Int(
          @at(cell) is not none
            and any_reaches(sweeps, cell)
            and (cell.y < y or (cell.y == y and cell.x < x))
        )
      }

      column = @column(x, y)
      if column.top() > reach.z.low { patch.add(reached_in_column(column, x, y, sweeps)) }
    }
  }

  patch
}

fn reached_in_column(column: Column, x: Position, y: Position, sweeps: [Sweep]) -> Patch {
  proved require x < max_length, y < max_length
  claim every cell: Cell {
    result.copies(cell) == Int(
      cell.x == x and cell.y == y and column.at(cell.z) is not none and any_reaches(sweeps, cell)
    )
  }

  // On a ramp, a wide cylinder can reach lower in a column than a narrow one that's below it.
  var spans = sweeps.filter_map(sweep => sweep.span_at(x, y))
  spans.sort_by(span => span.low)
  prove every z in 0..max_length {
    spans.any(span => span.has(z)) == any_reaches(sweeps, Cell { x, y, z })
  }

  var patch = Patch.new(), counted_to = 0
  for done, span in spans {
    invariant every counted in spans[..done] { counted.high <= counted_to }
    invariant counted_to == 0 or any counted in spans[..done] { counted.high == counted_to }
    invariant every cell: Cell {
      patch.copies(cell) == Int(
        cell.x == x
          and cell.y == y
          and column.at(cell.z) is not none
          and spans[..done].any(counted => counted.has(cell.z))
      )
    }

    rest = span_between(max(span.low, counted_to), span.high) else continue
    patch.add(column.patch_in(rest, x, y))
    counted_to = span.high
  }

  patch
}

pub fn Page.halves(take self) -> (Page, Page) {
  require @area.points() > 1
  claim result.0.cells() + result.1.cells() == (old self).cells()

  // Each column goes to just one half, where it keeps its place and its materials.
  claim every cell: Cell {
    Int(result.0.area.covers(cell)) + Int(result.1.area.covers(cell))
        == Int((old @area).covers(cell))
      and (result.0.at(cell) else result.1.at(cell)) == (old self).at(cell)
  }

  (first, second) = @area.halves()
  var rows = take @rows
  var second_rows = List<List<Column>>()
  if first.x == second.x {
    second_rows = rows.split_off(first.y.length())
  } else {
    for j, edit row in rows {
      invariant second_rows.size == j
      invariant every k in 0..j {
        rows[k] == (old @rows)[k][..first.x.length()]
          and second_rows[k] == (old @rows)[k][first.x.length()..]
      }

      second_rows.push(row.split_off(first.x.length()))
    }
  }

  (Page { area: first, rows }, Page { area: second, rows: second_rows })
}
