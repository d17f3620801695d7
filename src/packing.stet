// Pages as bytes. A page is a series of runs of equal columns, row by row. A run is its number of
// columns, the column's number of solids, and for each solid the gap below it and then its length
// times two, plus one if it's protected. All of these are varints.
part proofs/round_trip

import leb128
import ./column { Column, Material, Solid }
import ./page { Page }
import ./space { Area, Bounds, Cell, Position, max_length }

// A page that's ready to be stored.
pub type Packed {
  pub readonly bounds: Bounds,
  pub readonly cells: Int,
  pub readonly bytes: List<u8>,
  pub readonly page: ProofOnly<Page>,
}
  claim is_packed(@page, @bytes, @bounds.area()) and @cells == @page.cells()
  claim every cell: Cell {
    if @page.at(cell) is not none { @bounds.has(cell) }
  }

// The bytes of a part unpack to its page.
pub proof fn reads_back(part: Packed) { claim unpack(part.bytes, part.bounds.area()) == part.page }

// How many of the parts hold this cell of this material.
pub spec fn copies_in(parts: [Packed], cell: Cell, material: Material) -> Int {
  parts.count(part => part.page.at(cell) == material)
}

// Packs a page, and splits it until each part fits in `page_size` bytes. A single column can't be
// split, so it may be larger. Parts with no material are left out.
pub fn pack(take page: Page, page_size: Int) -> List<Packed> {
  // Splitting neither loses material nor adds any.
  claim result.sum(part => part.cells) == (old page).cells()

  // Each cell is in just one part, in its place and of its material, and the parts have no others.
  claim every cell: Cell {
    every material: Material {
      copies_in(result, cell, material) == Int((old page).at(cell) == material)
    }
  }

  // The parts don't overlap, or reach outside the page.
  claim every cell: Cell {
    result.count(part => part.bounds.area().covers(cell)) <= Int((old page).area.covers(cell))
  }

  claim every part in result {
    part.bytes.size <= page_size or part.bounds.area().points() == 1
  }

  cells = page.volume().cells
  if cells == 0 { return [] }
  bytes = encode(page)
  if bytes.size <= page_size or page.area.points() == 1 {
    bounds = page.bounds() else panic("a page with material has bounds")
    return [Packed { bounds, cells, bytes, page: proof_only(page) }]
  }

  (first, second) = page.halves()
  pack(first, page_size) + pack(second, page_size)
}

fn encode(page: Page) -> List<u8> {
  claim result == page_bytes(page)

  spec columns = columns_of(page)
  spec var done = 0
  var bytes = List<u8>(), run = page.rows[0][0].solids[..], count = 0
  for j, row in page.rows {
    invariant done == j * page.area.x.length() and is_writing(columns, done, bytes, run, count)

    for i, column in row {
      proof is_in_order(page, j, i)
      proof writes_column(columns, done, bytes, run, count)
      if column.solids != run {
        put_run(edit bytes, count, run)
        run = column.solids
        count = 0
      }

      count += 1
      spec done += 1
    }
  }

  proof writes_last_run(columns, bytes, run, count)
  put_run(edit bytes, count, run)
  bytes
}

fn put_run(edit bytes: List<u8>, count: Int, solids: [Solid]) {
  claim bytes == old bytes + run_bytes(count, solids)

  leb128.put(edit bytes, u64(count))
  leb128.put(edit bytes, u64(solids.size))
  var top = 0
  for done, solid in solids {
    invariant top == top_below(solids, done)
    invariant bytes + solids_from(solids, done) == old bytes + run_bytes(count, solids)

    leb128.put(edit bytes, u64(solid.low - top))
    leb128.put(edit bytes, u64(2 * (solid.high - solid.low) + Int(solid.material is :protected)))
    top = solid.high
  }
}

// Returns none unless the bytes are exactly the columns of the area.
pub fn unpack(bytes: [u8], area: Area) -> Page? {
  claim if result is some(page) { page.area == area }
  claim every page: Page {
    if is_packed(page, bytes, area) { result == page }
  }

  var rows = List<List<Column>>(), reader = Reader { bytes, area }
  for j in 0..area.y.length() {
    invariant every page: Page {
      if is_packed(page, bytes, area) { reader.is_at(page, j, 0) and rows == page.rows[..j] }
    }

    rows.push(try reader.read_row(proof_only(j)))
  }

  prove every page: Page {
    if reader.is_at(page, area.y.length(), 0) { reader.count == 0 and reader.at == bytes.size }
  }

  if reader.count == 0 and reader.at == bytes.size { Page.new(area, rows) } else { none }
}

// `count` more columns are the same as `run`, and the next run is at `at`.
type Reader { bytes: [u8], area: Area, at: Int = 0, run: Column = Column.new(), count: Int = 0 }

fn Reader.read_row(edit self, j: ProofOnly<Int>) -> List<Column>? {
  proved require 0 <= j < @area.y.length()
  claim @bytes == old @bytes and @area == old @area
  claim every page: Page {
    if (old self).is_at(page, j, 0) { result == page.rows[j] and @is_at(page, j + 1, 0) }
  }

  var row = List<Column>()
  row.reserve(@area.x.length())
  for i in 0..@area.x.length() {
    invariant every page: Page {
      if (old self).is_at(page, j, 0) { @is_at(page, j, i) and row == page.rows[j][..i] }
    }

    spec before = self
    if @count == 0 and not @start_run() {
      prove every page: Page { not before.is_at(page, j, i) } by { next_run(before, page, j, i) }
      return none
    }

    row.push(@run)
    @count -= 1
    prove every page: Page {
      if before.is_at(page, j, i) { @is_at(page, j, i + 1) and @run == page.rows[j][i] }
    } by {
      reads_column(before, self, page, j, i)
    }
  }

  row
}

fn Reader.start_run(edit self) -> Bool {
  claim @bytes == old @bytes and @area == old @area
  claim every count in 1..@area.points() + 1 {
    every stored: Column {
      if is_next(@bytes, old @at, run_bytes(count, stored.solids)) {
        result
          and @count == count
          and @run == stored
          and @at == old @at + run_bytes(count, stored.solids).size
      }
    }
  }

  @count = read_number(@bytes, edit @at, 1, @area.points()) else return false
  @run = read_column(@bytes, edit @at) else return false
  true
}

fn read_column(bytes: [u8], edit at: Int) -> Column? {
  claim every stored: Column {
    if is_next(bytes, old at, column_bytes(stored.solids)) {
      result == stored and at == old at + column_bytes(stored.solids).size
    }
  }

  prove every stored: Column {
    stored.solids.size <= max_length
      and is_next(bytes, at, column_bytes(stored.solids))
        == (is_next(bytes, at, number_bytes(stored.solids.size))
          and is_next(
            bytes,
            at + number_bytes(stored.solids.size).size,
            solids_from(stored.solids, 0),
          ))
  } by {
    has_few_solids(stored)
  }

  var column = Column.new()
  count = try read_number(bytes, edit at, 0, max_length)
  for done in 0..count {
    invariant every stored: Column {
      if is_next(bytes, old at, column_bytes(stored.solids)) {
        count == stored.solids.size
          and column.solids == stored.solids[..done]
          and is_next(bytes, at, solids_from(stored.solids, done))
          and at + solids_from(stored.solids, done).size
            == old at + column_bytes(stored.solids).size
      }
    }

    prove every stored: Column { is_solid_next(bytes, at, stored, done) } by {
      next_solid(bytes, at, stored, done)
    }

    column.stack(try read_solid(bytes, edit at, column.top()))
  }

  column
}

// Reads the solid that's above the height `top`.
fn read_solid(bytes: [u8], edit at: Int, top: Position) -> Solid? {
  claim every stored: Solid {
    if top <= stored.low and is_next(bytes, old at, solid_bytes(stored, top)) {
      result == stored and at == old at + solid_bytes(stored, top).size
    }
  }

  low = top + try read_number(bytes, edit at, 0, max_length - top)
  code = try read_number(bytes, edit at, 2, 2 * (max_length - low) + 1)
  material = if code % 2 == 1 { Material.protected } else { :waste }
  Solid { low, high: low + code / 2, material }
}

fn read_number(bytes: [u8], edit at: Int, least: Int, most: Int) -> Int? {
  claim every n in least..most + 1 {
    if n >= 0 and is_next(bytes, old at, number_bytes(n)) {
      result == n and at == old at + number_bytes(n).size
    }
  }

  number = try Int.of(try leb128.read(bytes, edit at))
  if least <= number <= most { number } else { none }
}
