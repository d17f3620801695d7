// Pages as bytes. A page is a series of runs of equal columns, row by row. A run is its number of
// columns, the column's number of solids, and for each solid the gap below it and then its length
// times two, plus one if it's protected. All of these are varints.
import leb128
import ./column { Column, Material, Solid }
import ./page { Page }
import ./space { Area, Bounds, max_length }

// A page that's ready to be stored.
pub data Packed { bounds: Bounds, cells: Int, bytes: List<u8> }

// Packs a page, and splits it until each part fits in `page_size` bytes. A single column can't be
// split, so it may be larger. Parts with no material are left out.
pub fn pack(take page: Page, page_size: Int) -> List<Packed> {
  // Splitting neither loses material nor adds any.
  claim result.sum(part => part.cells) == (old page).cells()

  cells = page.volume().cells
  if cells == 0 { return [] }
  bytes = encode(page)
  if bytes.size <= page_size or page.area.points() == 1 {
    bounds = page.bounds() else panic("a page with material has bounds")
    return [Packed { bounds, cells, bytes }]
  }

  (first, second) = page.halves()
  pack(first, page_size) + pack(second, page_size)
}

fn encode(page: Page) -> List<u8> {
  var bytes = List<u8>(), run = page.rows[0][0].solids[..], count = 0
  for row in page.rows {
    for column in row {
      if column.solids != run {
        put_run(edit bytes, count, run)
        run = column.solids
        count = 0
      }

      count += 1
    }
  }

  put_run(edit bytes, count, run)
  bytes
}

fn put_run(edit bytes: List<u8>, count: Int, solids: [Solid]) {
  leb128.put(edit bytes, u64(count))
  leb128.put(edit bytes, u64(solids.size))
  var top = 0
  for solid in solids {
    leb128.put(edit bytes, u64(solid.low - top))
    leb128.put(edit bytes, u64(2 * (solid.high - solid.low) + Int(solid.material is :protected)))
    top = solid.high
  }
}

// Returns none unless the bytes are exactly the columns of the area.
pub fn unpack(bytes: [u8], area: Area) -> Page? {
  var rows = List<List<Column>>(), at = 0, run = Column.new(), count = 0
  for _ in 0..area.y.length() {
    var row = List<Column>()
    row.reserve(area.x.length())
    for _ in 0..area.x.length() {
      if count == 0 {
        count = try read_number(bytes, edit at, 1, area.points())
        run = try read_column(bytes, edit at)
      }

      row.push(run)
      count -= 1
    }

    rows.push(row)
  }

  if count == 0 and at == bytes.size { Page.new(area, rows) } else { none }
}

fn read_column(bytes: [u8], edit at: Int) -> Column? {
  var column = Column.new()
  for _ in 0..try read_number(bytes, edit at, 0, max_length) {
    low = column.top() + try read_number(bytes, edit at, 0, max_length - column.top())
    code = try read_number(bytes, edit at, 2, 2 * (max_length - low) + 1)
    material = if code % 2 == 1 { Material.protected } else { :waste }
    column.stack(Solid { low, high: low + code / 2, material })
  }

  column
}

fn read_number(bytes: [u8], edit at: Int, least: Int, most: Int) -> Int? {
  number = try Int.of(try leb128.read(bytes, edit at))
  if least <= number <= most { number } else { none }
}
