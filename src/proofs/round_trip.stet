// The bytes of a page, and why its writer and its reader agree on them.
part of packing

spec fn number_bytes(n: Int) -> [u8] { leb128.encoding(max(n, 0)) }

spec fn top_below(solids: [Solid], at: Int) -> Int {
  if 0 < at <= solids.size { solids[at - 1].high } else { 0 }
}

spec fn code_of(solid: Solid) -> Int {
  2 * (solid.high - solid.low) + Int(solid.material is :protected)
}

spec fn solid_bytes(solid: Solid, top: Int) -> [u8] {
  number_bytes(solid.low - top) + number_bytes(code_of(solid))
}

spec fn solids_from(solids: [Solid], from: Int) -> [u8] {
  decreases solids.size - from

  if not (0 <= from < solids.size) { return [] }
  solid_bytes(solids[from], top_below(solids, from)) + solids_from(solids, from + 1)
}

spec fn column_bytes(solids: [Solid]) -> [u8] { number_bytes(solids.size) + solids_from(solids, 0) }

spec fn run_bytes(count: Int, solids: [Solid]) -> [u8] {
  number_bytes(count) + column_bytes(solids)
}

// Where the run that starts at `from` ends.
spec fn run_end(columns: [Column], from: Int) -> Int {
  require 0 <= from < columns.size
  decreases columns.size - from
  claim from < result <= columns.size
  claim every i in from..result { columns[i] == columns[from] }
  claim result == columns.size or columns[result] != columns[from]

  if from + 1 < columns.size and columns[from + 1] == columns[from] {
    run_end(columns, from + 1)
  } else {
    from + 1
  }
}

spec fn runs_from(columns: [Column], from: Int) -> [u8] {
  opaque

  decreases columns.size - from

  if not (0 <= from < columns.size) { return [] }
  end = run_end(columns, from)
  run_bytes(end - from, columns[from].solids) + runs_from(columns, end)
}

spec fn columns_of(page: Page) -> [Column] {
  opaque

  claim result.size == page.area.y.length() * page.area.x.length() by {
    rows_join(page.rows, page.area.x.length())
  }

  claim result.size > 0 and result[0] == page.rows[0][0] by {
    rows_join(page.rows, page.area.x.length())
  }

  page.rows.flat_map(row => row)
}

spec fn page_bytes(page: Page) -> [u8] { runs_from(columns_of(page), 0) }

proof fn rows_join(rows: [List<Column>], width: Int) {
  require every row in rows { row.size == width }
  claim rows.flat_map(row => row).size == rows.size * width
  claim every j in 0..rows.size {
    every i in 0..width { rows.flat_map(row => row).get(j * width + i) == rows[j][i] }
  }

  if rows.size > 0 { rows_join(rows[..rows.size - 1], width) }
}

proof fn is_in_order(page: Page, j: Int, i: Int) {
  require 0 <= j < page.area.y.length(), 0 <= i < page.area.x.length()
  claim columns_of(page).get(j * page.area.x.length() + i) == page.rows[j][i]

  unfold columns_of(page)
  rows_join(page.rows, page.area.x.length())
}

// The writer has seen `done` columns, and has yet to write the last `count` of them.
spec fn is_writing(columns: [Column], done: Int, bytes: [u8], run: [Solid], count: Int) -> Bool {
  0 <= count <= done <= columns.size
    and done - count < columns.size
    and columns[done - count].solids == run
    and (every i in done - count..done { columns[i].solids == run })
    and bytes + runs_from(columns, done - count) == runs_from(columns, 0)
}

proof fn writes_column(columns: [Column], done: Int, bytes: [u8], run: [Solid], count: Int) {
  require is_writing(columns, done, bytes, run, count), done < columns.size
  claim if columns[done].solids == run {
    is_writing(columns, done + 1, bytes, run, count + 1)
  } else {
    is_writing(columns, done + 1, bytes + run_bytes(count, run), columns[done].solids, 1)
  }
}

proof fn writes_last_run(columns: [Column], bytes: [u8], run: [Solid], count: Int) {
  require is_writing(columns, columns.size, bytes, run, count)
  claim bytes + run_bytes(count, run) == runs_from(columns, 0)
}

spec fn is_next(bytes: [u8], at: Int, part: [u8]) -> Bool {
  opaque
  0 <= at <= bytes.size and bytes[at..].starts_with(part)
}

pub spec fn is_packed(page: Page, bytes: [u8], area: Area) -> Bool {
  page.area == area and bytes == page_bytes(page)
}

proof fn has_few_solids(column: Column) {
  claim column.solids.size <= max_length

  prove every i in 0..column.solids.size { i < column.solids[i].high }
}

spec fn is_solid_next(bytes: [u8], at: Int, stored: Column, done: Int) -> Bool {
  if not (0 <= done < stored.solids.size and is_next(bytes, at, solids_from(stored.solids, done))) {
    return true
  }

  first = solid_bytes(stored.solids[done], top_below(stored.solids, done))
  top_below(stored.solids, done) <= stored.solids[done].low
    and is_next(bytes, at, first)
    and is_next(bytes, at + first.size, solids_from(stored.solids, done + 1))
    and solids_from(stored.solids, done).size
      == first.size + solids_from(stored.solids, done + 1).size
}

proof fn next_solid(bytes: [u8], at: Int, stored: Column, done: Int) {
  claim is_solid_next(bytes, at, stored, done)
}

// Whether the reader is in this page's bytes, just before column `i` of row `j`.
spec fn Reader.is_at(self, page: Page, j: Int, i: Int) -> Bool {
  (columns, done) = (columns_of(page), j * page.area.x.length() + i)
  @area == page.area
    and 0 <= done <= done + @count <= columns.size
    and (every k in done..done + @count { columns[k] == @run })
    and 0 <= @at <= @bytes.size
    and @bytes[@at..] == runs_from(columns, done + @count)
}

// The length of the run that starts at a column.
spec fn run_at(page: Page, j: Int, i: Int) -> Int {
  done = j * page.area.x.length() + i
  if 0 <= done < columns_of(page).size { run_end(columns_of(page), done) - done } else { 0 }
}

proof fn next_run(reader: Reader, page: Page, j: Int, i: Int) {
  require 0 <= j < reader.area.y.length(), 0 <= i < reader.area.x.length()
  claim if reader.is_at(page, j, i) and reader.count == 0 {
    1 <= run_at(page, j, i) <= page.area.x.length() * page.area.y.length()
      and is_next(reader.bytes, reader.at, run_bytes(run_at(page, j, i), page.rows[j][i].solids))
  }

  if reader.is_at(page, j, i) { is_in_order(page, j, i) }
}

proof fn reads_column(before: Reader, after: Reader, page: Page, j: Int, i: Int) {
  require 0 <= j < before.area.y.length(), 0 <= i < before.area.x.length()
  require before.is_at(page, j, i), after.bytes == before.bytes, after.area == before.area
  require if before.count == 0 {
    after.count == run_at(page, j, i) - 1
      and after.run == page.rows[j][i]
      and after.at == before.at + run_bytes(run_at(page, j, i), page.rows[j][i].solids).size
  } else {
    after.count == before.count - 1 and after.run == before.run and after.at == before.at
  }

  claim after.is_at(page, j, i + 1) and after.run == page.rows[j][i]

  is_in_order(page, j, i)
}
