// Counting all cells is counting each column of each row.
part of space

pub proof fn counts_by_column(test: fn(Cell) -> Bool, in_row: fn(Int) -> Int) {
  spec line = range_list(0, max_length)

  require every y in line {
    in_row(y) == line.sum(x => line.count(z => test(Cell { x, y, z })))
  }

  claim all_cells().count(test) == line.sum(in_row)

  prove every y in line { cells_of_row(y).count(test) == in_row(y) } by { counts_row(test, y) }
  counts_by_part(line, y => cells_of_row(y), test, in_row)
}

pub proof fn is_listed(cell: Cell) {
  claim all_cells().has(cell) == cell.is_in_space()

  unfold all_cells()
  if cell.is_in_space() {
    prove cells_above(cell.x, cell.y)[cell.z] == cell
    prove range_list(0, max_length)[cell.x] == cell.x
      and range_list(0, max_length)[cell.y] == cell.y
    prove cells_of_row(cell.y).has(cell)
  }
}

proof fn counts_row(test: fn(Cell) -> Bool, y: Int) {
  spec line = range_list(0, max_length)
  claim cells_of_row(y).count(test) == line.sum(x => line.count(z => test(Cell { x, y, z })))

  counts_by_part(line, x => cells_above(x, y), test, x => line.count(z => test(Cell { x, y, z })))
}

proof fn counts_by_part(
  line: [Int],
  cells_at: fn(Int) -> [Cell],
  test: fn(Cell) -> Bool,
  count_at: fn(Int) -> Int,
) {
  require every at in line { cells_at(at).count(test) == count_at(at) }
  claim line.flat_map(cells_at).count(test) == line.sum(count_at)

  if line.size > 0 {
    counts_by_part(line[..line.size - 1], cells_at, test, count_at)
  }
}
