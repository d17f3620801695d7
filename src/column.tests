fn waste(low: Position, high: Position) -> Solid { Solid { low, high, material: :waste } }

fn protected(low: Position, high: Position) -> Solid { Solid { low, high, material: :protected } }

// Returns what a cut leaves of a column, and the cells and the protected cells that it removed.
fn after_cut(solids: [Solid], low: Position, high: Position) -> (List<Solid>, Int, Int) {
  var column = Column.new()
  for solid in solids { column.stack(solid) }
  removed = column.cut(Span { low, high })
  (column.solids, removed.cells, removed.protected)
}

test "a cut shortens, removes or divides a solid" {
  expect after_cut([waste(2, 8)], 6, 20) == ([waste(2, 6)], 2, 0)
  expect after_cut([waste(2, 8)], 0, 3) == ([waste(3, 8)], 1, 0)
  expect after_cut([waste(2, 8)], 2, 8) == ([], 6, 0)
  expect after_cut([waste(2, 8)], 4, 5) == ([waste(2, 4), waste(5, 8)], 1, 0)
}

test "a cut that only touches a face removes nothing" {
  expect after_cut([waste(0, 2), waste(5, 8)], 2, 5) == ([waste(0, 2), waste(5, 8)], 0, 0)
  expect after_cut([], 2, 5) == ([], 0, 0)
}

test "a cut through several solids counts the protected cells apart" {
  expect after_cut([protected(0, 3), waste(3, 4), protected(5, 6), waste(6, 9)], 1, 7)
    == ([protected(0, 1), waste(7, 9)], 5, 3)
}
