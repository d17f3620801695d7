// Why adding up a column's solids counts its cells.
part of column

pub spec fn Column.amount(self, material: Material) -> Int {
  if material is :protected { @protected_cells() } else { @cells() - @protected_cells() }
}

pub proof fn Column.counts_cells(self, material: Material) {
  claim @amount(material) == range_list(0, max_length).count(z => @at(z) == material)

  solids_count(@solids, material)
}

proof fn solids_count(solids: [Solid], material: Material) {
  require is_stacked(solids)
  claim range_list(0, max_length).count(z => holds(solids, z, material))
    == if material is :protected {
      protected_in(solids)
    } else {
      cells_in(solids) - protected_in(solids)
    }

  if solids.last() is some(last) {
    below = solids[..solids.size - 1]
    solids_count(below, material)
    span_count(last.low, last.high, max_length)
  }
}

proof fn span_count(low: Int, high: Int, end: Int) {
  require 0 <= low <= high, 0 <= end
  claim range_list(0, end).count(z => low <= z < high) == min(high, end) - min(low, end)
}
