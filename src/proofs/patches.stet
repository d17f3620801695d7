// Why a box on one point of the floor is a true patch.
part of patch

proof fn counts_post(box: Bounds) {
  spec line = range_list(0, space.max_length)

  require box.x.length() == 1, box.y.length() == 1

  claim all_cells().count(cell => box.has(cell)) == box.z.length()

  prove every y in line {
    (if box.y.has(y) { box.z.length() } else { 0 })
      == line.sum(x => line.count(z => box.has(Cell { x, y, z })))
  } by {
    counts_row(box, y)
  }

  space.counts_by_column(cell => box.has(cell), y => if box.y.has(y) { box.z.length() } else { 0 })
  sum_over_span(space.max_length, box.y, box.z.length())
}

proof fn counts_row(box: Bounds, y: Int) {
  spec line = range_list(0, space.max_length)
  spec height = if box.y.has(y) { box.z.length() } else { 0 }

  require box.x.length() == 1

  claim line.sum(x => line.count(z => box.has(Cell { x, y, z }))) == height

  sum_over_span(space.max_length, box.z, 1)
  prove every x: Int {
    line.count(z => box.has(Cell { x, y, z })) == if box.x.has(x) { height } else { 0 }
  }

  sum_over_span(space.max_length, box.x, height)
}

proof fn sum_over_span(end: Int, span: Span, term: Int) {
  require 0 <= end
  decreases end
  claim range_list(0, end).sum(at => if span.has(at) { term } else { 0 })
    == term * (min(span.high, end) - min(span.low, end))

  if end > 0 { sum_over_span(end - 1, span, term) }
}

proof fn box_is_tight(box: Bounds) {
  claim every other: Bounds {
    other.encloses(box) == every cell: Cell {
      if box.has(cell) { other.has(cell) }
    }
  } by {
    first = Cell { x: box.x.low, y: box.y.low, z: box.z.low }
    last = Cell { x: box.x.high - 1, y: box.y.high - 1, z: box.z.high - 1 }
    prove box.has(first) and box.has(last)
  }
}
