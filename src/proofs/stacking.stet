// Why a holder's cylinder reaches the cells that a tool would, if it were raised to that height.
part of sweep

spec fn Move.length_below(self, at: Int) -> Int {
  @tool.length + @holder[..at].sum(cylinder => cylinder.length)
}

proof fn raising_keeps_cells(move: Move, at: Int, raised: Move) {
  require 0 <= at < move.holder.size, raised.tool == move.holder[at]
  require raised.from.x == move.from.x, raised.from.y == move.from.y
  require raised.to.x == move.to.x, raised.to.y == move.to.y
  require raised.from.z == move.from.z + move.length_below(at)
  require raised.to.z == move.to.z + move.length_below(at)
  claim every cell: Cell { raised.reaches(cell) == move.cylinder_reaches(at, cell) }
}

proof fn rest_stay_above(move: Move, first: Int) {
  require 0 <= first <= move.holder.size
  claim every at in first..move.holder.size {
    every cell: Cell {
      if move.cylinder_reaches(at, cell) {
        cell.z >= min(move.from.z, move.to.z) + move.length_below(first)
      }
    }
  } by {
    stays_near(Move { tool: move.holder[at], from: move.from, to: move.to })
  }
}

proof fn lower_is_first(cutter: Approach, cut: Instant, cylinder: Approach, hit: Instant) {
  require cutter.dz < 0, cylinder.dz == cutter.dz, cylinder.z <= cutter.z - 2 * cutter.tool.length
  require cutter.is_inside(cut), cylinder.is_inside(hit)
  claim cut.done * hit.whole <= hit.done * cut.whole
}
