// A slow and obvious model of the rules, for tests. It shares no code with the engine.
import random
import ./column { Column, Volume }
import ./crash { Crash }
import ./space { Bounds, Position, Span }
import ./sweep { Move, Point, Tool }

data Fraction { top: i128, bottom: i128 }

fn Fraction.is_below(self, other: Fraction) -> Bool { @top * other.bottom < other.top * @bottom }

fn fraction(top: Int, bottom: Int) -> Fraction {
  if bottom < 0 { Fraction { top: -top, bottom: -bottom } } else { Fraction { top, bottom } }
}

// Whether the cell's center is in the tool at some moment. It finds the part of the move in which
// the tool spans the center's height, and measures the distance at the nearest moment of that part.
// Lengths are doubled, so that the center is whole.
pub fn reaches(move: Move, x: Int, y: Int, z: Int) -> Bool {
  (from, to) = (move.from, move.to)
  (px, py, pz) = (2 * (x - from.x) + 1, 2 * (y - from.y) + 1, 2 * (z - from.z) + 1)
  (dx, dy, dz) = (2 * (to.x - from.x), 2 * (to.y - from.y), 2 * (to.z - from.z))
  var first = fraction(0, 1), last = fraction(1, 1)
  if dz == 0 {
    if not (0 <= pz <= 2 * move.tool.length) { return false }
  } else {
    (at_bottom, at_top) = (fraction(pz, dz), fraction(pz - 2 * move.tool.length, dz))
    (enters, leaves) = if dz > 0 { (at_top, at_bottom) } else { (at_bottom, at_top) }
    if first.is_below(enters) { first = enters }
    if leaves.is_below(last) { last = leaves }
    if last.is_below(first) { return false }
  }

  radius = i128(move.tool.diameter)
  run = dx * dx + dy * dy
  nearest = if run == 0 { first } else { fraction(px * dx + py * dy, run) }
  if first.is_below(nearest) and nearest.is_below(last) {
    side = i128(px * dy - py * dx)
    return side * side <= radius * radius * run
  }

  moment = if first.is_below(nearest) { last } else { first }
  (gap_x, gap_y) = (moment.bottom * px - moment.top * dx, moment.bottom * py - moment.top * dy)
  gap_x * gap_x + gap_y * gap_y <= radius * radius * moment.bottom * moment.bottom
}

// To a cylinder that stands on something, each cell is lower by the height of that.
pub fn holder_reaches(move: Move, x: Int, y: Int, z: Int) -> Bool {
  var below: Int = move.tool.length
  for cylinder in move.holder {
    if reaches(Move { tool: cylinder, from: move.from, to: move.to }, x, y, z - below) {
      return true
    }

    below += cylinder.length
  }

  false
}

pub type Cell = air | waste | protected

// A block as a list of all its cells.
pub data Block { width: Int, depth: Int, height: Int, cells: List<Cell> }

pub fn Block.new(width: Int, depth: Int, height: Int, protected: [Bounds]) -> Block {
  var block = Block { width, depth, height, cells: List.filled(width * depth * height, Cell.waste) }
  for box in protected {
    for x in box.x.low..min(box.x.high, width) {
      for y in box.y.low..min(box.y.high, depth) {
        for z in box.z.low..min(box.z.high, height) {
          block.cells[block.index(x, y, z)] = :protected
        }
      }
    }
  }

  block
}

fn Block.index(self, x: Int, y: Int, z: Int) -> Int { (y * @width + x) * @height + z }

pub fn Block.remaining(self) -> Int { @cells.count(cell => cell != :air) }

pub fn Block.cut(edit self, move: Move) -> Volume {
  var removed = Volume {}
  for x in 0..@width {
    for y in 0..@depth {
      for z in 0..@height {
        at = @index(x, y, z)
        if @cells[at] != :air and reaches(move, x, y, z) {
          removed.cells += 1
          if @cells[at] == :protected { removed.protected += 1 }
          @cells[at] = :air
        }
      }
    }
  }

  removed
}

// Protects the material in a box, and returns how much of it was waste.
pub fn Block.protect(edit self, box: Bounds) -> Int {
  var gained = 0
  for (x, y, z) in @cells_where((x, y, z) => is_in(box, x, y, z)) {
    at = @index(x, y, z)
    if @cells[at] == :waste { gained += 1 }
    @cells[at] = :protected
  }

  gained
}

// How many cells of the box are air here, and were waste in the block as it began.
pub fn Block.removed_waste(self, began: Block, box: Bounds) -> Int {
  began.cells_where((x, y, z) => {
    at = @index(x, y, z)
    is_in(box, x, y, z) and began.cells[at] == :waste and @cells[at] == :air
  }).size
}

fn is_in(box: Bounds, x: Int, y: Int, z: Int) -> Bool {
  box.x.low <= x < box.x.high and box.y.low <= y < box.y.high and box.z.low <= z < box.z.high
}

// The crash that a move would have, if it came next.
pub fn Block.crash(self, move: Move) -> Crash? {
  rapid = @cells_where((x, y, z) => move.is_rapid and reaches(move, x, y, z))
  hit = @cells_where((x, y, z) => {
    holder_reaches(move, x, y, z) and not (move.to.z < move.from.z and reaches(move, x, y, z))
  })

  Crash { rapid: rapid.size, holder: hit.size, box: try box_around(rapid + hit) }
}

// The cells of material that pass the test.
pub fn Block.cells_where(self, passes: fn(Int, Int, Int) -> Bool) -> List<(Int, Int, Int)> {
  var found = List<(Int, Int, Int)>()
  for x in 0..@width {
    for y in 0..@depth {
      for z in 0..@height {
        if @cells[@index(x, y, z)] != :air and passes(x, y, z) { found.push((x, y, z)) }
      }
    }
  }

  found
}

pub fn box_around(cells: [(Int, Int, Int)]) -> Bounds? {
  Bounds {
    x: try span_around(cells.map(cell => cell.0)),
    y: try span_around(cells.map(cell => cell.1)),
    z: try span_around(cells.map(cell => cell.2)),
  }
}

fn span_around(cells: [Int]) -> Span? { Span { low: try cells.min(), high: (try cells.max()) + 1 } }

pub fn Block.agrees_with(self, x: Int, y: Int, column: Column) -> Bool {
  var cells = List.filled(@height, Cell.air)
  for solid in column.solids {
    cells[solid.low..solid.high].fill(if solid.material is :waste { :waste } else { :protected })
  }

  cells == @cells[@index(x, y, 0)..@index(x, y, @height)]
}

pub fn box(
  x0: Position,
  y0: Position,
  z0: Position,
  x1: Position,
  y1: Position,
  z1: Position,
) -> Bounds {
  Bounds {
    x: Span { low: x0, high: x1 },
    y: Span { low: y0, high: y1 },
    z: Span { low: z0, high: z1 },
  }
}

pub fn random_box(edit rng: random.Rng, within: Bounds) -> Bounds {
  spans = [within.x, within.y, within.z].map(span => {
    (a, b) = (span.low + rng.below(span.length()), span.low + rng.below(span.length()))
    Span { low: min(a, b), high: max(a, b) + 1 }
  })

  Bounds { x: spans[0], y: spans[1], z: spans[2] }
}

// Half of the moves are level.
pub fn random_move(edit rng: random.Rng, low: Int, high: Int, max_tool: Int) -> Move {
  tool = Tool { diameter: 1 + rng.below(max_tool), length: 1 + rng.below(max_tool) }
  at = List.filled_by(6, _ => low + rng.below(high - low + 1))
  from = Point { x: at[0], y: at[1], z: at[2] }
  Move {
    tool,
    from,
    to: Point { x: at[3], y: at[4], z: if rng.below(2) == 0 { from.z } else { at[5] } },
  }
}

// A third of these moves are rapids, and most have a holder, whose cylinders are short and wide.
pub fn random_held_move(edit rng: random.Rng, low: Int, high: Int, max_tool: Int) -> Move {
  move = random_move(edit rng, low, high, max_tool)
  holder = List.filled_by([0, 1, 2, 3, 8][rng.below(5)], _ => {
    Tool { diameter: 1 + rng.below(2 * max_tool), length: 1 + rng.below(3) }
  })

  Move { ..move, holder, is_rapid: rng.below(3) == 0 }
}
