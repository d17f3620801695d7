// The cells that a tool passes through on one move. A cell is cut if its center is inside the tool,
// or on its surface, at any moment. All of the arithmetic is exact.
part proofs/geometry, proofs/stacking

import ./space { Bounds, Cell, Position, Span, max_length, span_between }

// The tool may be outside the block, on any side.
pub type Coordinate = Int where -max_length <= it <= max_length
pub type Length = Int where 1 <= it <= max_length
type Offset = Int where -2 * max_length <= it <= 2 * max_length

// A holder's cylinders stand on the tool and on each other, so they can be higher than a tool can.
type Height = Int where -max_length <= it <= (1 + max_holder_cylinders) * max_length

pub data Point { x: Coordinate, y: Coordinate, z: Height }

// An upright cylinder. Its position is the center of its bottom face.
pub data Tool { diameter: Length, length: Length }

pub const max_holder_cylinders = 8

// The cylinders that are stacked on a tool's top, from the lowest up. They don't cut.
pub type Holder = List<Tool> where it.size <= max_holder_cylinders

// A rapid is a move that's meant to go through air.
pub data Move { tool: Tool, from: Point, to: Point, holder: Holder = [], is_rapid: Bool = false }

// A moment of a move, `done / whole` of the way from its start to its end.
spec data Instant { done: Int, whole: Int }

// The center of a cell and the end of a move, both measured from the move's start. `x`, `y` and `z`
// are in half cells, and the rest in cells.
spec data Approach { x: Int, y: Int, z: Int, dx: Int, dy: Int, dz: Int, tool: Tool }

spec fn Move.approach(self, cell: Cell) -> Approach {
  Approach {
    x: 2 * (cell.x - @from.x) + 1,
    y: 2 * (cell.y - @from.y) + 1,
    z: 2 * (cell.z - @from.z) + 1,
    dx: @to.x - @from.x,
    dy: @to.y - @from.y,
    dz: @to.z - @from.z,
    tool: @tool,
  }
}

// Whether the center is in the tool at this moment. Lengths are multiplied by `at.whole`.
spec fn Approach.is_inside(self, at: Instant) -> Bool {
  x = at.whole * @x - 2 * at.done * @dx
  y = at.whole * @y - 2 * at.done * @dy
  z = at.whole * @z - 2 * at.done * @dz
  radius = at.whole * @tool.diameter
  0 <= at.done <= at.whole
    and at.whole > 0
    and x * x + y * y <= radius * radius
    and 0 <= z <= 2 * at.whole * @tool.length
}

// What it means for a move to cut a cell. This is the rule that the code is proved against.
pub spec fn Move.reaches(self, cell: Cell) -> Bool {
  opaque
  any at: Instant { @approach(cell).is_inside(at) }
}

// What it means for a move's holder to reach a cell. It's the cutter's rule, for each cylinder.
pub spec fn Move.holder_reaches(self, cell: Cell) -> Bool {
  opaque
  any at in 0..@holder.size { @cylinder_reaches(at, cell) }
}

// To a cylinder, each cell is lower by the length of all that the cylinder stands on.
spec fn Move.cylinder_reaches(self, at: Int, cell: Cell) -> Bool {
  below = @tool.length + @holder[..at].sum(cylinder => cylinder.length)
  Move { tool: @holder[at], from: @from, to: @to }.reaches(Cell { ..cell, z: cell.z - below })
}

// Neither a holder nor being a rapid makes any difference to what a move cuts.
pub proof fn cuts_as_if_bare(move: Move, cell: Cell) {
  claim move.reaches(cell) == Move { tool: move.tool, from: move.from, to: move.to }.reaches(cell)
}

// On the way down, a holder is let off for the cells that its cutter removes. That hides no crash,
// since nothing that stands on the cutter can get to such a cell before the cutter does.
pub proof fn cutter_is_first(move: Move, cylinder: Tool, below: Int, cell: Cell) {
  spec cutter = move.approach(cell)
  spec holder = Move { tool: cylinder, from: move.from, to: move.to }.approach(Cell {
    ..cell,
    z: cell.z - below,
  })

  require move.to.z < move.from.z, below >= move.tool.length

  claim every cut: Instant {
    every hit: Instant {
      if cutter.is_inside(cut) and holder.is_inside(hit) {
        cut.done * hit.whole <= hit.done * cut.whole
      }
    }
  } by {
    lower_is_first(cutter, cut, holder, hit)
  }
}

// A move, with what's the same for every column worked out once.
pub type Sweep {
  pub readonly move: ProofOnly<Move>,
  tool: Tool,
  start: Point,  // The lower end, since the direction makes no difference to what's cut.
  dx: Offset,
  dy: Offset,
  rise: Offset,
  max_across: Int,  // The largest `across` of a column that the tool reaches.
  pub readonly bounds: Bounds,
}
  claim @tool == @move.tool and @start == @move.upward().from
  claim @move.upward().to is Point { x, y, z }
    and @dx == x - @start.x
    and @dy == y - @start.y
    and @rise == z - @start.z
  claim 0 <= @max_across
  claim @max_across * @max_across <= (@dx * @dx + @dy * @dy) * (@tool.diameter * @tool.diameter)
  claim (@dx * @dx + @dy * @dy) * (@tool.diameter * @tool.diameter) < square(@max_across + 1)
  claim @bounds.z.low == max(@start.z, 0)
  claim @bounds.z.high == min(@start.z + @rise + @tool.length, max_length)

  // The bounds enclose all that the tool reaches.
  claim every cell: Cell {
    if cell.is_in_space() and @move.reaches(cell) { @bounds.has(cell) }
  }

// Returns none if the move is outside every possible block.
pub fn Sweep.of(move: Move) -> Sweep? {
  claim if result is some(sweep) {
    sweep.move == move
  } else {
    every cell: Cell { not (cell.is_in_space() and move.reaches(cell)) }
  }

  proof stays_near(move)
  (start, end) = if move.from.z <= move.to.z { (move.from, move.to) } else { (move.to, move.from) }
  (dx, dy) = (end.x - start.x, end.y - start.y)
  diameter = move.tool.diameter
  radius = diameter.ceil_div(2)
  bounds = Bounds {
    x: try span_between(min(start.x, end.x) - radius, max(start.x, end.x) + radius),
    y: try span_between(min(start.y, end.y) - radius, max(start.y, end.y) + radius),
    z: try span_between(start.z, end.z + move.tool.length),
  }

  max_across = square_root(i128(dx * dx + dy * dy) * (diameter * diameter))
  Sweep {
    move: proof_only(move),
    tool: move.tool,
    start,
    dx,
    dy,
    rise: end.z - start.z,
    max_across,
    bounds,
  }
}

pub spec fn any_reaches(sweeps: [Sweep], cell: Cell) -> Bool {
  sweeps.any(sweep => sweep.move.reaches(cell))
}

// The sweeps of a move's holder, but for the cylinders that reach no cell below `ceiling`.
pub fn Move.holder_sweeps(self, ceiling: Position) -> List<Sweep> {
  claim every cell: Cell {
    if cell.is_in_space() and cell.z < ceiling {
      any_reaches(result, cell) == @holder_reaches(cell)
    }
  }

  var sweeps = List<Sweep>(), base: Int = @tool.length
  for done, cylinder in @holder {
    invariant base == @tool.length + @holder[..done].sum(below => below.length)
    invariant every cell: Cell {
      if cell.is_in_space() {
        any_reaches(sweeps, cell) == any at in 0..done { @cylinder_reaches(at, cell) }
      }
    }

    if min(@from.z, @to.z) + base >= ceiling {
      proof rest_stay_above(self, done)
      break
    }

    (from, to) = (Point { ..@from, z: @from.z + base }, Point { ..@to, z: @to.z + base })
    proof raising_keeps_cells(self, done, Move { tool: cylinder, from, to })
    if Sweep.of(Move { tool: cylinder, from, to }) is some(sweep) { sweeps.push(sweep) }
    base += cylinder.length
  }

  sweeps
}

// Rounds down.
fn square_root(n: i128) -> Int {
  require 0 <= n < i128(Int.max_value()) * Int.max_value()
  claim 0 <= result and result * result <= n < (result + 1) * (result + 1)

  if n <= Int.max_value() { return Int(n).isqrt() }
  var low = 0, high = Int.max_value()

  // A float's root is right to about 50 bits, which leaves little to search.
  if F64(n).sqrt().to_int(1, Int.max_value() / 2) is some(guess) {
    error = 1 + guess / (1 << 50)
    (below, above) = (guess - error, guess + error)
    if i128(below) * below <= n < i128(above) * above { (low, high) = (below, above) }
  }

  while high - low > 1 {
    middle = low + (high - low) / 2
    if i128(middle) * middle <= n { low = middle } else { high = middle }
  }

  low
}

// The distance from a grid line to a cell's center. It's in half cells, which keeps it whole, and
// in those units the tool's radius is its `diameter`.
fn half_cells(line: Int, cell: Int) -> Int { 2 * (cell - line) + 1 }

// How far a column is to the side of the tool's path, in half cells, times the path's length.
fn Sweep.across(self, x: Int, y: Int) -> Int {
  half_cells(@start.x, x) * @dy - half_cells(@start.y, y) * @dx
}

// The cells that the tool passes through above one point of the floor.
pub fn Sweep.span_at(self, x: Position, y: Position) -> Span? {
  claim every z: Int {
    cell = Cell { x, y, z }
    (result is some(span) and span.has(z)) == (cell.is_in_space() and @move.reaches(cell))
  } by {
    sweep_reaches(self, Cell { x, y, z })
  }

  claim if result is some(span) {
    @bounds.x.has(x)
      and @bounds.y.has(y)
      and -@max_across <= @across(x, y) <= @max_across
      and @bounds.z.low <= span.low
      and span.high <= @bounds.z.high
  }

  if not @bounds.area().has(x, y) { return none }
  across = @across(x, y)
  if across.abs() > @max_across { return none }

  (px, py) = (half_cells(@start.x, x), half_cells(@start.y, y))
  along = px * @dx + py * @dy
  run_squared = @dx * @dx + @dy * @dy
  if along <= 0 and not @is_within_radius(px, py) { return none }
  if along > 2 * run_squared and not @is_within_radius(px - 2 * @dx, py - 2 * @dy) { return none }
  if @rise == 0 or run_squared == 0 { return @bounds.z }

  (low, high) = @heights_on_ramp(along, across, run_squared)
  span_between(max(low, @bounds.z.low), min(high, @bounds.z.high))
}

fn Sweep.is_within_radius(self, px: Int, py: Int) -> Bool {
  px * px + py * py <= @tool.diameter * @tool.diameter
}

// The heights that the tool would cut in a column if its sloping path had no ends.
//
// The tool is over the column from (along - √chord) / (2 * run_squared) of the way to
// (along + √chord) / (2 * run_squared). Its bottom at the first moment and its top at the second
// are compared with the centers of cells. Those comparisons are between the root and whole numbers,
// so rounding the root down doesn't change them.
fn Sweep.heights_on_ramp(self, along: Int, across: Int, run_squared: Int) -> (Int, Int) {
  spec ramp = Ramp { along, across, run_squared, rise: @rise, tool: @tool }
  proved require run_squared > 0
  claim every z: Int {
    (result.0 <= z < result.1) == ramp.spans(2 * (z - @start.z) + 1)
  }

  chord = i128(run_squared) * (@tool.diameter * @tool.diameter) - i128(across) * across
  spread = square_root(chord * (@rise * @rise))
  middle = i128(along) * @rise + run_squared
  low = (middle - spread - 1).floor_div(2 * run_squared)
  high = (middle + spread).floor_div(2 * run_squared)
  prove every z: Int {
    (low <= z - @start.z < high + @tool.length) == ramp.spans(2 * (z - @start.z) + 1)
  } by {
    rounding_is_exact(ramp, z - @start.z, spread)
  }

  (@start.z + Int(low), @start.z + Int(high) + @tool.length)
}

// Returns false only if the tool cuts no cell of `bounds`. Besides comparing boxes, it tests
// whether all of `bounds` is on one side of the path, as seen along each axis, so that a long
// diagonal or sloping move doesn't touch every page of its box.
pub fn Sweep.may_touch(self, bounds: Bounds) -> Bool {
  claim if not result {
    every cell: Cell { not (bounds.has(cell) and @move.reaches(cell)) }
  } by {
    reached_is_beside(self)
    reached_is_on_slope(self)
  }

  if not @bounds.overlaps(bounds) { return false }
  (x_of_least, x_of_most) = ends(bounds.x, is_rising: @dy >= 0)
  (y_of_least, y_of_most) = ends(bounds.y, is_rising: @dx <= 0)
  @across(x_of_least, y_of_least) <= @max_across
    and @across(x_of_most, y_of_most) >= -@max_across
    and @slope_meets(bounds.x, bounds.z, @start.x, @dx)
    and @slope_meets(bounds.y, bounds.z, @start.y, @dy)
}

// How many columns of `bounds` are under the move's box, unless it's known to miss them all.
pub fn Sweep.columns_in(self, bounds: Bounds) -> Int {
  if @may_touch(bounds) { @bounds.intersection(bounds)?.area().points() else 0 } else { 0 }
}

// Seen from the side, the tool is a rectangle that sweeps out a band. Returns false if all of these
// cells are on one side of that band. Along their level axis, the move goes `run` from `start`.
fn Sweep.slope_meets(self, cells: Span, heights: Span, start: Coordinate, run: Offset) -> Bool {
  claim every at: Int {
    every z: Int {
      if cells.has(at) and heights.has(z) and @is_on_slope(at, z, start, run) { result }
    }
  }

  (z_of_least, z_of_most) = ends(heights, is_rising: run <= 0)
  max_off_slope = @rise * @tool.diameter + run.abs() * @tool.length
  @off_slope(cells.low, z_of_least, start, run) <= max_off_slope
    and @off_slope(cells.high - 1, z_of_most, start, run) >= -max_off_slope
}

// Like `across`, but from the middle of that band.
fn Sweep.off_slope(self, at: Int, z: Int, start: Coordinate, run: Offset) -> Int {
  half_cells(start, at) * @rise - (half_cells(@start.z, z) - @tool.length) * run
}

// The first and last cells of a span, in rising or falling order.
fn ends(span: Span, is_rising: Bool) -> (Int, Int) {
  if is_rising { (span.low, span.high - 1) } else { (span.high - 1, span.low) }
}
