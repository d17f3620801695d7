// The cells that a tool passes through on one move. A cell is cut if its center is inside the tool,
// or on its surface, at any moment. All of the arithmetic is exact.
import ./space { Bounds, Position, Span, max_length, span_between }

// The tool may be outside the block, on any side.
pub type Coordinate = Int where -max_length <= it <= max_length
pub type Length = Int where 1 <= it <= max_length
type Offset = Int where -2 * max_length <= it <= 2 * max_length

pub data Point { x: Coordinate, y: Coordinate, z: Coordinate }

// An upright cylinder. Its position is the center of its bottom face.
pub data Tool { diameter: Length, length: Length }

pub data Move { tool: Tool, from: Point, to: Point }

// A move, with what's the same for every column worked out once.
pub type Sweep {
  tool: Tool,
  start: Point,  // The lower end, since the direction makes no difference to what's cut.
  dx: Offset,
  dy: Offset,
  rise: Offset,
  max_across: Int,  // The largest `across` of a column that the tool reaches.
  pub readonly bounds: Bounds,
}
  claim 0 <= @max_across
  claim @max_across * @max_across <= (@dx * @dx + @dy * @dy) * (@tool.diameter * @tool.diameter)

// Returns none if the move is outside every possible block.
pub fn Sweep.of(move: Move) -> Sweep? {
  (start, end) = if move.from.z <= move.to.z { (move.from, move.to) } else { (move.to, move.from) }
  (dx, dy) = (end.x - start.x, end.y - start.y)
  diameter = move.tool.diameter
  radius = diameter.ceil_div(2)
  bounds = Bounds {
    x: try span_between(min(start.x, end.x) - radius, max(start.x, end.x) + radius),
    y: try span_between(min(start.y, end.y) - radius, max(start.y, end.y) + radius),
    z: try span_between(start.z, end.z + move.tool.length),
  }

  max_across = square_root(i128(dx * dx + dy * dy) * (diameter * diameter))
  Sweep { tool: move.tool, start, dx, dy, rise: end.z - start.z, max_across, bounds }
}

// Rounds down.
fn square_root(n: i128) -> Int {
  require 0 <= n < i128(Int.max_value()) * Int.max_value()
  claim 0 <= result and result * result <= n < (result + 1) * (result + 1)

  if n <= Int.max_value() { return Int(n).isqrt() }
  var low = 0, high = Int.max_value()
  while high - low > 1 {
    middle = low + (high - low) / 2
    if i128(middle) * middle <= n { low = middle } else { high = middle }
  }

  low
}

// The distance from a grid line to a cell's center. It's in half cells, which keeps it whole, and
// in those units the tool's radius is its `diameter`.
fn half_cells(line: Int, cell: Int) -> Int { 2 * (cell - line) + 1 }

// How far a column is to the side of the tool's path, in half cells, times the path's length.
fn Sweep.across(self, x: Int, y: Int) -> Int {
  half_cells(@start.x, x) * @dy - half_cells(@start.y, y) * @dx
}

// The cells that the tool passes through above one point of the floor.
pub fn Sweep.span_at(self, x: Position, y: Position) -> Span? {
  claim if result is some(span) {
    @bounds.x.has(x)
      and @bounds.y.has(y)
      and -@max_across <= @across(x, y) <= @max_across
      and @bounds.z.low <= span.low
      and span.high <= @bounds.z.high
  }

  if not @bounds.area().has(x, y) { return none }
  across = @across(x, y)
  if across.abs() > @max_across { return none }

  (px, py) = (half_cells(@start.x, x), half_cells(@start.y, y))
  along = px * @dx + py * @dy
  run_squared = @dx * @dx + @dy * @dy
  if along <= 0 and not @is_within_radius(px, py) { return none }
  if along > 2 * run_squared and not @is_within_radius(px - 2 * @dx, py - 2 * @dy) { return none }
  if @rise == 0 or run_squared == 0 { return @bounds.z }

  (low, high) = @heights_on_ramp(along, across, run_squared)
  span_between(max(low, @bounds.z.low), min(high, @bounds.z.high))
}

fn Sweep.is_within_radius(self, px: Int, py: Int) -> Bool {
  px * px + py * py <= @tool.diameter * @tool.diameter
}

// The heights that the tool would cut in a column if its sloping path had no ends.
//
// The tool is over the column from (along - √chord) / (2 * run_squared) of the way to
// (along + √chord) / (2 * run_squared). Its bottom at the first moment and its top at the second
// are compared with the centers of cells. Those comparisons are between the root and whole numbers,
// so rounding the root down doesn't change them.
fn Sweep.heights_on_ramp(self, along: Int, across: Int, run_squared: Int) -> (Int, Int) {
  chord = i128(run_squared) * (@tool.diameter * @tool.diameter) - i128(across) * across
  spread = square_root(chord * (@rise * @rise))
  middle = i128(along) * @rise + run_squared
  low = (middle - spread - 1).floor_div(2 * run_squared)
  high = (middle + spread).floor_div(2 * run_squared)
  (@start.z + Int(low), @start.z + Int(high) + @tool.length)
}

// Returns false only if the tool cuts no cell of `bounds`. Besides comparing boxes, it tests
// whether all of `bounds` is on one side of the path, so that a long diagonal move doesn't touch
// every page of its box.
pub fn Sweep.may_touch(self, bounds: Bounds) -> Bool {
  claim if not result {
    every x in bounds.x.low..bounds.x.high {
      every y in bounds.y.low..bounds.y.high {
        if @span_at(x, y) is some(span) { not span.overlaps(bounds.z) }
      }
    }
  }

  if not @bounds.overlaps(bounds) { return false }
  (x_of_least, x_of_most) = ends(bounds.x, is_rising: @dy >= 0)
  (y_of_least, y_of_most) = ends(bounds.y, is_rising: @dx <= 0)
  @across(x_of_least, y_of_least) <= @max_across and @across(x_of_most, y_of_most) >= -@max_across
}

// The first and last cells of a span, in rising or falling order.
fn ends(span: Span, is_rising: Bool) -> (Int, Int) {
  if is_rising { (span.low, span.high - 1) } else { (span.high - 1, span.low) }
}
