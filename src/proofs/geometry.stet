// Why a cell is in the tool at some moment just if it passes a few tests that name no moment.
part of sweep

spec fn square(n: Int) -> Int { n * n }

// Whether `n` is at most the square root of `limit`.
spec fn is_within_root(n: Int, limit: Int) -> Bool { n <= 0 or n * n <= limit }

// Where a column is, relative to a sloping path.
spec data Ramp { along: Int, across: Int, run_squared: Int, rise: Int, tool: Tool }

spec fn Ramp.chord(self) -> Int {
  @run_squared * (@tool.diameter * @tool.diameter) - @across * @across
}

// Whether a center that's `z` half cells up is between the tool's bottom as it arrives over the
// column, and its top as it leaves.
spec fn Ramp.spans(self, z: Int) -> Bool {
  opaque
  limit = @chord() * (@rise * @rise)
  is_within_root(@along * @rise - @run_squared * z, limit)
    and is_within_root(@run_squared * (z - 2 * @tool.length) - @along * @rise, limit)
}

spec fn Approach.run_squared(self) -> Int { @dx * @dx + @dy * @dy }

spec fn Approach.along(self) -> Int { @x * @dx + @y * @dy }

spec fn Approach.across(self) -> Int { @x * @dy - @y * @dx }

spec fn Approach.ramp(self) -> Ramp {
  Ramp { along: @along(), across: @across(), run_squared: @run_squared(), rise: @dz, tool: @tool }
}

spec fn Approach.chord(self) -> Int { @ramp().chord() }

// Whether the column is under the tool at this moment.
spec fn Approach.is_under(self, done: Int, whole: Int) -> Bool {
  square(whole * @x - 2 * done * @dx) + square(whole * @y - 2 * done * @dy)
    <= square(whole * @tool.diameter)
}

// Whether the column is under the tool at any moment.
spec fn Approach.is_on_path(self) -> Bool {
  @chord() >= 0
    and (@along() > 0 or square(@x) + square(@y) <= square(@tool.diameter))
    and (@along() <= 2 * @run_squared()
      or square(@x - 2 * @dx) + square(@y - 2 * @dy) <= square(@tool.diameter))
}

// The tests, for a move that doesn't go down.
spec fn Approach.passes(self) -> Bool {
  @is_on_path() and 0 <= @z <= 2 * (@dz + @tool.length) and @ramp().spans(@z)
}

proof fn square_grows(a: Int, b: Int) {
  require 0 <= b
  claim (a * a <= b * b) == (-b <= a <= b)
}

proof fn factor_cancels(a: Int, b: Int, factor: Int) {
  require factor > 0
  claim (factor * a <= factor * b) == (a <= b)
}

// The distance to the tool's axis has a part along the path and a part across it.
proof fn distance_splits(a: Approach, done: Int, whole: Int) {
  require a.run_squared() > 0
  claim a.is_under(done, whole)
    == (square(whole * a.along() - 2 * done * a.run_squared()) <= whole * whole * a.chord())

  distance = square(whole * a.x - 2 * done * a.dx) + square(whole * a.y - 2 * done * a.dy)
  prove a.run_squared() * distance
    == square(whole * a.along() - 2 * done * a.run_squared()) + square(whole * a.across())
  prove a.run_squared() * square(whole * a.tool.diameter)
    == whole * whole * a.chord() + square(whole * a.across())
}

// A column that's behind the start only gets further from the tool.
proof fn start_is_nearest(a: Approach, done: Int, whole: Int) {
  require 0 <= done, whole > 0, a.along() <= 0, a.is_under(done, whole)
  claim square(a.x) + square(a.y) <= square(a.tool.diameter)

  prove square(whole * a.x - 2 * done * a.dx) + square(whole * a.y - 2 * done * a.dy)
    == whole * whole * (square(a.x) + square(a.y))
      + 4 * (done * whole * -a.along())
      + 4 * (done * done * a.run_squared())

  factor_cancels(square(a.x) + square(a.y), square(a.tool.diameter), whole * whole)
}

// The same cell and move, with the move's ends swapped.
spec fn Approach.reversed(self) -> Approach {
  Approach {
    x: @x - 2 * @dx,
    y: @y - 2 * @dy,
    z: @z - 2 * @dz,
    dx: -@dx,
    dy: -@dy,
    dz: -@dz,
    tool: @tool,
  }
}

proof fn reversing_keeps_cell(a: Approach, at: Instant) {
  claim a.is_inside(at) == a.reversed().is_inside(Instant { ..at, done: at.whole - at.done })
}

proof fn under_is_on_path(a: Approach, done: Int, whole: Int) {
  require 0 <= done <= whole, whole > 0, a.is_under(done, whole)
  claim a.is_on_path()

  if a.run_squared() > 0 {
    distance_splits(a, done, whole)
    factor_cancels(0, a.chord(), whole * whole)
  } else {
    prove a.dx == 0 and a.dy == 0
  }

  if a.along() <= 0 { start_is_nearest(a, done, whole) }
  if a.along() > 2 * a.run_squared() { start_is_nearest(a.reversed(), whole - done, whole) }
}

proof fn scaled_within_root(n: Int, ahead: Int, rise: Int, chord: Int, whole: Int) {
  require whole > 0, whole * n <= rise * ahead, ahead * ahead <= whole * whole * chord
  claim is_within_root(n, chord * (rise * rise))

  if n > 0 {
    square_grows(whole * n, rise * ahead)
    mul_monotonic(ahead * ahead, whole * whole * chord, rise * rise)
  }
}

proof fn inside_passes(a: Approach, at: Instant) {
  require a.dz >= 0, a.is_inside(at)
  claim a.passes()

  (done, whole, run_squared) = (at.done, at.whole, a.run_squared())
  under_is_on_path(a, done, whole)
  mul_monotonic(done, whole, a.dz)
  factor_cancels(a.z, 2 * (a.dz + a.tool.length), whole)
  if run_squared > 0 {
    distance_splits(a, done, whole)
    ahead = whole * a.along() - 2 * done * run_squared
    top = a.z - 2 * a.tool.length
    scaled_within_root(a.along() * a.dz - run_squared * a.z, ahead, a.dz, a.chord(), whole)
    scaled_within_root(run_squared * top - a.along() * a.dz, -ahead, a.dz, a.chord(), whole)
  } else {
    prove a.dx == 0 and a.dy == 0
  }
}

// When the tool's axis is nearest to the column.
spec fn Approach.nearest(self) -> Instant {
  if @along() <= 0 { return Instant { done: 0, whole: 1 } }
  if @along() > 2 * @run_squared() { return Instant { done: 1, whole: 1 } }
  Instant { done: @along(), whole: 2 * @run_squared() }
}

// The moment that's closest to `nearest`, of those at which the tool spans the center's height.
spec fn Approach.best(self) -> Instant {
  at = @nearest()
  z = at.whole * @z - 2 * at.done * @dz
  if z < 0 { return Instant { done: @z, whole: 2 * @dz } }
  if z > 2 * at.whole * @tool.length {
    return Instant { done: @z - 2 * @tool.length, whole: 2 * @dz }
  }

  at
}

proof fn nearest_is_under(a: Approach) {
  require a.is_on_path()
  claim a.is_under(a.nearest().done, a.nearest().whole)

  if 0 < a.along() <= 2 * a.run_squared() { distance_splits(a, a.along(), 2 * a.run_squared()) }
}

// The column is under the tool when its bottom has risen by `height` half cells.
proof fn under_at_height(a: Approach, height: Int, gap: Int) {
  require a.is_on_path(), is_within_root(gap, a.chord() * (a.dz * a.dz))
  require gap == (a.along() * a.dz - a.run_squared() * height).abs()
  claim a.is_under(height, 2 * a.dz)

  prove gap * gap == square(a.along() * a.dz - a.run_squared() * height)

  if a.run_squared() > 0 {
    distance_splits(a, height, 2 * a.dz)
  } else {
    prove a.dx == 0 and a.dy == 0
    mul_monotonic(square(a.x) + square(a.y), square(a.tool.diameter), square(2 * a.dz))
  }
}

proof fn passing_is_inside(a: Approach) {
  require a.dz >= 0, a.passes()
  claim a.is_inside(a.best())

  unfold a.ramp().spans(a.z)
  nearest_is_under(a)
  (done, whole, run_squared) = (a.nearest().done, a.nearest().whole, a.run_squared())
  top = a.z - 2 * a.tool.length
  mul_monotonic(done, whole, a.dz)
  mul_nonnegative(done, a.dz)
  if whole * a.z < 2 * done * a.dz {
    prove 0 <= a.z < 2 * a.dz and done > 0
    prove a.along() * a.dz - run_squared * a.z >= 0
    under_at_height(a, a.z, a.along() * a.dz - run_squared * a.z)
  } else if whole * top > 2 * done * a.dz {
    prove run_squared * top - a.along() * a.dz >= 0
    under_at_height(a, top, run_squared * top - a.along() * a.dz)
    prove a.is_inside(Instant { done: top, whole: 2 * a.dz })
  }
}

// The move from its lower end.
spec fn Move.upward(self) -> Move {
  if @from.z <= @to.z { self } else { Move { tool: @tool, from: @to, to: @from } }
}

proof fn reaches_if_passes(move: Move, cell: Cell) {
  claim move.reaches(cell) == move.upward().approach(cell).passes()

  (given, up) = (move.approach(cell), move.upward().approach(cell))
  prove given == up or (given == up.reversed() and up == given.reversed())
  if up.passes() {
    passing_is_inside(up)
    reversing_keeps_cell(up, up.best())
  } else {
    prove every at: Instant { not given.is_inside(at) } by {
      back = Instant { ..at, done: at.whole - at.done }
      reversing_keeps_cell(given, at)
      if up.is_inside(at) { inside_passes(up, at) }
      if up.is_inside(back) { inside_passes(up, back) }
    }
  }
}

// Along one axis, the tool stays within its radius of the move's ends.
proof fn axis_stays_near(center: Int, distance: Int, diameter: Int, at: Instant) {
  require 0 <= at.done <= at.whole, at.whole > 0, diameter > 0
  require square(at.whole * center - 2 * at.done * distance) <= square(at.whole * diameter)
  claim 2 * min(distance, 0) - diameter <= center <= 2 * max(distance, 0) + diameter

  square_grows(at.whole * center - 2 * at.done * distance, at.whole * diameter)
  factor_cancels(2 * min(distance, 0) - diameter, center, at.whole)
}

spec fn is_near(cell: Int, from: Int, to: Int, diameter: Int) -> Bool {
  2 * min(from, to) - diameter <= 2 * cell + 1 <= 2 * max(from, to) + diameter
}

proof fn stays_near(move: Move) {
  claim every cell: Cell {
    if move.reaches(cell) {
      is_near(cell.x, move.from.x, move.to.x, move.tool.diameter)
        and is_near(cell.y, move.from.y, move.to.y, move.tool.diameter)
        and min(move.from.z, move.to.z) <= cell.z < max(move.from.z, move.to.z) + move.tool.length
    }
  } by {
    a = move.upward().approach(cell)
    reaches_if_passes(move, cell)
    passing_is_inside(a)
    axis_stays_near(a.x, a.dx, a.tool.diameter, a.best())
    axis_stays_near(a.y, a.dy, a.tool.diameter, a.best())
  }
}

proof fn root_can_be_rounded(n: Int, limit: Int, root: Int) {
  require 0 <= root, root * root <= limit < (root + 1) * (root + 1)
  claim is_within_root(n, limit) == (n <= root)
}

proof fn quotient_is_below(n: Int, divisor: Int, limit: Int) {
  require divisor > 0
  claim (n.floor_div(divisor) < limit) == (n < limit * divisor)
}

proof fn rounding_is_exact(ramp: Ramp, z: Int, root: Int) {
  spec limit = ramp.chord() * (ramp.rise * ramp.rise)
  spec (middle, divisor) = (ramp.along * ramp.rise + ramp.run_squared, 2 * ramp.run_squared)

  require divisor > 0, 0 <= root, root * root <= limit < (root + 1) * (root + 1)

  claim ramp.spans(2 * z + 1)
    == ((middle - root - 1).floor_div(divisor)
      <= z
      < (middle + root).floor_div(divisor) + ramp.tool.length)

  root_can_be_rounded(middle - divisor * (z + 1), limit, root)
  root_can_be_rounded(divisor * (z + 1 - ramp.tool.length) - middle, limit, root)
  quotient_is_below(middle - root - 1, divisor, z + 1)
}

// Whether a column is no further to the side of the path than the tool's radius.
spec fn Sweep.is_beside(self, x: Int, y: Int) -> Bool {
  across = (2 * (x - @start.x) + 1) * @dy - (2 * (y - @start.y) + 1) * @dx
  -@max_across <= across <= @max_across
}

// On a level move or a plunge, the tests for a ramp add nothing.
proof fn without_ramp(a: Approach) {
  claim if (a.dz == 0 or a.run_squared() == 0) and 0 <= a.z <= 2 * (a.dz + a.tool.length) {
    a.ramp().spans(a.z)
  }
}

// The same tests, as `span_at` makes them.
proof fn sweep_reaches(sweep: Sweep, cell: Cell) {
  spec (px, py) = (2 * (cell.x - sweep.start.x) + 1, 2 * (cell.y - sweep.start.y) + 1)
  spec (dx, dy, rise, tool) = (sweep.dx, sweep.dy, sweep.rise, sweep.tool)
  spec (along, across, run_squared) = (px * dx + py * dy, px * dy - py * dx, dx * dx + dy * dy)
  spec ramp = Ramp { along, across, run_squared, rise, tool }
  spec height = 2 * (cell.z - sweep.start.z) + 1
  claim sweep.move.reaches(cell)
    == (sweep.is_beside(cell.x, cell.y)
      and (along > 0 or square(px) + square(py) <= square(tool.diameter))
      and (along <= 2 * run_squared
        or square(px - 2 * dx) + square(py - 2 * dy) <= square(tool.diameter))
      and sweep.start.z <= cell.z < sweep.start.z + rise + tool.length
      and (rise == 0 or run_squared == 0 or ramp.spans(height)))

  a = Approach { x: px, y: py, z: height, dx, dy, dz: rise, tool }
  prove a == sweep.move.upward().approach(cell) and a.ramp() == ramp
  reaches_if_passes(sweep.move, cell)
  root_can_be_rounded(across.abs(), run_squared * square(tool.diameter), sweep.max_across)
  prove (a.chord() >= 0) == sweep.is_beside(cell.x, cell.y)
  without_ramp(a)
}

proof fn reached_is_beside(sweep: Sweep) {
  claim every cell: Cell {
    if sweep.move.reaches(cell) { sweep.is_beside(cell.x, cell.y) }
  } by {
    sweep_reaches(sweep, cell)
  }
}

// Whether a center is in the band that the tool sweeps out, as seen from the side.
spec fn is_in_band(center: Int, height: Int, run: Int, rise: Int, tool: Tool) -> Bool {
  opaque
  (center * rise - (height - tool.length) * run).abs()
    <= rise * tool.diameter + run.abs() * tool.length
}

spec fn Sweep.is_on_slope(self, at: Int, z: Int, start: Int, run: Int) -> Bool {
  is_in_band(2 * (at - start) + 1, 2 * (z - @start.z) + 1, run, @rise, @tool)
}

// A center is within the radius of the tool's axis, and within half its length of its middle.
proof fn axis_stays_on_slope(a: Approach, center: Int, run: Int, at: Instant) {
  require a.dz >= 0, a.is_inside(at), (center, run) == (a.x, a.dx) or (center, run) == (a.y, a.dy)
  claim is_in_band(center, a.z, run, a.dz, a.tool)

  aside = at.whole * center - 2 * at.done * run
  above = at.whole * (a.z - a.tool.length) - 2 * at.done * a.dz
  off = center * a.dz - (a.z - a.tool.length) * run
  prove square(aside) <= square(at.whole * a.tool.diameter)
  square_grows(aside, at.whole * a.tool.diameter)
  mul_monotonic(above.abs(), at.whole * a.tool.length, run.abs())

  // How far the tool has gone cancels out, which leaves a test that names no moment.
  prove at.whole * off == aside * a.dz - above * run
}

proof fn reached_is_on_slope(sweep: Sweep) {
  claim every cell: Cell {
    if sweep.move.reaches(cell) {
      sweep.is_on_slope(cell.x, cell.z, sweep.start.x, sweep.dx)
        and sweep.is_on_slope(cell.y, cell.z, sweep.start.y, sweep.dy)
    }
  } by {
    a = sweep.move.upward().approach(cell)
    reaches_if_passes(sweep.move, cell)
    passing_is_inside(a)
    axis_stays_on_slope(a, a.x, a.dx, a.best())
    axis_stays_on_slope(a, a.y, a.dy, a.best())
  }
}
