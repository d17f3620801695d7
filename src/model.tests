// A slow and obvious model of the rules, for tests. It shares no code with the engine.
import ./sweep { Move }

data Fraction { top: i128, bottom: i128 }

fn Fraction.is_below(self, other: Fraction) -> Bool { @top * other.bottom < other.top * @bottom }

fn fraction(top: Int, bottom: Int) -> Fraction {
  if bottom < 0 { Fraction { top: -top, bottom: -bottom } } else { Fraction { top, bottom } }
}

// Whether the cell's center is in the tool at some moment. It finds the part of the move in which
// the tool spans the center's height, and measures the distance at the nearest moment of that part.
// Lengths are doubled, so that the center is whole.
pub fn reaches(move: Move, x: Int, y: Int, z: Int) -> Bool {
  (from, to) = (move.from, move.to)
  (px, py, pz) = (2 * (x - from.x) + 1, 2 * (y - from.y) + 1, 2 * (z - from.z) + 1)
  (dx, dy, dz) = (2 * (to.x - from.x), 2 * (to.y - from.y), 2 * (to.z - from.z))
  var first = fraction(0, 1), last = fraction(1, 1)
  if dz == 0 {
    if not (0 <= pz <= 2 * move.tool.length) { return false }
  } else {
    (at_bottom, at_top) = (fraction(pz, dz), fraction(pz - 2 * move.tool.length, dz))
    (enters, leaves) = if dz > 0 { (at_top, at_bottom) } else { (at_bottom, at_top) }
    if first.is_below(enters) { first = enters }
    if leaves.is_below(last) { last = leaves }
    if last.is_below(first) { return false }
  }

  radius = i128(move.tool.diameter)
  run = dx * dx + dy * dy
  nearest = if run == 0 { first } else { fraction(px * dx + py * dy, run) }
  if first.is_below(nearest) and nearest.is_below(last) {
    side = i128(px * dy - py * dx)
    return side * side <= radius * radius * run
  }

  moment = if first.is_below(nearest) { last } else { first }
  (gap_x, gap_y) = (moment.bottom * px - moment.top * dx, moment.bottom * py - moment.top * dy)
  gap_x * gap_x + gap_y * gap_y <= radius * radius * moment.bottom * moment.bottom
}
