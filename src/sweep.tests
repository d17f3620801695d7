import random
import ./model

fn point(x: Coordinate, y: Coordinate, z: Coordinate) -> Point { Point { x, y, z } }

fn span_of(move: Move, x: Position, y: Position) -> Span? { (try Sweep.of(move)).span_at(x, y) }

fn is_cut(move: Move, x: Position, y: Position, z: Int) -> Bool {
  span_of(move, x, y) is some(span) and span.low <= z < span.high
}

const cutter = Tool { diameter: 4, length: 3 }

test "a level move cuts a slot as wide as the tool, with round ends" {
  move = Move { tool: cutter, from: point(3, 3, 5), to: point(7, 3, 5) }
  rows = List.filled_by(6, y => {
    List.filled_by(10, x => if is_cut(move, x, y, 5) { "#" } else { "." }).join("")
  })

  expect rows
    == ["..........", "..######..", ".########.", ".########.", "..######..", ".........."]
  expect span_of(move, 5, 3) == Span { low: 5, high: 8 }
}

test "a plunge cuts from its lowest tip to its highest top" {
  move = Move { tool: cutter, from: point(3, 3, 9), to: point(3, 3, 2) }
  expect span_of(move, 3, 3) == Span { low: 2, high: 12 }
  expect span_of(move, 1, 1) is none
}

test "a move cuts the cells that the model says, and no others" (seed: u64) {
  var rng = random.new(seed)
  move = model.random_move(edit rng, -2, 9, 6)
  for x in 0..10 {
    for y in 0..10 {
      for z in 0..10 { expect is_cut(move, x, y, z) == model.reaches(move, x, y, z) }
    }
  }
}

// Compares the cells on both sides of each end of the span.
fn check_column(move: Move, x: Position, y: Position) {
  heights: List<Int> = if span_of(move, x, y) is some(span) {
    [span.low - 1, span.low, span.high - 1, span.high]
  } else {
    [move.from.z, move.to.z, (move.from.z + move.to.z) / 2]
  }

  for z in heights {
    if 0 <= z < max_length { expect is_cut(move, x, y, z) == model.reaches(move, x, y, z) }
  }
}

test "long moves of large tools are exact too" (seed: u64) {
  var rng = random.new(seed)
  move = model.random_move(edit rng, -max_length, max_length, max_length)
  for _ in 0..50 {
    check_column(move, rng.below(max_length), rng.below(max_length))
  }
}

test "the most extreme moves don't overflow" {
  (near, far) = (-max_length, max_length)
  move = Move {
    tool: Tool { diameter: each(1, max_length), length: each(1, max_length) },
    from: point(near, each(near, far), near),
    to: point(each(near, near + 1, far), far, far),
  }

  for x in [0, max_length - 1] {
    for y in [0, max_length - 1] { check_column(move, x, y) }
  }
}

fn cube(x: Position, y: Position, z: Position) -> Bounds {
  Bounds {
    x: Span { low: x, high: x + 10 },
    y: Span { low: y, high: y + 10 },
    z: Span { low: z, high: z + 10 },
  }
}

test "a diagonal move skips what's beside it, beyond it, above it and below it" {
  move = Move { tool: cutter, from: point(0, 0, 20), to: point(100, 100, 20) }
  sweep = Sweep.of(move) else panic("the move is in range")
  expect sweep.may_touch(cube(50, 50, 15))
  for missed in [cube(70, 50, 15), cube(50, 70, 15), cube(110, 110, 15)] {
    expect not sweep.may_touch(missed)
  }

  expect not sweep.may_touch(cube(50, 50, 10)) and not sweep.may_touch(cube(50, 50, 23))
}

fn is_held(sweeps: [Sweep], x: Position, y: Position, z: Int) -> Bool {
  sweeps.any(sweep => sweep.span_at(x, y) is some(span) and span.low <= z < span.high)
}

test "a holder's cylinders stand on the cutter, and on each other" {
  holder = [Tool { diameter: 2, length: 5 }, Tool { diameter: 8, length: 2 }]
  move = Move { tool: cutter, from: point(9, 9, 1), to: point(9, 9, 1), holder }
  expect move.holder_sweeps(10).map(sweep => sweep.bounds)
    == [model.box(8, 8, 4, 10, 10, 9), model.box(5, 5, 9, 13, 13, 11)]
  expect move.holder_sweeps(9).size == 1 and move.holder_sweeps(4).is_empty()
}

test "a holder reaches the cells that the model says, and no others" (seed: u64) {
  var rng = random.new(seed)
  move = model.random_held_move(edit rng, -4, 9, 4)
  ceiling = rng.below(16)
  sweeps = move.holder_sweeps(ceiling)
  for x in 0..8 {
    for y in 0..8 {
      for z in 0..ceiling {
        expect is_held(sweeps, x, y, z) == model.holder_reaches(move, x, y, z)
      }
    }
  }
}

test "the most extreme holders don't overflow" {
  (near, far) = (-max_length, max_length)
  cylinder = Tool { diameter: each(1, far), length: each(1, far / 4, far - 1, far) }
  (low, high) = (point(near, near, each(near, far)), point(each(near, far), far, far))
  (from, to) = each((low, high), (high, low))
  move = Move { tool: cylinder, from, to, holder: List.filled(max_holder_cylinders, cylinder) }
  sweeps = move.holder_sweeps(far)
  for xy in [0, far / 2, far - 1] {
    for z in [0, far / 2, far - 1] {
      expect is_held(sweeps, xy, xy, z) == model.holder_reaches(move, xy, xy, z)
    }
  }
}

fn reaches_box(move: Move, box: Bounds) -> Bool {
  block = model.Block.new(box.x.length(), box.y.length(), box.z.length(), [])
  not block
    .cells_where((x, y, z) => model.reaches(move, box.x.low + x, box.y.low + y, box.z.low + z))
    .is_empty()
}

// The move, with a tool that has the square around its own inside it, and a cell to spare all
// round.
fn roomy(move: Move) -> Move {
  Move {
    tool: Tool { diameter: (move.tool.diameter + 2) * 3 / 2 + 1, length: move.tool.length + 2 },
    from: Point { ..move.from, z: move.from.z - 1 },
    to: Point { ..move.to, z: move.to.z - 1 },
  }
}

test "a box is looked into if the tool reaches it, and only if the tool comes close" (seed: u64) {
  var rng = random.new(seed)
  move = model.random_move(edit rng, -20, 60, 6)
  for _ in 0..200 {
    (x, y, z) = (rng.below(40), rng.below(40), rng.below(40))
    (width, depth, height) = (1 + rng.below(6), 1 + rng.below(6), 1 + rng.below(6))
    box = model.box(x, y, z, x + width, y + depth, z + height)
    if Sweep.of(move) is some(sweep) and sweep.may_touch(box) {
      expect reaches_box(roomy(move), box)
    } else {
      expect not reaches_box(move, box)
    }
  }
}

test "a root is rounded down, however large it is" {
  root = (1 << each(1..63)) + each(-1, 0, 12345)
  expect square_root(i128(root) * root) == root and square_root(i128(root) * root - 1) == root - 1
}
