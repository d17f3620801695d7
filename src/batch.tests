import random
import system { Disk, FakeDisk }
import ./bench { Bench }
import ./model
import ./sweep { Point, Tool }

with Fs, Disk, FileInfo, FileControl = FakeDisk.new()

fn Bench.run(edit self, moves: [Move]) -> List<Volume> {
  @effects_of(moves).map(effect => effect.removed)
}

fn Bench.crashes(edit self, moves: [Move]) -> List<Crash?> {
  @effects_of(moves).map(effect => effect.crash())
}

fn level(diameter: Int, length: Int, x0: Int, y0: Int, x1: Int, y1: Int, z: Int) -> Move {
  Move {
    tool: Tool { diameter, length },
    from: Point { x: x0, y: y0, z },
    to: Point { x: x1, y: y1, z },
  }
}

test "batches of any size give each move the model's credit" (seed: u64) {
  var rng = random.new(seed)
  (width, depth, height) = (1 + rng.below(30), 1 + rng.below(30), 1 + rng.below(16))
  bounds = model.box(0, 0, 0, width, depth, height)
  protected = List.filled_by(rng.below(4), _ => model.random_box(edit rng, bounds))
  moves = List.filled_by(rng.below(24), _ => model.random_move(edit rng, -2, 24, 9))
  var bench = Bench.new(bounds, protected), block = model.Block.new(width, depth, height, protected)
  for batch in moves.chunks(1 + rng.below(24)) {
    expect bench.run(batch) == batch.map(move => block.cut(move))
    expect (bench.root?.cells else 0) == block.remaining()

    // The proofs about a batch take it that the index it starts from is true.
    if bench.root is some(root) { expect root.verify(bench.pages) succeeds }
  }

  for _ in 0..40 {
    (x, y) = (rng.below(width), rng.below(depth))
    expect block.agrees_with(x, y, bench.column(x, y))
  }
}

test "after each batch, the slots that are taken are just those that the index reaches" (
  seed: u64,
) {
  var rng = random.new(seed), bench = Bench.new(model.box(0, 0, 0, 30, 30, 8))
  for _ in 0..5 {
    _ = bench.run(List.filled_by(3, _ => model.random_move(edit rng, -2, 24, 20)))
    bench.check_slots()
  }
}

test "where moves cross, the first gets the credit" {
  (across, down) = (level(2, 9, -5, 10, 45, 10, 0), level(2, 9, 20, -5, 20, 45, 0))
  var bench = Bench.new(model.box(0, 0, 0, 40, 30, 1))
  expect bench.run([down, across, down]).map(volume => volume.cells) == [60, 76, 0]
}

test "a page splits down to one column, which may outgrow a slot" {
  var bench = Bench.new(model.box(0, 0, 0, 2, 2, 1000))
  _ = bench.run(List.filled_by(500, at => level(9, 1, 0, 0, 0, 0, 2 * at)))
  root = bench.root else panic("half is left")
  expect root.cells == 2000 and root.content is :branch(_)
  expect bench.column(1, 1).solids.size == 500

  expect bench.run([level(9, 1000, 0, 0, 0, 0, 0)]) == [Volume { cells: 2000 }]
  expect bench.root is none
  expect bench.run([level(9, 1000, 0, 0, 0, 0, 0)]) == [Volume {}]
}

test "moves above the material read no page, and moves that cut nothing write none" {
  var bench = Bench.new(model.box(0, 0, 0, 64, 64, 20))
  _ = bench.run([level(200, 20, 0, 0, 64, 64, 10), level(4, 20, 0, 30, 64, 30, 5)])
  (reads, writes) = (Disk.read_at.calls.size, Disk.write_at.calls.size)
  _ = bench.run([level(200, 20, 0, 0, 64, 64, 10)])
  expect Disk.read_at.calls.size == reads

  _ = bench.run([level(4, 20, 0, 30, 64, 30, 5)])
  expect Disk.read_at.calls.size > reads and Disk.write_at.calls.size == writes
}

test "a batch reads each page once, however many moves touch it" {
  var bench = Bench.new(model.box(0, 0, 0, 16, 16, 50))
  _ = bench.run([level(40, 1, 8, 8, 8, 8, 49)])
  (reads, writes) = (Disk.read_at.calls.size, Disk.write_at.calls.size)
  _ = bench.run(List.filled_by(40, at => level(40, 1, 8, 8, 8, 8, 48 - at)))
  expect (Disk.read_at.calls.size, Disk.write_at.calls.size) == (reads + 1, writes + 1)
}

test "the file stops growing when the same pages are cut again and again" {
  var bench = Bench.new(model.box(0, 0, 0, 64, 64, 100))
  var sizes = List<Int>()
  for z in reverse 50..100 {
    _ = bench.run([level(200, 1, 0, 0, 64, 64, z)])
    sizes.push(bench.pages.file.size().ceil_div(256))
  }

  expect sizes[49] == sizes[5]
}

test "batches of any size give each move the model's crash, and remove what bare moves do" (
  seed: u64,
) {
  var rng = random.new(seed)
  (width, depth, height) = (1 + rng.below(24), 1 + rng.below(24), 1 + rng.below(16))
  bounds = model.box(0, 0, 0, width, depth, height)
  protected = List.filled_by(rng.below(4), _ => model.random_box(edit rng, bounds))
  moves = List.filled_by(rng.below(16), _ => model.random_held_move(edit rng, -8, 20, 7))
  var bench = Bench.new(bounds, protected), block = model.Block.new(width, depth, height, protected)
  for batch in moves.chunks(1 + rng.below(16)) {
    for at, effect in bench.effects_of(batch) {
      move = batch[at]
      expect effect.crash() == block.crash(move)
      expect effect.removed == block.cut(Move { tool: move.tool, from: move.from, to: move.to })
    }

    expect (bench.root?.cells else 0) == block.remaining()
  }
}

// A cutter that's 2 long, with a shank as wide that's 3 long, above the block's corner.
fn plunge(from: Int, to: Int) -> Move {
  Move {
    tool: Tool { diameter: 2, length: 2 },
    from: Point { x: 0, y: 0, z: from },
    to: Point { x: 0, y: 0, z: to },
    holder: [Tool { diameter: 2, length: 3 }],
  }
}

fn post_crash(rapid: Int, holder: Int, low: Position, high: Position) -> Crash {
  Crash { rapid, holder, box: model.box(0, 0, low, 1, 1, high) }
}

test "a shank follows its cutter down, but goes ahead of it on the way up" {
  (move, crash) = each<(Move, Crash?)>(
    (plunge(20, 1), none),
    (Move { ..plunge(20, 1), is_rapid: true }, post_crash(9, 0, 1, 10)),
    (plunge(1, 20), post_crash(0, 7, 3, 10)),
    (Move { ..plunge(1, 20), is_rapid: true }, post_crash(9, 7, 1, 10)),
    (plunge(3, 1), post_crash(0, 3, 5, 8)),
  )

  var bench = Bench.new(model.box(0, 0, 0, 1, 1, 10))
  expect bench.crashes([move]) == [crash]
}

test "a holder hits the same cells again, until a move removes them" {
  var bench = Bench.new(model.box(0, 0, 0, 1, 1, 10))
  hit = some(post_crash(0, 3, 3, 6))
  expect bench.crashes([plunge(1, 1), plunge(1, 1), plunge(20, 1), plunge(1, 1)])
    == [hit, hit, none, none]
}

test "a holder hits the block while its cutter is below it, and no page is written" {
  var bench = Bench.new(model.box(0, 0, 0, 64, 64, 10))
  move = Move { ..plunge(-3, -3), holder: [Tool { diameter: 200, length: 3 }] }
  expect bench.crashes([move])
    == [Crash { rapid: 0, holder: 8192, box: model.box(0, 0, 0, 64, 64, 2) }]
  expect Disk.write_at.calls.is_empty()
}

test "a wide holder that stays above the material reads no page" {
  var bench = Bench.new(model.box(0, 0, 0, 64, 64, 20))
  _ = bench.run([level(200, 20, 0, 0, 64, 64, 10)])
  reads = Disk.read_at.calls.size
  move = Move { ..level(2, 5, -3, 0, -3, 64, 5), holder: [Tool { diameter: 200, length: 9 }] }
  expect bench.crashes([move]) == [none] and Disk.read_at.calls.size == reads
}
