import random
import system { Disk, FakeDisk }
import ./bench { Bench }
import ./column { Volume }
import ./model
import ./sweep { Move, Point, Tool }

with Fs, Disk, FileInfo, FileControl = FakeDisk.new()

fn Bench.cut(edit self, move: Move) -> Volume { @effects_of([move])[0].removed }

fn Bench.protect(edit self, box: Bounds) {
  @root = add_box(@root, box, @pages, edit @slots)
  @stock.protected.push(box)
  @slots.recycle()
}

fn Bench.removed_waste(self, box: Bounds) -> Int { removed_waste(@root, box, @stock, @pages) }

// Removes all that's above this height.
fn facing(z: Int) -> Move {
  at = Point { x: 0, y: 0, z }
  Move { tool: Tool { diameter: 1000, length: 1000 }, from: at, to: at }
}

test "boxes that are added between moves give the model's credits and columns" (seed: u64) {
  var rng = random.new(seed)
  (width, depth, height) = (1 + rng.below(40), 1 + rng.below(30), 1 + rng.below(12))
  bounds = model.box(0, 0, 0, width, depth, height)
  var bench = Bench.new(bounds), block = model.Block.new(width, depth, height, [])
  for _ in 0..6 {
    move = model.random_move(edit rng, -2, 24, 14)
    expect bench.cut(move) == block.cut(move)

    box = model.random_box(edit rng, bounds)
    bench.protect(box)
    _ = block.protect(box)
    expect (bench.root?.cells else 0) == block.remaining()

    // The index is still true.
    if bench.root is some(root) { expect root.verify(bench.pages) succeeds }
    bench.check_slots()
  }

  for _ in 0..40 {
    (x, y) = (rng.below(width), rng.below(depth))
    expect block.agrees_with(x, y, bench.column(x, y))
  }
}

test "a page that its boxes overflow is split" {
  var bench = Bench.new(model.box(0, 0, 0, 16, 16, 50))
  _ = bench.cut(facing(40))
  expect bench.root?.content is some(:leaf(_))
  for x in 0..16 { bench.protect(model.box(x, 0, x, x + 1, 16, x + 1)) }
  expect bench.root?.content is some(:branch(_))
  expect bench.cut(facing(0)) == Volume { cells: 16 * 16 * 40, protected: 16 * 16 }
}

test "a box reads just the pages that it overlaps, and writes none if it has been added before" {
  var bench = Bench.new(model.box(0, 0, 0, 32, 16, 20))
  _ = bench.cut(facing(10))
  (reads, writes) = (Disk.read_at.calls.size, Disk.write_at.calls.size)

  // These are the root, and one of its two pages.
  bench.protect(model.box(0, 0, 0, 16, 16, 5))
  expect (Disk.read_at.calls.size, Disk.write_at.calls.size) == (reads + 2, writes + 2)
  bench.protect(model.box(0, 0, 0, 16, 16, 5))
  expect (Disk.read_at.calls.size, Disk.write_at.calls.size) == (reads + 4, writes + 2)
}

test "the waste that a box has lost is counted as in the model" (seed: u64) {
  var rng = random.new(seed)
  (width, depth, height) = (1 + rng.below(40), 1 + rng.below(30), 1 + rng.below(12))
  bounds = model.box(0, 0, 0, width, depth, height)
  protected = List.filled_by(rng.below(4), _ => model.random_box(edit rng, bounds))
  var bench = Bench.new(bounds, protected), began = model.Block.new(width, depth, height, protected)
  var block = copy began
  for _ in 0..4 {
    // The largest of these tools leave no page where they've been.
    move = model.random_move(edit rng, -4, 20, [6, 40][rng.below(2)])
    expect bench.cut(move) == block.cut(move)

    box = model.random_box(edit rng, bounds)
    lost = block.removed_waste(began, box)
    expect bench.removed_waste(box) == lost
    if lost == 0 {
      bench.protect(box)
      _ = block.protect(box)
      _ = began.protect(box)
    }
  }
}

test "cells that were protected when they were removed aren't counted, even with no page left" {
  (left, right) = (model.box(0, 0, 0, 21, 30, 4), model.box(19, 0, 0, 40, 30, 4))
  var bench = Bench.new(model.box(0, 0, 0, 40, 30, 10), [left, right])
  _ = bench.cut(facing(each(0, 2)))
  expect bench.removed_waste(model.box(0, 0, 0, 40, 30, 4)) == 0
  expect bench.removed_waste(model.box(39, 29, 0, 40, 30, 5)) == 1
}

test "all of the largest block is counted and protected without visiting its uncut pages" {
  block = model.box(0, 0, 0, 1_000_000, 1_000_000, 1_000_000)
  var bench = Bench.new(block, [model.box(0, 0, 0, 1_000_000, 1_000_000, 5)])
  at = Point { x: 0, y: 0, z: 4 }
  _ = bench.cut(Move { tool: Tool { diameter: 2, length: 3 }, from: at, to: at })
  expect bench.removed_waste(block) == 2
  bench.protect(model.box(0, 0, 7, 1_000_000, 1_000_000, 1_000_000))
  expect bench.column(0, 0).volume() == Volume { cells: 999_997, protected: 999_997 }
}
