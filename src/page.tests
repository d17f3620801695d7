import random
import ./column { Solid }
import ./model

test "protected boxes that overlap or touch make one solid" {
  boxes = [model.box(0, 0, 4, 1, 1, 6), model.box(0, 0, 2, 2, 1, 5), model.box(0, 0, 6, 1, 1, 7)]
  page = Page.uncut(model.box(0, 0, 0, 2, 2, 9), boxes)
  expect page.column(0, 0).solids == [
    Solid { low: 0, high: 2, material: :waste },
    Solid { low: 2, high: 7, material: :protected },
    Solid { low: 7, high: 9, material: :waste },
  ]
  expect page.volume() == Volume { cells: 36, protected: 8 }
}

test "a page is cut as the model is" (seed: u64) {
  var rng = random.new(seed)
  bounds = model.box(0, 0, 0, 7, 5, 8)
  protected = List.filled_by(rng.below(4), _ => model.random_box(edit rng, bounds))
  var page = Page.uncut(bounds, protected), block = model.Block.new(7, 5, 8, protected)
  for _ in 0..8 {
    move = model.random_move(edit rng, -1, 8, 3)
    removed = if Sweep.of(move) is some(sweep) { page.cut(sweep) } else { Volume {} }
    expect removed == block.cut(move)
    expect page.volume().cells == block.remaining()
  }

  for x in 0..7 {
    for y in 0..5 { expect block.agrees_with(x, y, page.column(x, y)) }
  }
}

test "a page is protected as the model is, between its cuts" (seed: u64) {
  var rng = random.new(seed)
  var page = Page.uncut(model.box(0, 0, 0, 7, 5, 8), []), block = model.Block.new(7, 5, 8, [])
  for _ in 0..6 {
    move = model.random_move(edit rng, -1, 8, 3)
    removed = if Sweep.of(move) is some(sweep) { page.cut(sweep) } else { Volume {} }
    expect removed == block.cut(move)

    box = model.random_box(edit rng, model.box(0, 0, 0, 9, 7, 10))
    expect page.protect(box) == block.protect(box)
    for x in 0..7 {
      for y in 0..5 { expect block.agrees_with(x, y, page.column(x, y)) }
    }
  }
}

test "protecting joins solids that touch, and leaves a gap empty" {
  var page = Page.uncut(model.box(0, 0, 0, 1, 1, 9), [model.box(0, 0, 0, 1, 1, 2)])
  at = sweep.Point { x: 0, y: 0, z: 4 }
  move = Move { tool: sweep.Tool { diameter: 2, length: 1 }, from: at, to: at }
  _ = page.cut(Sweep.of(move) else panic("the move is in range"))
  expect page.protect(model.box(0, 0, 1, 1, 1, 7)) == 4
  expect page.column(0, 0).solids == [
    Solid { low: 0, high: 4, material: :protected },
    Solid { low: 5, high: 7, material: :protected },
    Solid { low: 7, high: 9, material: :waste },
  ]
}

test "a page's bounds shrink with its material" {
  var page = Page.uncut(model.box(10, 10, 0, 12, 12, 9), [])
  for (z, left) in [(6, some(model.box(10, 10, 0, 12, 12, 6))), (0, none)] {
    at = sweep.Point { x: 11, y: 11, z }
    move = sweep.Move { tool: sweep.Tool { diameter: 4, length: 9 }, from: at, to: at }
    _ = page.cut(Sweep.of(move) else panic("the move is in range"))
    expect page.bounds() == left
  }
}

test "a page finds each cell that a holder reaches, once" (seed: u64) {
  var rng = random.new(seed)
  protected = [model.random_box(edit rng, model.box(0, 0, 0, 7, 5, 16))]
  var page = Page.uncut(model.box(0, 0, 0, 7, 5, 16), protected)
  var block = model.Block.new(7, 5, 16, protected)
  for _ in 0..8 {
    move = model.random_held_move(edit rng, -3, 10, 4)
    sweeps = move.holder_sweeps(16)
    cells = block.cells_where((x, y, z) => model.holder_reaches(move, x, y, z))
    patch = page.reached_by(sweeps)
    expect patch.cells == cells.size and patch.box == model.box_around(cells)

    if Sweep.of(move) is some(sweep) { _ = page.cut(sweep) }
    _ = block.cut(move)
  }
}

test "material beside a narrow neck isn't reached, though it's in the box" {
  (wide, neck) = (sweep.Tool { diameter: 8, length: 1 }, sweep.Tool { diameter: 2, length: 3 })
  at = sweep.Point { x: 0, y: 0, z: 0 }
  sweeps = Move { tool: wide, from: at, to: at, holder: [wide, neck, wide] }.holder_sweeps(9)
  patch = Page.uncut(model.box(2, 0, 0, 3, 1, 9), []).reached_by(sweeps)
  expect patch.cells == 2 and patch.box == model.box(2, 0, 1, 3, 1, 6)
}
