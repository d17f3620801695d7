import random
import ./model
import ./sweep { Sweep }

fn random_page(seed: u64) -> Page {
  var rng = random.new(seed)
  bounds = model.box(3, 2, 0, 4 + rng.below(9), 3 + rng.below(9), 12)
  var page = Page.uncut(bounds, List.filled_by(2, _ => model.random_box(edit rng, bounds)))
  for _ in 0..rng.below(20) {
    if Sweep.of(model.random_move(edit rng, 0, 12, 4)) is some(sweep) { _ = page.cut(sweep) }
  }

  page
}

test "each column with material comes back from exactly one part, and parts fit" (
  seed: u64,
  page_size: u8,
) {
  page = random_page(seed)
  var columns = Map<(Int, Int), Column>()
  for packed in pack(page, page_size) {
    area = packed.bounds.area()
    expect packed.bytes.size <= page_size or area.points() == 1
    unpacked = unpack(packed.bytes, area) else panic("a packed page doesn't unpack")
    for x in area.x.low..area.x.high {
      for y in area.y.low..area.y.high {
        expect not columns.has((x, y))
        columns[(x, y)] = unpacked.column(x, y)
      }
    }
  }

  for x in page.area.x.low..page.area.x.high {
    for y in page.area.y.low..page.area.y.high {
      expect (columns.get((x, y))?.solids else []) == page.column(x, y).solids
    }
  }
}

test "equal neighbors share their bytes, and a page splits only if it overflows" {
  page = Page.uncut(model.box(0, 0, 0, 8, 1, 5), [model.box(4, 0, 0, 8, 1, 2)])
  expect pack(page, 10).map(packed => packed.bytes) == [[4, 1, 0, 10, 4, 2, 0, 5, 0, 6]]
  expect pack(page, 9).map(packed => packed.bytes) == [[4, 1, 0, 10], [4, 2, 0, 5, 0, 6]]
}

test "bytes that aren't a page of this area are refused" {
  area = model.box(0, 0, 0, 2, 1, 1).area()
  expect unpack([2, 1, 0, 10], area) is not none
  expect unpack([1, 1, 0, 10], area) is none     // A column is missing.
  expect unpack([3, 1, 0, 10], area) is none     // There's one too many.
  expect unpack([2, 1, 0, 1], area) is none      // A solid has no length.
  expect unpack([2, 1, 0, 10, 0], area) is none  // A byte is left over.
}

test "a changed byte doesn't make unpacking panic" (seed: u64, at: u16, byte: u8) {
  page = random_page(seed)
  var bytes = encode(page)
  bytes[Int(at) % bytes.size] = byte
  if unpack(bytes, page.area) is some(unpacked) { expect unpacked.area == page.area }
}
