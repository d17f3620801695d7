import io
import system { FakeDisk }
import ./model

with Fs, Disk, FileInfo, FileControl = FakeDisk.new()

fn new_file() -> PageFile { PageFile { file: io.open_to_write("pages"), page_size: 256 } }

// The entries that have no children, in order.
fn Entry.pages_below(self, pages: PageFile) -> List<Entry> {
  children = @children(pages) else return [self]
  var found = List<Entry>()
  for child in children { found.append(child.pages_below(pages)) }
  found
}

test "an uncut block divides into pages that cover it once" {
  block = model.box(0, 0, 0, each(1, 16, 17, 301), each(1, 16, 77), 5)
  parts = Entry.uncut(block).pages_below(new_file())
  expect enclosing(parts) == block
  expect parts.sum(part => part.cells) == block.x.high * block.y.high * 5
  for at, part in parts {
    expect part.bounds.area().points() <= 256
    expect not parts[..at].any(earlier => earlier.bounds.overlaps(part.bounds))
  }
}

test "entries that overflow a branch are spread over a tree" {
  pages = new_file()
  var slots = Slots.new()
  entries = List.filled_by(each(1, 2, 4, 50), at => Entry.uncut(model.box(at, 0, 0, at + 1, 2, 3)))
  root = store_root(entries, pages, edit slots) else panic("there are entries")
  expect root.pages_below(pages) == entries
  expect root.cells == 6 * entries.size and root.bounds == model.box(0, 0, 0, entries.size, 2, 3)

  // After a restart, a new page doesn't land on the tree.
  var reopened = Slots.new()
  root.reserve_slots(pages, edit reopened)
  _ = pages.write([0; 2000], edit reopened)
  expect root.pages_below(pages) == entries
}

test "a column of the largest block is found without storing anything" {
  block = model.box(0, 0, 0, 1_000_000, 1_000_000, 1_000_000)
  stock = Stock { block, protected: [model.box(999_999, 0, 0, 1_000_000, 5, 7)] }
  root = Entry.uncut(block)
  expect root.find_column(999_999, 4, new_file(), stock)?.volume().protected == 7
  expect root.find_column(999_999, 5, new_file(), stock)?.volume().protected == 0
}

test "a column is found under the second of two branches whose bounds overlap" {
  pages = new_file()
  var slots = Slots.new()
  posts = List.filled_by(4, x => Entry.uncut(model.box(x, 0, 0, x + 1, 1, x + 1)))
  even = store([posts[0], posts[2]], pages, edit slots)
  odd = store([posts[1], posts[3]], pages, edit slots)
  root = store(even + odd, pages, edit slots)[0]
  stock = Stock { block: root.bounds, protected: [] }
  for x in 0..4 { expect root.find_column(x, 0, pages, stock)?.top() == x + 1 }
}

test "verifying finds an entry whose bounds or volume are wrong" {
  pages = new_file()
  var slots = Slots.new()
  (bounds, too_low) = (model.box(0, 0, 0, 2, 2, 3), model.box(0, 0, 0, 2, 2, 2))
  address = pages.write(packing.pack(Page.uncut(bounds, []), 256)[0].bytes, edit slots)
  leaf = Entry { bounds, cells: 12, content: :leaf(address) }
  beside = Entry.uncut(model.box(2, 0, 0, 4, 2, 3))
  root = store([leaf, beside], pages, edit slots)[0]
  expect root.verify(pages) succeeds
  expect Entry { ..root, cells: 23 }.verify(pages) fails Damaged { .. }
  for wrong in [Entry { ..leaf, cells: 11 }, Entry { ..leaf, bounds: too_low }] {
    expect store([wrong, beside], pages, edit slots)[0].verify(pages) fails Damaged { .. }
  }
}
