// The tree that says which page holds which part of the floor. Its branches are pages too, so it
// needn't fit in memory. A part of the floor that has no entry has no material left.
part contents

import bytes { Bytes }
import ./column { Column, Material, Volume }
import ./damage { Damaged }
import ./packing { Packed }
import ./page { Page, uncut_at }
import ./page_file { Address, PageFile, Slots }
import ./space { Area, Bounds, Cell, Position }
import ./stock { Stock }

// `bounds` encloses all of the entry's material, and `cells` is how much of it there is.
pub data Entry { bounds: Bounds, cells: Int, content: Content }

// Nothing is stored for a part of the block that's uncut, however large it is.
pub type Content = uncut | leaf(Address) | branch(Address)

data Branch { entries: List<Entry> }

Branch is Bytes { is_saved = true }

// About how many parts an uncut entry is divided into.
const fan_out = 32

pub fn Entry.uncut(bounds: Bounds) -> Entry {
  Entry { bounds, cells: bounds.cells(), content: :uncut }
}

pub fn Entry.address(self) -> Address? {
  match @content {
    :uncut => none
    :leaf(address) | :branch(address) => address
  }
}

// Returns the entries below this one, or none if it's a single page. A page covers no more points
// than it has bytes, since equal columns take no room in the file but do in memory.
pub fn Entry.children(self, pages: PageFile) -> List<Entry>? {
  // Each cell of an uncut part is in just one of the parts that it's divided into.
  claim every contents: Contents {
    if succeeds and @content is :uncut and result is some(children) {
      contents.is_branch(self, children)
    }
  }

  // A branch's children are all those that were stored at its address.
  claim if succeeds and @content is :branch(address) {
    any PageFile.read(_, from) returned stored {
      from == address and result is not none and result == bytes.try_decode<Branch>(stored)?.entries
    }
  }

  match @content {
    :leaf(_) => none
    :branch(address) => {
      branch = bytes.try_decode<Branch>(pages.read(address))
        else fail address.damaged("isn't a branch of the index")

      branch.entries
    }
    :uncut => {
      area = @bounds.area()
      if area.points() <= pages.page_size { return none }

      // The sizes are counted up from a page's, so that the branches over pages are full ones.
      var max_points: Int = pages.page_size
      while max_points * fan_out < area.points() { max_points *= fan_out }
      divide(@bounds, max_points)
    }
  }
}

fn divide(bounds: Bounds, max_points: Int) -> List<Entry> {
  claim every part in result { bounds.encloses(part.bounds) and part.bounds.z == bounds.z }
  claim every contents: Contents {
    every cell: Cell {
      every material: Material {
        contents.copies_in(result, cell, material)
          == Int(uncut_at(bounds, contents.protected, cell) == material)
      }
    }
  }

  if bounds.area().points() <= max_points { return [Entry.uncut(bounds)] }
  (first, second) = bounds.area().halves()
  divide(first.with_heights(bounds.z), max_points)
    + divide(second.with_heights(bounds.z), max_points)
}

// Reads the bytes that `to_page` needs. The two are apart so that pages can be unpacked on all
// cores.
pub fn Entry.read(self, pages: PageFile) -> List<u8> {
  claim if succeeds and @content is :leaf(address) {
    any PageFile.read(_, from) returned stored { from == address and result == stored }
  }

  if @address() is some(address) { pages.read(address) } else { [] }
}

// Returns the page of an entry that has no children.
pub fn Entry.to_page(self, stored: [u8], protected: [Bounds]) -> Page {
  claim every contents: Contents {
    if succeeds
        and contents.is_stored_as(self, stored)
        and (@content is not :uncut or contents.is_protected_by(protected, @bounds)) {
      contents.is_page(self, result)
    }
  }

  address = @address() else return Page.uncut(@bounds, protected)
  packing.unpack(stored, @bounds.area()) else fail address.damaged("isn't a page of columns")
}

// Returns a page that's stored. Its bytes say which cells are protected, since `protect` writes
// each new box into them, so only an uncut part needs the stock's boxes.
pub fn Entry.read_leaf(self, pages: PageFile) -> Page {
  require @content is :leaf(_)
  claim every contents: Contents {
    if succeeds and contents.were_read() { contents.is_page(self, result) }
  }

  @to_page(@read(pages), protected: [])
}

// Returns a box around all the entries.
pub fn enclosing(entries: [Entry]) -> Bounds {
  require not entries.is_empty()
  claim every entry in entries { result.encloses(entry.bounds) }

  var bounds = entries[0].bounds
  for entry in entries { bounds = bounds.union(entry.bounds) }
  bounds
}

// Returns an entry for each part.
pub fn store_pages(parts: [Packed], pages: PageFile, edit slots: Slots) -> List<Entry> {
  claim every contents: Contents {
    if succeeds and contents.were_written() { contents.are_parts(result, parts) }
  }

  var entries = List<Entry>()
  for done, part in parts {
    invariant every contents: Contents {
      if contents.were_written() { contents.are_parts(entries, parts[..done]) }
    }

    entries.push(store_page(part, pages, edit slots))
  }

  entries
}

fn store_page(part: Packed, pages: PageFile, edit slots: Slots) -> Entry {
  claim if succeeds {
    any PageFile.write(_, written, _) returned address {
      written == part.bytes
        and result == Entry { bounds: part.bounds, cells: part.cells, content: :leaf(address) }
    }
  }

  address = pages.write(part.bytes, edit slots)
  Entry { bounds: part.bounds, cells: part.cells, content: :leaf(address) }
}

// Stores entries in as many branches as they need, and returns the entries for those. A lone entry
// needs no branch.
pub fn store(entries: [Entry], pages: PageFile, edit slots: Slots) -> List<Entry> {
  claim if succeeds {
    result.sum(entry => entry.cells) == entries.sum(entry => entry.cells)
  }

  claim every contents: Contents {
    if succeeds and contents.were_written() { contents.are_alike(result, entries) }
  }

  if entries.size <= 1 { return entries }
  if store_branch(entries, pages, edit slots) is some(branch) { return [branch] }
  half = entries.size / 2
  store(entries[..half], pages, edit slots) + store(entries[half..], pages, edit slots)
}

// Returns none if the entries have to be split. Three or fewer never are, so there are always fewer
// branches than entries.
fn store_branch(entries: [Entry], pages: PageFile, edit slots: Slots) -> Entry? {
  claim if succeeds and result is some(branch) {
    branch.cells == entries.sum(entry => entry.cells)
      and entries.all(entry => branch.bounds.encloses(entry.bounds))
      and any PageFile.write(_, written, _) returned address {
        branch.content == :branch(address) and bytes.try_decode<Branch>(written)?.entries == entries
      }
  }

  encoded = bytes.encode(Branch { entries })
  if encoded.size > pages.page_size and entries.size > 3 { return none }
  address = pages.write(encoded, edit slots)
  cells = entries.sum(entry => entry.cells)
  Entry { bounds: enclosing(entries), cells, content: :branch(address) }
}

// Stores entries under one root, which is none if there aren't any.
pub fn store_root(take entries: List<Entry>, pages: PageFile, edit slots: Slots) -> Entry? {
  claim every contents: Contents {
    if succeeds and contents.were_written() {
      contents.are_alike(if result is some(root) { [root] } else { [] }, old entries)
    }
  }

  while entries.size > 1 {
    invariant every contents: Contents {
      if contents.were_written() { contents.are_alike(entries, old entries) }
    }

    entries = store(entries, pages, edit slots)
  }

  entries.pop()
}

// Marks the slots of this entry and of all that's below it.
pub fn Entry.reserve_slots(self, pages: PageFile, edit slots: Slots) {
  address = @address() else return
  slots.reserve(address)
  for child in @children(pages) else [] { child.reserve_slots(pages, edit slots) }
}

// Returns none if no page below this entry covers the point. The bounds of branches may overlap.
pub fn Entry.find_column(self, x: Position, y: Position, pages: PageFile, stock: Stock) -> Column? {
  if not @bounds.area().has(x, y) { return none }
  children = @children(pages) else return @to_page(@read(pages), stock.protected).column(x, y)
  for child in children {
    if child.find_column(x, y, pages, stock) is some(column) { return column }
  }

  none
}

// Reads all that's below this entry, and checks that each entry's bounds and volume are true and
// that no two pages overlap. Returns how many protected cells its stored pages hold.
pub fn Entry.verify(self, pages: PageFile) -> Int {
  address = @address() else {
    if self == Entry.uncut(@bounds) and @bounds.z.low == 0 { return 0 }
    fail Damaged { problem: "an uncut part of the block isn't what the index says it is" }
  }

  var bounds: Bounds? = none, volume = Volume {}
  if @children(pages) is some(children) {
    for at, child in children {
      volume.add(Volume { cells: child.cells, protected: child.verify(pages) })
      if children[..at].any(earlier => earlier.shares_floor(child, pages)) {
        fail Damaged { problem: "two pages cover the same part of the floor" }
      }
    }

    if not children.is_empty() { bounds = enclosing(children) }
  } else {
    page = @read_leaf(pages)
    (bounds, volume) = (page.bounds(), page.volume())
  }

  if bounds != @bounds or volume.cells != @cells {
    fail address.damaged("isn't what the index says it is")
  }

  volume.protected
}

// Whether some point is under a page of each entry. Branches may overlap where their pages don't.
fn Entry.shares_floor(self, other: Entry, pages: PageFile) -> Bool {
  if not @bounds.area().overlaps(other.bounds.area()) { return false }
  if @content is :branch(_) and @children(pages) is some(children) {
    return children.any(child => other.shares_floor(child, pages))
  }

  other.content is not :branch(_) or other.shares_floor(self, pages)
}

// How many protected cells a part of the block began with, leaving out the pages that `root` still
// has uncut. So it visits no page that a job hasn't, however large the block is.
pub fn protected_in_cut_pages(
  part: Bounds,
  protected: [Bounds],
  root: Entry?,
  pages: PageFile,
) -> Int {
  boxes = protected.filter(box => box.overlaps(part))
  if boxes.is_empty() or (root is some(entry) and entry.has_uncut(part, pages)) { return 0 }
  children =
    Entry.uncut(part).children(pages) else return Page.uncut(part, boxes).volume().protected
  children.sum(child => protected_in_cut_pages(child.bounds, boxes, root, pages))
}

// Whether the part is within one uncut entry, which is this one or is below it.
fn Entry.has_uncut(self, part: Bounds, pages: PageFile) -> Bool {
  if not @bounds.encloses(part) { return false }
  @content is :uncut or (@children(pages) else []).any(child => child.has_uncut(part, pages))
}
