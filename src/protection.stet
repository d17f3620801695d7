// Adds a protected box to a model that may have been cut. Uncut parts take their materials from the
// stock's boxes, so only stored pages have to change.
import ./index { Contents, Entry }
import ./packing
import ./page_file { PageFile, Slots }
import ./space { Bounds, Cell }
import ./stock { Stock }

// How many cells of the box were removed while they were waste. Every other cell of it is in an
// uncut part, or is waste in a stored page, or began as protected in a page that has been cut.
pub fn removed_waste(root: Entry?, box: Bounds, stock: Stock, pages: PageFile) -> Int {
  standing = if root is some(entry) { uncut_or_waste(entry, box, pages) } else { 0 }
  overlaps = stock.protected.filter_map(other => other.intersection(box))
  box.cells() - standing - index.protected_in_cut_pages(stock.block, overlaps, root, pages)
}

// How many cells of the box are in the entry's uncut parts, or are waste in its stored pages.
fn uncut_or_waste(entry: Entry, box: Bounds, pages: PageFile) -> Int {
  inside = entry.bounds.intersection(box) else return 0
  if entry.content is :uncut { return inside.cells() }
  if entry.children(pages) is some(children) {
    return children.sum(child => uncut_or_waste(child, box, pages))
  }

  // `Page.protect` is proved to return how much of the box was waste, so it does the counting. It
  // changes only this copy in memory, which is never stored.
  var scratch = entry.read_leaf(pages)
  scratch.protect(box)
}

// Whether `after` holds just the cells of `before`: protected in the box, and as they were outside.
spec fn gains_box(contents: Contents, box: Bounds, before: [Entry], after: [Entry]) -> Bool {
  every cell: Cell {
    spec waste = contents.copies_in(before, cell, :waste)
    spec gained = if box.has(cell) { waste } else { 0 }
    contents.copies_in(after, cell, :waste) == waste - gained
      and contents.copies_in(after, cell, :protected)
        == contents.copies_in(before, cell, :protected) + gained
  }
}

// Whether the contents agree with the disk, and their uncut parts have the box.
spec fn have_box(contents: Contents, box: Bounds) -> Bool {
  contents.protected.has(box) and contents.were_read() and contents.were_written()
}

spec fn listed(root: Entry?) -> [Entry] {
  if root is some(entry) { [entry] } else { [] }
}

// Stores the pages that change in free slots, and releases the slots that they came from. Returns
// the new root.
pub fn add_box(root: Entry?, box: Bounds, pages: PageFile, edit slots: Slots) -> Entry? {
  claim every contents: Contents {
    if succeeds and have_box(contents, box) {
      gains_box(contents, box, listed(root), listed(result))
    }
  }

  // Every move meets the same material afterwards, and no protected cell is left unprotected.
  claim every contents: Contents {
    if succeeds and have_box(contents, box) {
      every cell: Cell {
        spec protected = contents.copies_under(root, cell, :protected)
        contents.copies_under(result, cell, :protected) >= protected
          and contents.copies_under(result, cell, :waste)
              + contents.copies_under(result, cell, :protected)
            == contents.copies_under(root, cell, :waste) + protected
      }
    }
  }

  entries = add_to_entry(try root, box, pages, edit slots)
  index.store_root(entries, pages, edit slots)
}

// Returns what replaces the entry, which is itself if none of its stored waste is in the box.
fn add_to_entry(entry: Entry, box: Bounds, pages: PageFile, edit slots: Slots) -> List<Entry> {
  claim every contents: Contents {
    if succeeds and have_box(contents, box) { gains_box(contents, box, [entry], result) }
  }

  address = entry.address() else return [entry]
  if not entry.bounds.overlaps(box) { return [entry] }
  if entry.children(pages) is some(children) {
    var after = List<Entry>()
    for done, child in children {
      invariant every contents: Contents {
        if have_box(contents, box) { gains_box(contents, box, children[..done], after) }
      }

      after.append(add_to_entry(child, box, pages, edit slots))
    }

    if after == children { return [entry] }
    slots.release(address)
    return index.store(after, pages, edit slots)
  }

  var page = entry.read_leaf(pages)
  if page.protect(box) == 0 { return [entry] }
  slots.release(address)
  index.store_pages(packing.pack(page, pages.page_size), pages, edit slots)
}
