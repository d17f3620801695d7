// Adds a protected box to a model that may have been cut. Uncut parts take their materials from the
// stock's boxes, so only stored pages have to change.
import ./index { Entry }
import ./packing
import ./page_file { PageFile, Slots }
import ./space { Bounds }
import ./stock { Stock }

// How many cells of the box were removed while they were waste. Every other cell of it is in an
// uncut part, or is waste in a stored page, or began as protected in a page that has been cut.
pub fn removed_waste(root: Entry?, box: Bounds, stock: Stock, pages: PageFile) -> Int {
  standing = if root is some(entry) { uncut_or_waste(entry, box, pages) } else { 0 }
  overlaps = stock.protected.filter_map(other => other.intersection(box))
  box.cells() - standing - index.protected_in_cut_pages(stock.block, overlaps, root, pages)
}

// How many cells of the box are in the entry's uncut parts, or are waste in its stored pages.
fn uncut_or_waste(entry: Entry, box: Bounds, pages: PageFile) -> Int {
  inside = entry.bounds.intersection(box) else return 0
  if entry.content is :uncut { return inside.cells() }
  if entry.children(pages) is some(children) {
    return children.sum(child => uncut_or_waste(child, box, pages))
  }

  var scratch = entry.to_page(entry.read(pages), [])
  scratch.protect(box)
}

// Stores the pages that change in free slots, and releases the slots that they came from. Returns
// the new root.
pub fn mark(root: Entry?, box: Bounds, pages: PageFile, edit slots: Slots) -> Entry? {
  entries = mark_entry(try root, box, pages, edit slots)
  index.store_root(entries, pages, edit slots)
}

// Returns what replaces the entry, which is itself if none of its stored waste is in the box.
fn mark_entry(entry: Entry, box: Bounds, pages: PageFile, edit slots: Slots) -> List<Entry> {
  address = entry.address() else return [entry]
  if not entry.bounds.overlaps(box) { return [entry] }
  if entry.children(pages) is some(children) {
    var after = List<Entry>()
    for child in children { after.append(mark_entry(child, box, pages, edit slots)) }
    if after == children { return [entry] }
    slots.release(address)
    return index.store(after, pages, edit slots)
  }

  var page = entry.to_page(entry.read(pages), [])
  if page.protect(box) == 0 { return [entry] }
  slots.release(address)
  index.store_pages(packing.pack(page, pages.page_size), pages, edit slots)
}
