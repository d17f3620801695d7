// Adds a protected box to a model that may have been cut. Uncut parts take their materials from the
// stock's boxes, so only stored pages have to change.
import ./index { Entry }
import ./packing
import ./page_file { PageFile, Slots }
import ./space { Bounds }

// Stores the pages that change in free slots, and releases the slots that they came from. Returns
// the new root.
pub fn mark(root: Entry?, box: Bounds, pages: PageFile, edit slots: Slots) -> Entry? {
  entries = mark_entry(try root, box, pages, edit slots)
  index.store_root(entries, pages, edit slots)
}

// Returns what replaces the entry, which is itself if none of its stored waste is in the box.
fn mark_entry(entry: Entry, box: Bounds, pages: PageFile, edit slots: Slots) -> List<Entry> {
  address = entry.address() else return [entry]
  if not entry.bounds.overlaps(box) { return [entry] }
  if entry.children(pages) is some(children) {
    var after = List<Entry>()
    for child in children { after.append(mark_entry(child, box, pages, edit slots)) }
    if after == children { return [entry] }
    slots.release(address)
    return index.store(after, pages, edit slots)
  }

  var page = entry.to_page(entry.read(pages), [])
  if page.protect(box) == 0 { return [entry] }
  slots.release(address)
  index.store_pages(packing.pack(page, pages.page_size), pages, edit slots)
}
