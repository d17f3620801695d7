// What the entries of an index stand for. A proof can't see what's on the disk, so claims about the
// index are made for all contents that agree with what was read and written. There are such
// contents if the index was true to begin with, and each address gives back what was written there.
part of index

// The stock's protected boxes, and the cells that are under each entry that's stored.
pub spec data Contents { protected: List<Bounds>, stored: List<(Entry, Cell, Material)> }

// How many times the entry holds this cell of this material. In a sound index, that's once at most.
pub spec fn Contents.copies(self, entry: Entry, cell: Cell, material: Material) -> Int {
  opaque

  claim result >= 0
  claim entry.bounds.has(cell) or result == 0

  if entry.content is :uncut {
    return Int(uncut_at(entry.bounds, @protected, cell) == material)
  }

  if entry.bounds.has(cell) { @stored.count_of((entry, cell, material)) } else { 0 }
}

pub spec fn Contents.copies_in(self, entries: [Entry], cell: Cell, material: Material) -> Int {
  entries.sum(entry => @copies(entry, cell, material))
}

pub spec fn Contents.copies_under(self, root: Entry?, cell: Cell, material: Material) -> Int {
  if root is some(entry) { @copies(entry, cell, material) } else { 0 }
}

// Whether the entry stands for all that's in its children.
pub spec fn Contents.is_branch(self, entry: Entry, children: [Entry]) -> Bool {
  children.all(child => entry.bounds.encloses(child.bounds)) and every cell: Cell {
    every material: Material {
      @copies(entry, cell, material) == @copies_in(children, cell, material)
    }
  }
}

// Whether the entry stands for just this page, which then has no material outside the entry's
// bounds.
pub spec fn Contents.is_page(self, entry: Entry, page: Page) -> Bool {
  every cell: Cell {
    every material: Material {
      @copies(entry, cell, material) == Int(page.at(cell) == material)
    }
  }
}

// Whether these are the bytes of the entry's page. An uncut part has none, and stands on the floor.
pub spec fn Contents.is_stored_as(self, entry: Entry, stored: [u8]) -> Bool {
  if entry.content is :uncut { return entry.bounds.z.low == 0 }
  any page: Page {
    packing.is_packed(page, stored, entry.bounds.area()) and @is_page(entry, page)
  }
}

// Whether these boxes protect the same cells inside the bounds.
pub spec fn Contents.is_protected_by(self, boxes: [Bounds], bounds: Bounds) -> Bool {
  every cell: Cell {
    uncut_at(bounds, boxes, cell) == uncut_at(bounds, @protected, cell)
  }
}

// Whether each branch and page that has been read so far is what these contents say.
pub spec fn Contents.were_read(self) -> Bool {
  (every Entry.children(entry, _) returned found {
    if found is some(children) { @is_branch(entry, children) }
  }) and every Entry.read(entry, _) returned stored { @is_stored_as(entry, stored) }
}

// The same, of each branch and page that has been written so far.
pub spec fn Contents.were_written(self) -> Bool {
  (every store_branch(children, _, _) returned found {
    if found is some(entry) { @is_branch(entry, children) }
  }) and every store_page(part, _, _) returned entry { @is_page(entry, part.page) }
}

// Whether the two lists of entries hold the same material.
pub spec fn Contents.are_alike(self, first: [Entry], second: [Entry]) -> Bool {
  every cell: Cell {
    every material: Material {
      @copies_in(first, cell, material) == @copies_in(second, cell, material)
    }
  }
}

// Whether the entries hold the same material as the parts.
pub spec fn Contents.are_parts(self, entries: [Entry], parts: [Packed]) -> Bool {
  every cell: Cell {
    every material: Material {
      @copies_in(entries, cell, material) == packing.copies_in(parts, cell, material)
    }
  }
}
