// The material that stands on one point of the floor, and what a cut does to it.
part proofs/heights

import ./patch { Patch }
import ./space { Cell, Position, Span, max_length }

pub type Material = waste | protected

// An unbroken interval of one material.
pub data Solid { low: Position, high: Position, material: Material } where low < high

// A number of cells, and how many of those are protected.
pub data Volume { cells: Int = 0, protected: Int = 0 }

// How many of the cells are of this material.
pub spec fn Volume.of(self, material: Material) -> Int {
  if material is :protected { @protected } else { @cells - @protected }
}

pub fn Volume.add(edit self, other: Volume) {
  @cells += other.cells
  @protected += other.protected
}

// The volume of this many cells of the material.
fn Material.volume(self, cells: Int) -> Volume {
  Volume { cells, protected: if self is :protected { cells } else { 0 } }
}

pub type Column { pub readonly solids: List<Solid> = [] }
  // The solids go upward and don't overlap, so no cell is counted twice.
  claim is_stacked(@solids)
  // No solid rests on another of its material, so the same cells always make the same solids.
  claim every i in 1..@solids.size { not joins(@solids[i - 1], @solids[i]) }

pub spec fn joins(lower: Solid, upper: Solid) -> Bool {
  lower.high == upper.low and lower.material == upper.material
}

spec fn is_stacked(solids: [Solid]) -> Bool {
  every i in 0..solids.size {
    every j in i + 1..solids.size { solids[i].high <= solids[j].low }
  }
}

spec fn holds(solids: [Solid], z: Int, material: Material) -> Bool {
  any solid in solids { solid.low <= z < solid.high and solid.material == material }
}

spec fn cells_in(solids: [Solid]) -> Int { solids.sum(solid => solid.high - solid.low) }

spec fn protected_in(solids: [Solid]) -> Int {
  solids.sum(solid => if solid.material is :protected { solid.high - solid.low } else { 0 })
}

// Whether the cell at height `z` is made of this material.
pub spec fn Column.has(self, z: Int, material: Material) -> Bool { holds(@solids, z, material) }

// The material of the cell at height `z`, or none if it's air.
pub spec fn Column.at(self, z: Int) -> Material? {
  opaque

  claim if result is not none { 0 <= z < @top() }

  if @has(z, :protected) { :protected } else if @has(z, :waste) { :waste } else { none }
}

pub spec fn Column.cells(self) -> Int { cells_in(@solids) }

pub spec fn Column.protected_cells(self) -> Int { protected_in(@solids) }

pub fn Column.new() -> Column { Column {} }

// The heights from the lowest material to the highest, or none if there's no material.
pub fn Column.extent(self) -> Span? {
  claim every z: Int {
    every material: Material {
      if @has(z, material) { result is some(span) and span.has(z) }
    }
  }

  Span { low: (try @solids.first()).low, high: (try @solids.last()).high }
}

// The height just above the highest material, or 0 if there's none.
pub fn Column.top(self) -> Position { @solids.last()?.high else 0 }

// Adds a solid above all the others, and joins it to one of the same material that it rests on.
pub fn Column.stack(edit self, solid: Solid) {
  require @top() <= solid.low
  claim @top() == solid.high
  claim @cells() == (old self).cells() + cells_in([solid])
  claim @protected_cells() == (old self).protected_cells() + protected_in([solid])
  claim if not ((old @solids).last() is some(last) and joins(last, solid)) {
    @solids == old @solids + [solid]
  }

  claim every z: Int {
    @at(z) == if solid.low <= z < solid.high { some(solid.material) } else { (old self).at(z) }
  }

  if edit @solids.last() is some(last)
      and last.high == solid.low
      and last.material == solid.material {
    last.high = solid.high
  } else {
    @solids.push(solid)
  }
}

// Fills the column from its top up to `height`, unless it's that high already.
pub fn Column.fill_to(edit self, height: Position, material: Material) {
  claim @top() == max((old self).top(), height)
  claim every z: Int {
    @at(z) == if (old self).top() <= z < height { some(material) } else { (old self).at(z) }
  }

  if @top() < height { @stack(Solid { low: @top(), high: height, material }) }
}

pub fn Column.volume(self) -> Volume {
  claim result.cells == @cells() and result.protected == @protected_cells()

  var volume = Volume {}
  for solid in @solids { volume.add(solid.material.volume(solid.high - solid.low)) }
  volume
}

// The material in `span`, for a column that stands on this point.
pub fn Column.patch_in(self, span: Span, x: Position, y: Position) -> Patch {
  claim every cell: Cell {
    result.copies(cell)
      == Int(cell.x == x and cell.y == y and span.has(cell.z) and @at(cell.z) is not none)
  }

  var patch = Patch.new()
  for at in @solids.partition_point(solid => solid.high <= span.low)..@solids.size {
    invariant every cell: Cell {
      patch.copies(cell) == Int(
        cell.x == x
          and cell.y == y
          and span.has(cell.z)
          and any below in 0..at { @solids[below].low <= cell.z < @solids[below].high }
      )
    }

    solid = @solids[at]
    heights = span.intersection(Span { low: solid.low, high: solid.high }) else break
    patch.add(Patch.above(x, y, heights))
  }

  patch
}

// Removes the material in `span`, and returns how much there was.
pub fn Column.cut(edit self, span: Span) -> Volume {
  // The cells in the span go, the others stay as they were, and none appears.
  claim every z: Int {
    every material: Material {
      @has(z, material) == ((old self).has(z, material) and not span.has(z))
    }
  }

  claim every z: Int {
    @at(z) == if span.has(z) { none } else { (old self).at(z) }
  }

  // What's reported is exactly what the column lost.
  claim result.cells + @cells() == (old self).cells()
  claim result.protected + @protected_cells() == (old self).protected_cells()

  var removed = Volume {}
  var at = @solids.partition_point(solid => solid.high <= span.low)
  if @solids.get(at) is some(solid) and solid.low < span.low {
    @solids[at].high = span.low
    at += 1
    if span.high < solid.high {
      @solids.insert(at, Solid { ..solid, low: span.high })
      return solid.material.volume(span.length())
    }

    removed = solid.material.volume(solid.high - span.low)
  }

  var end = at
  while @solids.get(end) is some(solid) and solid.high <= span.high {
    removed.add(solid.material.volume(solid.high - solid.low))
    end += 1
  }

  @solids.remove_range(at, end)
  if @solids.get(at) is some(solid) and solid.low < span.high {
    @solids[at].low = span.high
    removed.add(solid.material.volume(span.high - solid.low))
  }

  removed
}

// What a cell is made of after a box has been protected, given whether it's in that box.
pub spec fn protected_if(is_inside: Bool, material: Material?) -> Material? {
  if is_inside and material is not none { :protected } else { material }
}

// Protects the material in `span`, and returns how much of it was waste.
pub fn Column.protect(edit self, span: Span) -> Int {
  // No cell goes and none appears, and those outside the span stay as they were.
  claim every z: Int { @at(z) == protected_if(span.has(z), (old self).at(z)) }
  claim @cells() == (old self).cells()
  claim @protected_cells() == (old self).protected_cells() + result

  var marked = Column.new(), gained = 0
  for done, solid in @solids {
    invariant marked.top() == (@solids[..done].last()?.high else 0)
    invariant every z: Int {
      marked.at(z) == if z < marked.top() { protected_if(span.has(z), @at(z)) } else { none }
    }

    invariant marked.cells() == cells_in(@solids[..done])
    invariant marked.protected_cells() == protected_in(@solids[..done]) + gained

    inside = span.intersection(Span { low: solid.low, high: solid.high }) else {
      marked.stack(solid)
      continue
    }

    if solid.low < inside.low { marked.stack(Solid { ..solid, high: inside.low }) }
    marked.stack(Solid { low: inside.low, high: inside.high, material: :protected })
    if inside.high < solid.high { marked.stack(Solid { ..solid, low: inside.high }) }
    if solid.material is :waste { gained += inside.length() }
  }

  self = marked
  gained
}
