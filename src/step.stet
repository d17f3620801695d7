// A step is a move whose geometry has been worked out, once for all the pages of its batch.
part of batch

// A move, and its place in the batch. Its holder may be in the block while its cutter is outside.
// `bounds` covers both, so that most pages are ruled out by one test.
type Step {
  number: Size,
  bounds: Bounds,
  cutter: Sweep?,
  holder: List<Sweep>,
  is_rapid: Bool,
  is_falling: Bool,
}
  claim if @cutter is some(sweep) { @bounds.encloses(sweep.bounds) }
  claim every cylinder in @holder { @bounds.encloses(cylinder.bounds) }

// Leaves out the moves that are outside every possible block, and the cylinders of a holder that
// stay above the material, all of which is below `ceiling`.
fn steps_of(moves: [Move], ceiling: Position) -> List<Step> {
  claim every cell: Cell {
    if cell.is_in_space() { first_number(result, cell) == first_move(moves, cell) }
  }

  claim is_in_order(result) and stand_for(result, moves, ceiling)

  var steps = List<Step>()
  for number, move in moves {
    invariant every cell: Cell {
      if cell.is_in_space() {
        first_number(steps, cell) == first_move(moves[..number], cell)
      }
    }

    invariant is_in_order(steps) and stand_for(steps, moves[..number], ceiling)

    (cutter, holder) = (Sweep.of(move), move.holder_sweeps(ceiling))
    var bounds = cutter?.bounds else holder.first()?.bounds else continue
    for cylinder in holder { bounds = bounds.union(cylinder.bounds) }
    steps.push(Step {
      number,
      bounds,
      cutter,
      holder,
      is_rapid: move.is_rapid,
      is_falling: move.to.z < move.from.z,
    })
  }

  steps
}

spec fn Step.cuts(self, cell: Cell) -> Bool { @cutter is some(sweep) and sweep.move.reaches(cell) }

// Returns false only if neither the cutter nor the holder reaches any cell of `bounds`.
fn Step.may_touch(self, bounds: Bounds) -> Bool {
  claim if not result {
    every cell: Cell {
      if bounds.has(cell) { not @cuts(cell) and not any_reaches(@holder, cell) }
    }
  }

  if not @bounds.overlaps(bounds) { return false }
  (@cutter is some(sweep) and sweep.may_touch(bounds))
    or @holder.any(cylinder => cylinder.may_touch(bounds))
}

// About how many columns the cutter and the holder have to look at.
fn Step.columns_in(self, bounds: Bounds) -> Int {
  (@cutter.map(sweep => sweep.columns_in(bounds)) else 0)
    + @holder.sum(cylinder => cylinder.columns_in(bounds))
}

fn Step.apply(self, edit page: Page, edit outline: Outline) -> Effect {
  proved require outline.encloses(page)
  claim outline.encloses(page)
  claim page.area == (old page).area
  claim every cell: Cell {
    page.at(cell) == if @cuts(cell) { none } else { (old page).at(cell) }
  }

  claim result.removed.cells + page.cells() == (old page).cells()
  claim every material: Material {
    result.removed.of(material)
      == all_cells().count(cell => (old page).at(cell) == material and @cuts(cell))
  }

  claim @meets(old page, result)

  bounds = outline.bounds else return Effect {}
  if not @may_touch(bounds) { return Effect {} }

  // The cutter goes ahead on the way down, and the holder on the way up. On a level move, they
  // reach none of the same cells.
  var removed = Volume {}, rapid = Patch.new(), hit = Patch.new()
  if not @is_falling { hit = @hits_in(page, bounds) }
  if @cutter is some(sweep) {
    if @is_rapid { rapid = page.reached_by([sweep]) }
    removed = page.cut(sweep)
  }

  if @is_falling { hit = @hits_in(page, bounds) }
  outline.add_visits(@columns_in(bounds))
  outline.measure_if_due(page)
  if rapid.cells == 0 and hit.cells == 0 { return Effect { removed } }
  Effect { removed, contact: Box.of(Contact { rapid, holder: hit }) }
}

// A wide cylinder that passes over the page is left out, so that its columns aren't visited.
fn Step.hits_in(self, page: Page, bounds: Bounds) -> Patch {
  claim every cell: Cell {
    if bounds.has(cell) or page.at(cell) is none {
      result.copies(cell) == Int(page.at(cell) is not none and any_reaches(@holder, cell))
    }
  }

  page.reached_by(@holder.filter(cylinder => cylinder.may_touch(bounds)))
}

// The position of the first step that reaches a cell.
spec fn first_step(steps: [read Step], cell: Cell) -> Int? {
  steps.find_where(step => step.cuts(cell))
}
