// Why each cell is credited to the first step that reaches it.
part of batch

// Whether `page` is what the first `done` steps leave of `original`.
spec fn is_cut_through(original: Page, page: Page, steps: [read Step], done: Int) -> Bool {
  page.area == original.area and every cell: Cell {
    page.at(cell)
      == if first_step(steps, cell) is some(at) and at < done { none } else { original.at(cell) }
  }
}

proof fn cuts_one_more(original: Page, before: Page, after: Page, steps: [read Step], done: Int) {
  spec step = steps[done]

  require 0 <= done < steps.size,
    is_cut_through(original, before, steps, done),
    after.area == before.area
  require every cell: Cell {
    after.at(cell) == if step.cuts(cell) { none } else { before.at(cell) }
  }

  claim is_cut_through(original, after, steps, done + 1)
  claim every material: Material {
    all_cells().count(cell => before.at(cell) == material and step.cuts(cell))
      == count_first_reached(original, steps, done, material)
  }
}

proof fn nothing_is_reached(page: Page, steps: [read Step], effects: [Effect]) {
  require effects.size == steps.size, every effect in effects { effect.removed.cells == 0 }
  require every at in 0..steps.size {
    every material: Material {
      effects[at].removed.of(material) == count_first_reached(page, steps, at, material)
    }
  }

  claim every at in 0..steps.size {
    every material: Material { count_first_reached(page, steps, at, material) == 0 }
  } by {
    prove effects[at].removed.of(:waste) >= 0 and effects[at].removed.of(:protected) >= 0
  }

  claim every cell: Cell { page.at(cell) is none or first_step(steps, cell) is none } by {
    if page.at(cell) is some(material) and first_step(steps, cell) is some(at) {
      space.is_listed(cell)
      prove count_first_reached(page, steps, at, material) == 0
    }
  }
}
