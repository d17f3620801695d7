// Why each move is blamed for just the cells that it crashes into.
part of batch

spec fn is_in_order(steps: [read Step]) -> Bool {
  every at in 0..steps.size {
    every earlier in 0..at { steps[earlier].number < steps[at].number }
  }
}

// Whether the step crashes into a cell, if its own place is `own` and the cell is cut at `first`.
spec fn Step.is_blamed(self, cause: Cause, cell: Cell, own: Int, first: Int?) -> Bool {
  match cause {
    :rapid => @is_rapid and first == own
    :holder => any_reaches(@holder, cell)
      and (first is not some(at) or at > own or (at == own and not @is_falling))
  }
}

spec fn is_blamed(steps: [read Step], number: Int, cause: Cause, cell: Cell) -> Bool {
  opaque
  any step in steps {
    step.number == number and step.is_blamed(cause, cell, number, first_number(steps, cell))
  }
}

spec fn blame_alike(first: [read Step], second: [read Step], cell: Cell) -> Bool {
  every number: Int {
    every cause: Cause {
      is_blamed(first, number, cause, cell) == is_blamed(second, number, cause, cell)
    }
  }
}

// Whether the effect has what the step crashes into, in a page as the step finds it.
spec fn Step.meets(self, page: Page, effect: Effect) -> Bool {
  every cell: Cell {
    effect.copies(:rapid, cell) == Int(page.at(cell) is not none and @is_rapid and @cuts(cell))
      and effect.copies(:holder, cell) == Int(
        page.at(cell) is not none
          and any_reaches(@holder, cell)
          and not (@is_falling and @cuts(cell))
      )
  }
}

// The same, of the step at `at` and a page as the first step finds it.
spec fn is_blamed_in(page: Page, steps: [read Step], at: Int, effect: Effect) -> Bool {
  opaque
  every cause: Cause {
    every cell: Cell {
      if 0 <= at < steps.size {
        effect.copies(cause, cell) == Int(
          page.at(cell) is not none
            and steps[at].is_blamed(cause, cell, at, first_step(steps, cell))
        )
      }
    }
  }
}

// Whether each move has a step that does what it does, unless it reaches nothing below `ceiling`.
spec fn stand_for(steps: [read Step], moves: [Move], ceiling: Int) -> Bool {
  (every step in steps {
    step.number < moves.size and step.stands_for(moves[step.number], ceiling)
  })
    and every number, move in moves {
      steps.any(step => step.number == number) or holder_misses(move, ceiling)
    }
}

spec fn Step.stands_for(self, move: Move, ceiling: Int) -> Bool {
  opaque
  @is_rapid == move.is_rapid and @is_falling == (move.to.z < move.from.z) and every cell: Cell {
    if cell.is_in_space() and cell.z < ceiling {
      any_reaches(@holder, cell) == move.holder_reaches(cell)
    }
  }
}

spec fn holder_misses(move: Move, ceiling: Int) -> Bool {
  opaque
  every cell: Cell {
    not (cell.is_in_space() and cell.z < ceiling and move.holder_reaches(cell))
  }
}

proof fn blames_one_more(
  original: Page,
  before: Page,
  steps: [read Step],
  done: Int,
  effect: Effect,
) {
  require 0 <= done < steps.size, is_cut_through(original, before, steps, done)
  require steps[done].meets(before, effect)
  claim is_blamed_in(original, steps, done, effect)
}

// Steps that are in order have different numbers, so at most one of them adds to a tally.
proof fn blame_counts_once(
  page: Page,
  steps: [read Step],
  effects: [Effect],
  done: Int,
  number: Int,
  cause: Cause,
  cell: Cell,
) {
  require 0 <= done <= steps.size, effects.size == steps.size, is_in_order(steps)
  require every at in 0..steps.size { is_blamed_in(page, steps, at, effects[at]) }
  decreases done
  claim total_for(steps[..done], effects, number, :crashed(cause, cell)) == Int(
    page.at(cell) is not none and any step in steps[..done] {
      step.number == number and step.is_blamed(cause, cell, number, first_number(steps, cell))
    }
  )

  if done > 0 {
    blame_counts_once(page, steps, effects, done - 1, number, cause, cell)

    // A page compares the steps by their places, and the batch by their numbers, in the same order.
    last = steps[done - 1]
    prove last.is_blamed(cause, cell, done - 1, first_step(steps, cell))
      == last.is_blamed(cause, cell, last.number, first_number(steps, cell))
  }
}

proof fn blame_is_due(
  contents: Contents,
  task: PageTask,
  page: Page,
  effects: [Effect],
  number: Int,
  cause: Cause,
  cell: Cell,
) {
  spec steps = task.work.steps

  require contents.is_page(task.entry, page), effects.size == steps.size
  require every at in 0..steps.size { is_blamed_in(page, steps, at, effects[at]) }

  claim total_for(steps, effects, number, :crashed(cause, cell))
    == task.due(contents, number, :crashed(cause, cell))

  blame_counts_once(page, steps, effects, steps.size, number, cause, cell)
}

proof fn blame_adds_up(
  contents: Contents,
  entries: [Entry],
  steps: [read Step],
  number: Int,
  cause: Cause,
  cell: Cell,
) {
  claim entries.sum(entry => due(contents, entry, steps, number, :crashed(cause, cell)))
    == if is_blamed(steps, number, cause, cell) {
      contents.copies_in(entries, cell, :waste) + contents.copies_in(entries, cell, :protected)
    } else {
      0
    }

  if entries.last() is some(last) {
    blame_adds_up(contents, entries[..entries.size - 1], steps, number, cause, cell)
  }
}

proof fn blame_is_crash(
  steps: [read Step],
  moves: [Move],
  ceiling: Int,
  number: Int,
  cause: Cause,
  cell: Cell,
) {
  require 0 <= number < moves.size, cell.is_in_space(), cell.z < ceiling
  require stand_for(steps, moves, ceiling), first_number(steps, cell) == first_move(moves, cell)
  claim is_blamed(steps, number, cause, cell) == crashes_into(moves, number, cause, cell)
}

proof fn blame_to_moves(entry: Entry, steps: [read Step], moves: [Move]) {
  require stand_for(steps, moves, entry.bounds.z.high)
  require every cell: Cell {
    if cell.is_in_space() { first_number(steps, cell) == first_move(moves, cell) }
  }

  claim every contents: Contents {
    every number in 0..moves.size {
      every cause: Cause {
        every cell: Cell {
          due(contents, entry, steps, number, :crashed(cause, cell))
            == if crashes_into(moves, number, cause, cell) {
              contents.copies(entry, cell, :waste) + contents.copies(entry, cell, :protected)
            } else {
              0
            }
        }
      }
    }
  } by {
    if entry.bounds.has(cell) {
      blame_is_crash(steps, moves, entry.bounds.z.high, number, cause, cell)
    }
  }
}
