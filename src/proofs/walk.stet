// Why handing steps down the index doesn't change their credits.
part of batch

// The number of the first step that reaches a cell.
spec fn first_number(steps: [read Step], cell: Cell) -> Int? {
  steps[try first_step(steps, cell)].number
}

// One of the numbers in an effect, each of which is a sum over the pages.
spec type Tally = removed(Material) | crashed(Cause, Cell)

spec fn Effect.of(self, tally: Tally) -> Int {
  match tally {
    :removed(material) => @removed.of(material)
    :crashed(cause, cell) => @copies(cause, cell)
  }
}

// How many of an entry's cells belong in this tally of the move with this number.
spec fn due(
  contents: Contents,
  entry: Entry,
  steps: [read Step],
  number: Int,
  tally: Tally,
) -> Int {
  opaque
  match tally {
    :removed(material) => all_cells().sum(cell => {
      if first_number(steps, cell) == number { contents.copies(entry, cell, material) } else { 0 }
    })
    :crashed(cause, cell) => if is_blamed(steps, number, cause, cell) {
      contents.copies(entry, cell, :waste) + contents.copies(entry, cell, :protected)
    } else {
      0
    }
  }
}

spec fn PageTask.due(self, contents: Contents, number: Int, tally: Tally) -> Int {
  due(contents, @entry, @work.steps, number, tally)
}

spec fn PageTask.is_sound(self, contents: Contents) -> Bool {
  opaque
  contents.is_stored_as(@entry, @stored)
    and contents.is_protected_by(@work.protected, @entry.bounds)
}

spec fn Work.suits(self, contents: Contents, entries: [Entry]) -> Bool {
  every entry in entries { contents.is_protected_by(@protected, entry.bounds) }
}

// Whether it makes no difference inside the bounds to use `local` in place of this work.
spec fn Work.agrees_within(self, local: Work?, bounds: Bounds) -> Bool {
  opaque
  every cell: Cell {
    if bounds.has(cell) {
      first_number(local?.steps else [], cell) == first_number(@steps, cell)
        and blame_alike(local?.steps else [], @steps, cell)
        and if local is some(work) {
          uncut_at(bounds, work.protected, cell) == uncut_at(bounds, @protected, cell)
        }
    }
  }
}

// Whether the effects have gained all that's due from the entries, but for the waiting tasks' part.
spec fn is_credited(
  contents: Contents,
  before: [Effect],
  after: [Effect],
  entries: [Entry],
  steps: [read Step],
  waiting: [PageTask],
) -> Bool {
  opaque

  claim if result { waiting.all(task => task.is_sound(contents)) }
  claim if after == before and entries.is_empty() and waiting.is_empty() { result }

  after.size == before.size
    and waiting.all(task => task.is_sound(contents))
    and every number in 0..after.size {
      every tally: Tally {
        after[number].of(tally) + waiting.sum(task => task.due(contents, number, tally))
          == before[number].of(tally)
            + entries.sum(entry => due(contents, entry, steps, number, tally))
      }
    }
}

// Whether the effects have gained all that's due from the tasks.
spec fn is_paid(contents: Contents, before: [Effect], after: [Effect], tasks: [PageTask]) -> Bool {
  after.size == before.size and every number in 0..after.size {
    every tally: Tally {
      after[number].of(tally)
        == before[number].of(tally) + tasks.sum(task => task.due(contents, number, tally))
    }
  }
}

// What the steps that have this number removed.
spec fn total_for(steps: [read Step], effects: [Effect], number: Int, tally: Tally) -> Int {
  last = steps.last() else return 0
  total_for(steps[..steps.size - 1], effects, number, tally)
    + if last.number == number and effects.get(steps.size - 1) is some(effect) {
      effect.of(tally)
    } else {
      0
    }
}

// The same, from the shares.
spec fn shared_to(shares: [Share], number: Int, tally: Tally) -> Int {
  shares.sum(share => if share.number == number { share.effect.of(tally) } else { 0 })
}

spec fn are_shares(shares: [Share], steps: [read Step], effects: [Effect]) -> Bool {
  every number: Int {
    every tally: Tally {
      shared_to(shares, number, tally) == total_for(steps, effects, number, tally)
    }
  }
}

spec fn is_added(before: [Effect], after: [Effect], shares: [Share]) -> Bool {
  after.size == before.size and every number in 0..after.size {
    every tally: Tally {
      after[number].of(tally) == before[number].of(tally) + shared_to(shares, number, tally)
    }
  }
}

spec fn PageTask.is_shared_out(self, outcome: PageCut) -> Bool {
  opaque
  every contents: Contents {
    if @is_sound(contents) {
      every number: Int {
        every tally: Tally {
          shared_to(outcome.shares, number, tally) == @due(contents, number, tally)
        }
      }
    }
  }
}

proof fn due_to_moves(entry: Entry, steps: [read Step], moves: [Move]) {
  require every cell: Cell {
    if cell.is_in_space() { first_number(steps, cell) == first_move(moves, cell) }
  }

  claim every contents: Contents {
    every number: Int {
      every material: Material {
        due(contents, entry, steps, number, :removed(material)) == all_cells().sum(cell => {
          if first_move(moves, cell) == number {
            contents.copies_under(entry, cell, material)
          } else {
            0
          }
        })
      }
    }
  } by {
    unfold due(contents, entry, steps, number, :removed(material))
  }
}

// What the first `done` steps removed, added up for those that have one number.
proof fn removals_add_up(
  page: Page,
  steps: [read Step],
  effects: [Effect],
  done: Int,
  number: Int,
  material: Material,
) {
  require 0 <= done <= steps.size
  require every at in 0..steps.size {
    (effects.get(at)?.removed.of(material) else 0) == count_first_reached(page, steps, at, material)
  }

  decreases done
  claim total_for(steps[..done], effects, number, :removed(material)) == all_cells().count(cell => {
    page.at(cell) == material
      and first_step(steps, cell) is some(at)
      and at < done
      and steps[at].number == number
  })

  if done > 0 {
    removals_add_up(page, steps, effects, done - 1, number, material)
  }
}

proof fn page_is_due(
  contents: Contents,
  task: PageTask,
  page: Page,
  effects: [Effect],
  number: Int,
  material: Material,
) {
  spec steps = task.work.steps

  require contents.is_page(task.entry, page)
  require every at in 0..steps.size {
    (effects.get(at)?.removed.of(material) else 0) == count_first_reached(page, steps, at, material)
  }

  claim total_for(steps, effects, number, :removed(material))
    == task.due(contents, number, :removed(material))

  removals_add_up(page, steps, effects, steps.size, number, material)
}

proof fn shares_out(task: PageTask, page: Page, outcome: PageCut) {
  spec steps = task.work.steps

  require every contents: Contents {
    if task.is_sound(contents) { contents.is_page(task.entry, page) }
  }

  require every at in 0..steps.size {
    every material: Material {
      (outcome.effects.get(at)?.removed.of(material) else 0)
        == count_first_reached(page, steps, at, material)
    }
  }

  require outcome.effects.size == steps.size, are_shares(outcome.shares, steps, outcome.effects)
  require every at in 0..steps.size { is_blamed_in(page, steps, at, outcome.effects[at]) }

  claim task.is_shared_out(outcome)

  prove every contents: Contents {
    every number: Int {
      every tally: Tally {
        if task.is_sound(contents) {
          total_for(steps, outcome.effects, number, tally) == task.due(contents, number, tally)
        }
      }
    }
  } by {
    match tally {
      :removed(material) => page_is_due(contents, task, page, outcome.effects, number, material)
      :crashed(cause, cell) =>
        blame_is_due(contents, task, page, outcome.effects, number, cause, cell)
    }
  }
}

proof fn pays(
  start: [Effect],
  before: [Effect],
  after: [Effect],
  tasks: [PageTask],
  outcome: PageCut,
) {
  spec (done, task) = (tasks[..tasks.size - 1], tasks[tasks.size - 1])

  require tasks.size > 0, task.is_shared_out(outcome)
  require is_added(before, after, outcome.shares)

  claim every contents: Contents {
    if task.is_sound(contents) and is_paid(contents, start, before, done) {
      is_paid(contents, start, after, tasks)
    }
  }
}

proof fn due_within(contents: Contents, entry: Entry, work: Work, local: Work?) {
  require work.agrees_within(local, entry.bounds)
  claim every number: Int {
    every tally: Tally {
      due(contents, entry, work.steps, number, tally)
        == if local is some(some_work) {
          due(contents, entry, some_work.steps, number, tally)
        } else {
          0
        }
    }
  } by {
    unfold work.agrees_within(local, entry.bounds)
    if local is some(some_work) { unfold due(contents, entry, some_work.steps, number, tally) }
  }
}

proof fn due_from_children(
  contents: Contents,
  entry: Entry,
  children: [Entry],
  steps: [read Step],
  number: Int,
  tally: Tally,
) {
  require contents.is_branch(entry, children)
  claim due(contents, entry, steps, number, tally)
    == children.sum(child => due(contents, child, steps, number, tally))

  match tally {
    :removed(material) => due_adds_up(contents, children, steps, number, material)
    :crashed(cause, cell) => blame_adds_up(contents, children, steps, number, cause, cell)
  }
}

proof fn due_adds_up(
  contents: Contents,
  entries: [Entry],
  steps: [read Step],
  number: Int,
  material: Material,
) {
  claim entries.sum(entry => due(contents, entry, steps, number, :removed(material)))
    == all_cells().sum(cell => {
      if first_number(steps, cell) == number {
        contents.copies_in(entries, cell, material)
      } else {
        0
      }
    })

  if entries.last() is some(last) {
    due_adds_up(contents, entries[..entries.size - 1], steps, number, material)
  }
}

// Each of the rest is one way for `cut_entries` to deal with the last of the entries so far.

proof fn skips(start: [Effect], now: [Effect], entries: [Entry], work: Work, tasks: [PageTask]) {
  spec (done, entry) = (entries[..entries.size - 1], entries[entries.size - 1])

  require entries.size > 0, work.agrees_within(none, entry.bounds)

  claim every contents: Contents {
    if is_credited(contents, start, now, done, work.steps, tasks) {
      is_credited(contents, start, now, entries, work.steps, tasks)
    }
  } by {
    due_within(contents, entry, work, none)
  }
}

proof fn narrows(entry: Entry, work: Work, local: Work, children: [Entry]) {
  require work.agrees_within(local, entry.bounds)
  claim every contents: Contents {
    if contents.is_protected_by(work.protected, entry.bounds)
        and contents.is_branch(entry, children) {
      local.suits(contents, children)
    }
  }
}

proof fn descends(
  start: [Effect],
  before: [Effect],
  after: [Effect],
  entries: [Entry],
  work: Work,
  local: Work,
  children: [Entry],
  tasks: [PageTask],
) {
  spec (done, entry) = (entries[..entries.size - 1], entries[entries.size - 1])

  require entries.size > 0, work.agrees_within(local, entry.bounds)

  claim every contents: Contents {
    if contents.is_branch(entry, children)
        and is_credited(contents, start, before, done, work.steps, tasks)
        and is_credited(contents, before, after, children, local.steps, []) {
      is_credited(contents, start, after, entries, work.steps, tasks)
    }
  } by {
    unfold is_credited(contents, start, before, done, work.steps, tasks)
    unfold is_credited(contents, before, after, children, local.steps, [])
    unfold is_credited(contents, start, after, entries, work.steps, tasks)
    due_within(contents, entry, work, local)
    prove every number: Int {
      every tally: Tally {
        due(contents, entry, local.steps, number, tally)
          == children.sum(child => due(contents, child, local.steps, number, tally))
      }
    } by {
      due_from_children(contents, entry, children, local.steps, number, tally)
    }
  }
}

proof fn defers(start: [Effect], now: [Effect], entries: [Entry], work: Work, tasks: [PageTask]) {
  spec (done, entry) = (entries[..entries.size - 1], entries[entries.size - 1])
  spec (waiting, task) = (tasks[..tasks.size - 1], tasks[tasks.size - 1])

  require entries.size > 0, tasks.size > 0, task.entry == entry
  require work.agrees_within(task.work, entry.bounds)

  claim every contents: Contents {
    if contents.is_stored_as(entry, task.stored)
        and contents.is_protected_by(work.protected, entry.bounds)
        and is_credited(contents, start, now, done, work.steps, waiting) {
      is_credited(contents, start, now, entries, work.steps, tasks)
    }
  } by {
    unfold is_credited(contents, start, now, done, work.steps, waiting)
    unfold is_credited(contents, start, now, entries, work.steps, tasks)
    prove task.is_sound(contents) by {
      unfold task.is_sound(contents)
      unfold work.agrees_within(task.work, entry.bounds)
    }

    due_within(contents, entry, work, task.work)
  }
}
