// Why the entries that a batch returns hold just the cells that no step reaches.
part of batch

// Whether `after` holds what the steps leave of `before`.
spec fn is_left(contents: Contents, before: [Entry], steps: [read Step], after: [Entry]) -> Bool {
  opaque
  every cell: Cell {
    every material: Material {
      contents.copies_in(after, cell, material)
        == if first_number(steps, cell) is none {
          contents.copies_in(before, cell, material)
        } else {
          0
        }
    }
  }
}

spec fn is_replaced(
  contents: Contents,
  entry: Entry,
  steps: [read Step],
  replacement: List<Entry>?,
) -> Bool {
  opaque
  is_left(contents, [entry], steps, replacement else [entry])
}

spec fn replaced(entries: [Entry], replacements: [List<Entry>?]) -> [Entry] {
  last = entries.last() else return []
  replaced(entries[..entries.size - 1], replacements)
    + if replacements.get(entries.size - 1) is some(some(replacement)) {
      replacement
    } else {
      [last]
    }
}

// Whether each task has a place of its own, which has no replacement yet.
spec fn are_pending(tasks: [PageTask], replacements: [List<Entry>?]) -> Bool {
  every k, task in tasks {
    task.at < replacements.size
      and replacements[task.at] is none
      and every earlier in 0..k { tasks[earlier].at < task.at }
  }
}

// What's so of the tasks and the replacements, when the walk has come to the entry at `at`.
spec fn is_planned(
  entries: [Entry],
  at: Int,
  work: Work,
  tasks: [PageTask],
  replacements: [List<Entry>?],
) -> Bool {
  0 <= at <= entries.size
    and replacements.size == entries.size
    and are_pending(tasks, replacements)
    and (every later in at..entries.size { replacements[later] is none })
    and every task in tasks {
      task.at < at
        and task.entry == entries[task.at]
        and work.agrees_within(task.work, task.entry.bounds)
    }
}

// Whether each of the first `done` entries has been cut, or else has a task.
spec fn are_replaced(
  contents: Contents,
  entries: [Entry],
  done: Int,
  steps: [read Step],
  tasks: [PageTask],
  replacements: [List<Entry>?],
) -> Bool {
  done <= entries.size and replacements.size == entries.size and every at in 0..done {
    tasks.any(task => task.at == at) or is_replaced(contents, entries[at], steps, replacements[at])
  }
}

spec fn are_done(contents: Contents, tasks: [PageTask], replacements: [List<Entry>?]) -> Bool {
  every task in tasks {
    task.at < replacements.size
      and if task.is_sound(contents) {
        is_replaced(contents, task.entry, task.work.steps, replacements[task.at])
      }
  }
}

spec fn keeps_others(tasks: [PageTask], before: [List<Entry>?], after: [List<Entry>?]) -> Bool {
  after.size == before.size
    and every at in 0..after.size { tasks.any(task => task.at == at) or after[at] == before[at] }
}

// Whether the outcome holds what the task's steps leave of its page.
spec fn PageTask.leaves(self, outcome: PageCut) -> Bool {
  opaque
  every contents: Contents {
    every cell: Cell {
      every material: Material {
        if @is_sound(contents) {
          had = contents.copies(@entry, cell, material)
          (if outcome.parts is some(parts) {
            packing.copies_in(parts, cell, material)
          } else {
            had
          }) == if first_step(@work.steps, cell) is none { had } else { 0 }
        }
      }
    }
  }
}

proof fn page_is_left(task: PageTask, outcome: PageCut, replacement: List<Entry>?) {
  require task.leaves(outcome), (outcome.parts is none) == (replacement is none)
  claim every contents: Contents {
    if task.is_sound(contents)
        and (if outcome.parts is some(parts) {
          contents.are_parts(replacement else [], parts)
        } else {
          true
        }) {
      is_replaced(contents, task.entry, task.work.steps, replacement)
    }
  }
}

proof fn left_within(
  contents: Contents,
  entry: Entry,
  work: Work,
  local: Work?,
  replacement: List<Entry>?,
) {
  require work.agrees_within(local, entry.bounds)
  claim is_replaced(contents, entry, work.steps, replacement)
    == is_replaced(contents, entry, local?.steps else [], replacement)
}

proof fn skipped_is_left(entry: Entry, work: Work) {
  require work.agrees_within(none, entry.bounds)
  claim every contents: Contents { is_replaced(contents, entry, work.steps, none) }
}

proof fn branch_is_left(
  entry: Entry,
  work: Work,
  local: Work,
  children: [Entry],
  after: [Entry],
  replacement: List<Entry>?,
) {
  require work.agrees_within(local, entry.bounds), replacement is not none or after == children
  claim every contents: Contents {
    if contents.is_branch(entry, children)
        and is_left(contents, children, local.steps, after)
        and contents.are_alike(replacement else after, after) {
      is_replaced(contents, entry, work.steps, replacement)
    }
  }
}

proof fn joins_replacements(
  contents: Contents,
  entries: [Entry],
  steps: [read Step],
  replacements: [List<Entry>?],
) {
  require entries.size <= replacements.size
  require every at, entry in entries { is_replaced(contents, entry, steps, replacements[at]) }
  claim is_left(contents, entries, steps, replaced(entries, replacements))

  unfold is_left(contents, entries, steps, replaced(entries, replacements))
  if entries.last() is some(last) {
    (others, replacement) = (entries[..entries.size - 1], replacements[entries.size - 1])
    joins_replacements(contents, others, steps, replacements)
    unfold is_left(contents, [last], steps, replacement else [last])
  }
}

proof fn all_are_left(
  entries: [Entry],
  work: Work,
  tasks: [PageTask],
  before: [List<Entry>?],
  after: [List<Entry>?],
) {
  require is_planned(entries, entries.size, work, tasks, before), keeps_others(tasks, before, after)
  claim every contents: Contents {
    if are_replaced(contents, entries, entries.size, work.steps, tasks, before)
        and tasks.all(task => task.is_sound(contents))
        and are_done(contents, tasks, after) {
      is_left(contents, entries, work.steps, replaced(entries, after))
    }
  } by {
    prove every task in tasks {
      is_replaced(contents, task.entry, work.steps, after[task.at])
    } by {
      left_within(contents, task.entry, work, task.work, after[task.at])
    }

    joins_replacements(contents, entries, work.steps, after)
  }
}
