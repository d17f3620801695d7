// Cuts a batch of moves, by handing them down the index, so that each page is read and written at
// most once. A branch gets the moves that may touch it. A page is read only if one of its branch's
// moves may touch it, and then gets them all, as its siblings do. A column is in one page, and a
// page takes its moves in the job's order, so each cell goes to the first move that reaches it, and
// a holder meets just what the moves before it have left.
//
// This file walks the index. step.stet turns moves into steps, and page_cut.stet cuts one page.
part page_cut, step
part proofs/blame, proofs/credit, proofs/remains, proofs/walk

import parallel
import ./column { Material, Volume }
import ./crash { Cause, Contact, Crash }
import ./index { Contents, Entry }
import ./outline { Outline }
import ./packing { Packed }
import ./page { Page, uncut_at }
import ./page_file { PageFile, Slots }
import ./patch { Patch }
import ./space { Bounds, Cell, Position, all_cells }
import ./sweep { Move, Sweep, any_reaches }

// What a move removed, and what it crashed into. Most moves don't crash, so a Box keeps this small.
pub data Effect { removed: Volume = Volume {}, contact: Box<Contact>? = none }

pub spec fn Effect.copies(self, cause: Cause, cell: Cell) -> Int {
  if @contact is some(contact) { contact.copies(cause, cell) } else { 0 }
}

pub fn Effect.crash(self) -> Crash? {
  // There's a crash just if there's a cell in it.
  claim (result is none) == every cell: Cell { @copies(:rapid, cell) + @copies(:holder, cell) == 0 }

  // Its numbers count those cells, and its box is the smallest that has them all.
  claim if result is some(crash) {
    crash.rapid == all_cells().sum(cell => @copies(:rapid, cell))
      and crash.holder == all_cells().sum(cell => @copies(:holder, cell))
      and every other: Bounds {
        other.encloses(crash.box) == every cell: Cell {
          if @copies(:rapid, cell) + @copies(:holder, cell) > 0 { other.has(cell) }
        }
      }
  }

  (try @contact).crash()
}

// Adds what the same move did in another page.
fn Effect.add(edit self, other: Effect) {
  claim every tally: Tally { @of(tally) == (old self).of(tally) + other.of(tally) }

  @removed.add(other.removed)
  contact = other.contact else return
  if edit @contact is some(so_far) { so_far.add(contact.value) } else { @contact = contact }
}

// The model after a batch, and what each of its moves did.
pub data Outcome { root: Entry?, effects: List<Effect> }

spec fn first_move(moves: [Move], cell: Cell) -> Int? {
  moves.find_where(move => move.reaches(cell))
}

// What it means for the move with this number to crash into a cell, if the batch began with it.
spec fn crashes_into(moves: [Move], number: Int, cause: Cause, cell: Cell) -> Bool {
  move = moves[number]
  not moves[..number].any(earlier => earlier.reaches(cell)) and match cause {
    :rapid => move.is_rapid and move.reaches(cell)
    :holder => move.holder_reaches(cell) and not (move.to.z < move.from.z and move.reaches(cell))
  }
}

// No holder passes unnoticed through material that's left standing, and a bare `move` never
// crashes.
pub proof fn crashes_are_real(moves: [Move], number: Int, cell: Cell) {
  spec move = moves[number]

  require 0 <= number < moves.size

  claim if first_move(moves, cell) is none and move.holder_reaches(cell) {
    crashes_into(moves, number, :holder, cell)
  }

  claim if move.holder.is_empty() and not move.is_rapid {
    every cause: Cause { not crashes_into(moves, number, cause, cell) }
  }
}

// The steps and the protected boxes that matter to one part of the block.
type Work { steps: List<read Step>, protected: List<Bounds> }
  claim is_in_order(@steps)

// Stores the pages that change in free slots, and releases the slots that they came from.
pub fn cut(
  root: Entry?,
  moves: [Move],
  protected: [Bounds],
  pages: PageFile,
  edit slots: Slots,
) -> Outcome {
  // Each move gets just the cells that it's the first to reach, whichever pages they're in.
  claim if succeeds { result.effects.size == moves.size }
  claim every contents: Contents {
    if succeeds and contents.protected == protected and contents.were_read() {
      every number, effect in result.effects {
        every material: Material {
          effect.removed.of(material) == all_cells().sum(cell => {
            if first_move(moves, cell) == number {
              contents.copies_under(root, cell, material)
            } else {
              0
            }
          })
        }
      }
    }
  }

  // Each move has just the cells that it crashes into, each once, whichever pages they're in.
  claim every contents: Contents {
    if succeeds and contents.protected == protected and contents.were_read() {
      every number, effect in result.effects {
        every cause: Cause {
          every cell: Cell {
            effect.copies(cause, cell)
              == if crashes_into(moves, number, cause, cell) {
                contents.copies_under(root, cell, :waste)
                  + contents.copies_under(root, cell, :protected)
              } else {
                0
              }
          }
        }
      }
    }
  }

  // The new root has the cells that no move reaches, as they were, and no others.
  claim every contents: Contents {
    if succeeds
        and contents.protected == protected
        and contents.were_read()
        and contents.were_written() {
      every cell: Cell {
        every material: Material {
          contents.copies_under(result.root, cell, material)
            == if first_move(moves, cell) is none {
              contents.copies_under(root, cell, material)
            } else {
              0
            }
        }
      }
    }
  }

  var effects = List.filled(moves.size, Effect {})
  entry = root else return Outcome { root, effects }
  steps = steps_of(moves, ceiling: entry.bounds.z.high)
  var borrowed = List<read Step>()
  for step in steps { borrowed.push(step) }
  prove borrowed == steps

  work = Work { steps: borrowed, protected }
  entries = cut_entries([entry], work, pages, edit slots, edit effects)
  proof due_to_moves(entry, work.steps, moves)
  proof blame_to_moves(entry, work.steps, moves)
  Outcome { root: index.store_root(entries, pages, edit slots), effects }
}

// Returns false only if the bounds prove that every step misses.
fn Work.may_touch(self, bounds: Bounds) -> Bool {
  claim if not result { @agrees_within(none, bounds) }

  @steps.any(step => step.may_touch(bounds))
}

fn Work.within(self, bounds: Bounds) -> Work {
  // No step that may touch the bounds is dropped, and the steps keep their order.
  claim result.steps == @steps.filter(step => step.may_touch(bounds))
  claim @agrees_within(result, bounds)

  steps = @steps.filter(step => step.may_touch(bounds))
  Work { steps, protected: @protected.filter(box => box.overlaps(bounds)) }
}

// Returns what replaces the entries. Those that lose nothing are returned as they are.
fn cut_entries(
  entries: [Entry],
  work: Work,
  pages: PageFile,
  edit slots: Slots,
  edit effects: [Effect],
) -> List<Entry> {
  claim effects.size == old effects.size
  claim every contents: Contents {
    if succeeds and contents.were_read() and work.suits(contents, entries) {
      is_credited(contents, old effects, effects, entries, work.steps, [])
    }
  }

  claim every contents: Contents {
    if succeeds
        and contents.were_read()
        and contents.were_written()
        and work.suits(contents, entries) {
      is_left(contents, entries, work.steps, result)
    }
  }

  var replacements = List.filled<List<Entry>?>(entries.size, none), tasks = List<PageTask>()
  for at, entry in entries {
    invariant every contents: Contents {
      if contents.were_read() and work.suits(contents, entries) {
        is_credited(contents, old effects, effects, entries[..at], work.steps, tasks)
      }
    }

    invariant is_planned(entries, at, work, tasks, replacements)
    invariant every contents: Contents {
      if contents.were_read() and contents.were_written() and work.suits(contents, entries) {
        are_replaced(contents, entries, at, work.steps, tasks, replacements)
      }
    }

    if not work.may_touch(entry.bounds) {
      proof skipped_is_left(entry, work)
      proof skips(old effects, effects, entries[..at + 1], work, tasks)
      continue
    }

    if entry.children(pages) is some(children) {
      local = work.within(entry.bounds)
      spec before = effects
      after = cut_entries(children, local, pages, edit slots, edit effects)
      proof narrows(entry, work, local, children)
      proof descends(old effects, before, effects, entries[..at + 1], work, local, children, tasks)
      if after != children { replacements[at] = index.store(after, pages, edit slots) }
      proof branch_is_left(entry, work, local, children, after, replacements[at])
    } else {
      tasks.push(PageTask { at, entry, stored: entry.read(pages), work })
      proof defers(old effects, effects, entries[..at + 1], work, tasks)
    }
  }

  spec (before, planned) = (effects, replacements)
  cut_pages(tasks, pages, edit slots, edit effects, edit replacements)
  proof all_are_left(entries, work, tasks, planned, replacements)
  replace_entries(entries, replacements, edit slots)
}

// Cuts the pages on all cores, and stores those that change.
fn cut_pages(
  tasks: [PageTask],
  pages: PageFile,
  edit slots: Slots,
  edit effects: [Effect],
  edit replacements: [List<Entry>?],
) {
  proved require are_pending(tasks, replacements)
  claim if succeeds { keeps_others(tasks, old replacements, replacements) }
  claim every contents: Contents {
    if succeeds and contents.were_written() { are_done(contents, tasks, replacements) }
  }

  claim effects.size == old effects.size
  claim every contents: Contents {
    if succeeds and tasks.all(task => task.is_sound(contents)) {
      is_paid(contents, old effects, effects, tasks)
    }
  }

  page_size = pages.page_size
  results = parallel.map(tasks, task => task.run(page_size))
  for number, task in tasks {
    // The effects have gained the shares of the tasks so far.
    invariant every contents: Contents {
      if tasks.all(each => each.is_sound(contents)) {
        is_paid(contents, old effects, effects, tasks[..number])
      }
    }

    invariant keeps_others(tasks[..number], old replacements, replacements)

    // Each of the tasks so far has been replaced by what its steps leave.
    invariant every contents: Contents {
      if contents.were_written() { are_done(contents, tasks[..number], replacements) }
    }

    spec before = effects
    add_shares(edit effects, results[number].shares)
    if results[number].parts is some(parts) {
      replacements[task.at] = index.store_pages(parts, pages, edit slots)
    }

    proof page_is_left(task, results[number], replacements[task.at])
    proof pays(old effects, before, effects, tasks[..number + 1], results[number])
  }
}

fn add_shares(edit effects: [Effect], shares: [Share]) {
  claim is_added(old effects, effects, shares)

  for share in shares { effects[share.number].add(share.effect) }
}

fn replace_entries(
  entries: [Entry],
  replacements: [List<Entry>?],
  edit slots: Slots,
) -> List<Entry> {
  claim result == replaced(entries, replacements)

  var after = List<Entry>()
  for at, entry in entries {
    if replacements[at] is some(replacement) {
      if entry.address() is some(address) { slots.release(address) }
      after.extend(replacement)
    } else {
      after.push(entry)
    }
  }

  after
}
