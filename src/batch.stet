// Cuts a batch of moves. The moves are handed down the index, so that each page is read and written
// at most once, and gets just the moves that may touch it. A column is in one page, and a page
// takes its moves in the job's order, so each cell goes to the first move that reaches it.
part proofs/credit

import parallel
import ./column { Material, Volume }
import ./index { Entry }
import ./packing { Packed }
import ./page { Page }
import ./page_file { PageFile, Slots }
import ./space { Bounds, Cell, all_cells }
import ./sweep { Move, Sweep }

// The model after a batch, and what each of its moves removed.
pub data Outcome { root: Entry?, credits: List<Volume> }

// A move, and its place in the batch.
data Step { number: Size, sweep: Sweep }

// The position of the first step that reaches a cell.
spec fn first_step(steps: [read Step], cell: Cell) -> Int? {
  steps.find_where(step => step.sweep.move.reaches(cell))
}

// How many of a page's cells of this material the step at `at` is the first to reach.
spec fn share_of(page: Page, steps: [read Step], at: Int, material: Material) -> Int {
  all_cells().count(cell => page.at(cell) == material and first_step(steps, cell) == at)
}

// The steps and the protected boxes that matter to one part of the block.
type Work { steps: List<read Step>, protected: List<Bounds> }

// Stores the pages that change in free slots, and releases the slots that they came from.
pub fn cut(
  root: Entry?,
  moves: [Move],
  protected: [Bounds],
  pages: PageFile,
  edit slots: Slots,
) -> Outcome {
  var steps = List<Step>()
  for number, move in moves {
    if Sweep.of(move) is some(sweep) { steps.push(Step { number, sweep }) }
  }

  var work = Work { steps: [], protected }
  for step in steps { work.steps.push(step) }

  var credits = List.filled(moves.size, Volume {})
  entry = root else return Outcome { root, credits }
  entries = cut_entries([entry], work, pages, edit slots, edit credits)
  Outcome { root: index.store_root(entries, pages, edit slots), credits }
}

// Returns none if the bounds prove that every step misses.
fn Work.within(self, bounds: Bounds) -> Work? {
  // No step that may touch the bounds is dropped, and the steps keep their order.
  claim (result?.steps else []) == @steps.filter(step => step.sweep.may_touch(bounds))

  steps = @steps.filter(step => step.sweep.may_touch(bounds))
  if steps.is_empty() { return none }
  Work { steps, protected: @protected.filter(box => box.overlaps(bounds)) }
}

// A page that has been read, and is waiting for a core. `at` is its place among its siblings.
type PageTask { at: Size, stored: List<u8>, work: Work }

// Returns what replaces the entries. Those that lose nothing are returned as they are.
fn cut_entries(
  entries: [Entry],
  work: Work,
  pages: PageFile,
  edit slots: Slots,
  edit credits: [Volume],
) -> List<Entry> {
  var replacements = List.filled<List<Entry>?>(entries.size, none), tasks = List<PageTask>()
  for at, entry in entries {
    local = work.within(entry.bounds) else continue
    if entry.children(pages) is some(children) {
      after = cut_entries(children, local, pages, edit slots, edit credits)
      if after != children { replacements[at] = index.store(after, pages, edit slots) }
    } else {
      tasks.push(PageTask { at, stored: entry.read(pages), work: local })
    }
  }

  page_size = pages.page_size
  results = parallel.map(tasks, task => task.run(entries[task.at], page_size))
  for number, task in tasks {
    (removed, parts) = results[number] else continue
    for at, step in task.work.steps { credits[step.number].add(removed[at]) }
    replacements[task.at] = parts.map(part => {
      Entry {
        bounds: part.bounds,
        cells: part.cells,
        content: :leaf(pages.write(part.bytes, edit slots)),
      }
    })
  }

  var after = List<Entry>()
  for at, entry in entries {
    if replacements[at] is some(replacement) {
      if entry.address() is some(address) { slots.release(address) }
      after.extend(replacement)
    } else {
      after.push(entry)
    }
  }

  after
}

// Returns what each step removed and the pages that are left, or none if nothing was removed.
fn PageTask.run(self, entry: Entry, page_size: Int) -> (List<Volume>, List<Packed>)? {
  cut_page(entry.to_page(@stored, @work.protected), @work.steps, page_size)
}

fn cut_page(take page: Page, steps: [read Step], page_size: Int) -> (List<Volume>, List<Packed>)? {
  // What the steps are credited with and what's stored add up to what the page held.
  claim if result is some((removed, parts)) {
    removed.sum(volume => volume.cells) + parts.sum(part => part.cells) == (old page).cells()
  }

  // Each step gets just the cells that it's the first to reach, of each material.
  claim if result is some((removed, _)) { removed.size == steps.size }
  claim every at in 0..steps.size {
    every material: Material {
      (if result is some((removed, _)) { removed[at].of(material) } else { 0 })
        == share_of(old page, steps, at, material)
    }
  }

  // The cells that no step reaches are left, and no others.
  claim every cell: Cell {
    every material: Material {
      is_left = (old page).at(cell) == material and first_step(steps, cell) is none
      if result is some((_, parts)) {
        packing.copies_in(parts, cell, material) == Int(is_left)
      } else {
        is_left == ((old page).at(cell) == material)
      }
    }
  }

  var removed = List<Volume>()
  for done, step in steps {
    invariant is_cut_through(old page, page, steps, done)
    invariant removed.size == done and every at in 0..done {
      every material: Material {
        removed[at].of(material) == share_of(old page, steps, at, material)
      }
    }

    spec before = page
    removed.push(page.cut(step.sweep))
    proof cuts_one_more(old page, before, page, steps, done)
  }

  proof if every volume in removed { volume.cells == 0 } {
    nothing_is_reached(old page, steps, removed)
  }

  if removed.all(volume => volume.cells == 0) { return none }
  (removed, packing.pack(page, page_size))
}
