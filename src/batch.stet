// Cuts a batch of moves. The moves are handed down the index, so that each page is read and written
// at most once, and gets just the moves that may touch it. A column is in one page, and a page
// takes its moves in the job's order, so each cell goes to the first move that reaches it, and a
// holder meets just what the moves before it have left.
part proofs/blame, proofs/credit, proofs/remains, proofs/walk

import parallel
import ./column { Material, Volume }
import ./crash { Cause, Contact, Crash }
import ./index { Contents, Entry }
import ./packing { Packed }
import ./page { Page, uncut_at }
import ./page_file { PageFile, Slots }
import ./patch { Patch }
import ./space { Bounds, Cell, Position, all_cells }
import ./sweep { Move, Sweep, any_reaches }

// What a move removed, and what it crashed into. Most moves don't crash, so a Box keeps this small.
pub data Effect { removed: Volume = Volume {}, contact: Box<Contact>? = none }

pub spec fn Effect.copies(self, cause: Cause, cell: Cell) -> Int {
  if @contact is some(contact) { contact.copies(cause, cell) } else { 0 }
}

pub fn Effect.crash(self) -> Crash? {
  // There's a crash just if there's a cell in it.
  claim (result is none) == every cell: Cell { @copies(:rapid, cell) + @copies(:holder, cell) == 0 }

  // Its numbers count those cells, and its box is the smallest that has them all.
  claim if result is some(crash) {
    crash.rapid == all_cells().sum(cell => @copies(:rapid, cell))
      and crash.holder == all_cells().sum(cell => @copies(:holder, cell))
      and every other: Bounds {
        other.encloses(crash.box) == every cell: Cell {
          if @copies(:rapid, cell) + @copies(:holder, cell) > 0 { other.has(cell) }
        }
      }
  }

  (try @contact).crash()
}

// Adds what the same move did in another page.
fn Effect.add(edit self, other: Effect) {
  claim every tally: Tally { @of(tally) == (old self).of(tally) + other.of(tally) }

  @removed.add(other.removed)
  contact = other.contact else return
  if edit @contact is some(so_far) { so_far.add(contact.value) } else { @contact = contact }
}

// The model after a batch, and what each of its moves did.
pub data Outcome { root: Entry?, effects: List<Effect> }

// A move, and its place in the batch. Its holder may be in the block while its cutter is outside.
// `bounds` covers both, so that most pages are ruled out by one test.
type Step {
  number: Size,
  bounds: Bounds,
  cutter: Sweep?,
  holder: List<Sweep>,
  is_rapid: Bool,
  is_falling: Bool,
}
  claim if @cutter is some(sweep) { @bounds.encloses(sweep.bounds) }
  claim every cylinder in @holder { @bounds.encloses(cylinder.bounds) }

spec fn Step.cuts(self, cell: Cell) -> Bool { @cutter is some(sweep) and sweep.move.reaches(cell) }

// Returns false only if neither the cutter nor the holder reaches any cell of `bounds`.
fn Step.may_touch(self, bounds: Bounds) -> Bool {
  claim if not result {
    every cell: Cell {
      if bounds.has(cell) { not @cuts(cell) and not any_reaches(@holder, cell) }
    }
  }

  if not @bounds.overlaps(bounds) { return false }
  (@cutter is some(sweep) and sweep.may_touch(bounds))
    or @holder.any(cylinder => cylinder.may_touch(bounds))
}

spec fn first_move(moves: [Move], cell: Cell) -> Int? {
  moves.find_where(move => move.reaches(cell))
}

// What it means for the move with this number to crash into a cell, if the batch began with it.
spec fn crashes_into(moves: [Move], number: Int, cause: Cause, cell: Cell) -> Bool {
  move = moves[number]
  not moves[..number].any(earlier => earlier.reaches(cell)) and match cause {
    :rapid => move.is_rapid and move.reaches(cell)
    :holder => move.holder_reaches(cell) and not (move.to.z < move.from.z and move.reaches(cell))
  }
}

// No holder passes unnoticed through material that's left standing, and a bare `move` never
// crashes.
pub proof fn crashes_are_real(moves: [Move], number: Int, cell: Cell) {
  spec move = moves[number]

  require 0 <= number < moves.size

  claim if first_move(moves, cell) is none and move.holder_reaches(cell) {
    crashes_into(moves, number, :holder, cell)
  }

  claim if move.holder.is_empty() and not move.is_rapid {
    every cause: Cause { not crashes_into(moves, number, cause, cell) }
  }
}

// The position of the first step that reaches a cell.
spec fn first_step(steps: [read Step], cell: Cell) -> Int? {
  steps.find_where(step => step.cuts(cell))
}

// How many of a page's cells of this material the step at `at` is the first to reach.
spec fn count_first_reached(page: Page, steps: [read Step], at: Int, material: Material) -> Int {
  all_cells().count(cell => page.at(cell) == material and first_step(steps, cell) == at)
}

// The steps and the protected boxes that matter to one part of the block.
type Work { steps: List<read Step>, protected: List<Bounds> }
  claim is_in_order(@steps)

// Stores the pages that change in free slots, and releases the slots that they came from.
pub fn cut(
  root: Entry?,
  moves: [Move],
  protected: [Bounds],
  pages: PageFile,
  edit slots: Slots,
) -> Outcome {
  // Each move gets just the cells that it's the first to reach, whichever pages they're in.
  claim if succeeds { result.effects.size == moves.size }
  claim every contents: Contents {
    if succeeds and contents.protected == protected and contents.were_read() {
      every number, effect in result.effects {
        every material: Material {
          effect.removed.of(material) == all_cells().sum(cell => {
            if first_move(moves, cell) == number {
              contents.copies_under(root, cell, material)
            } else {
              0
            }
          })
        }
      }
    }
  }

  // Each move has just the cells that it crashes into, each once, whichever pages they're in.
  claim every contents: Contents {
    if succeeds and contents.protected == protected and contents.were_read() {
      every number, effect in result.effects {
        every cause: Cause {
          every cell: Cell {
            effect.copies(cause, cell)
              == if crashes_into(moves, number, cause, cell) {
                contents.copies_under(root, cell, :waste)
                  + contents.copies_under(root, cell, :protected)
              } else {
                0
              }
          }
        }
      }
    }
  }

  // The new root has the cells that no move reaches, as they were, and no others.
  claim every contents: Contents {
    if succeeds
        and contents.protected == protected
        and contents.were_read()
        and contents.were_written() {
      every cell: Cell {
        every material: Material {
          contents.copies_under(result.root, cell, material)
            == if first_move(moves, cell) is none {
              contents.copies_under(root, cell, material)
            } else {
              0
            }
        }
      }
    }
  }

  var effects = List.filled(moves.size, Effect {})
  entry = root else return Outcome { root, effects }
  steps = steps_of(moves, ceiling: entry.bounds.z.high)
  var borrowed = List<read Step>()
  for step in steps { borrowed.push(step) }
  prove borrowed == steps

  work = Work { steps: borrowed, protected }
  entries = cut_entries([entry], work, pages, edit slots, edit effects)
  proof due_to_moves(entry, work.steps, moves)
  proof blame_to_moves(entry, work.steps, moves)
  Outcome { root: index.store_root(entries, pages, edit slots), effects }
}

// Leaves out the moves that are outside every possible block, and the cylinders of a holder that
// stay above the material, all of which is below `ceiling`.
fn steps_of(moves: [Move], ceiling: Position) -> List<Step> {
  claim every cell: Cell {
    if cell.is_in_space() { first_number(result, cell) == first_move(moves, cell) }
  }

  claim is_in_order(result) and stand_for(result, moves, ceiling)

  var steps = List<Step>()
  for number, move in moves {
    invariant every cell: Cell {
      if cell.is_in_space() {
        first_number(steps, cell) == first_move(moves[..number], cell)
      }
    }

    invariant is_in_order(steps) and stand_for(steps, moves[..number], ceiling)

    (cutter, holder) = (Sweep.of(move), move.holder_sweeps(ceiling))
    var bounds = cutter?.bounds else holder.first()?.bounds else continue
    for cylinder in holder { bounds = bounds.union(cylinder.bounds) }
    steps.push(Step {
      number,
      bounds,
      cutter,
      holder,
      is_rapid: move.is_rapid,
      is_falling: move.to.z < move.from.z,
    })
  }

  steps
}

// Returns false only if the bounds prove that every step misses.
fn Work.may_touch(self, bounds: Bounds) -> Bool {
  claim if not result { @agrees_within(none, bounds) }

  @steps.any(step => step.may_touch(bounds))
}

fn Work.within(self, bounds: Bounds) -> Work {
  // No step that may touch the bounds is dropped, and the steps keep their order.
  claim result.steps == @steps.filter(step => step.may_touch(bounds))
  claim @agrees_within(result, bounds)

  steps = @steps.filter(step => step.may_touch(bounds))
  Work { steps, protected: @protected.filter(box => box.overlaps(bounds)) }
}

// A page that has been read, and is waiting for a core. `at` is its place among its siblings, whose
// work it shares. Which steps touch it depends on what the earlier ones cut, so the core finds
// that.
type PageTask { at: Size, entry: read Entry, stored: List<u8>, work: read Work }

// Returns what replaces the entries. Those that lose nothing are returned as they are.
fn cut_entries(
  entries: [Entry],
  work: Work,
  pages: PageFile,
  edit slots: Slots,
  edit effects: [Effect],
) -> List<Entry> {
  claim effects.size == old effects.size
  claim every contents: Contents {
    if succeeds and contents.were_read() and work.suits(contents, entries) {
      is_credited(contents, old effects, effects, entries, work.steps, [])
    }
  }

  claim every contents: Contents {
    if succeeds
        and contents.were_read()
        and contents.were_written()
        and work.suits(contents, entries) {
      is_left(contents, entries, work.steps, result)
    }
  }

  var replacements = List.filled<List<Entry>?>(entries.size, none), tasks = List<PageTask>()
  for at, entry in entries {
    invariant every contents: Contents {
      if contents.were_read() and work.suits(contents, entries) {
        is_credited(contents, old effects, effects, entries[..at], work.steps, tasks)
      }
    }

    invariant is_planned(entries, at, work, tasks, replacements)
    invariant every contents: Contents {
      if contents.were_read() and contents.were_written() and work.suits(contents, entries) {
        are_replaced(contents, entries, at, work.steps, tasks, replacements)
      }
    }

    if not work.may_touch(entry.bounds) {
      proof skipped_is_left(entry, work)
      proof skips(old effects, effects, entries[..at + 1], work, tasks)
      continue
    }

    if entry.children(pages) is some(children) {
      local = work.within(entry.bounds)
      spec before = effects
      after = cut_entries(children, local, pages, edit slots, edit effects)
      proof narrows(entry, work, local, children)
      proof descends(old effects, before, effects, entries[..at + 1], work, local, children, tasks)
      if after != children { replacements[at] = index.store(after, pages, edit slots) }
      proof branch_is_left(entry, work, local, children, after, replacements[at])
    } else {
      tasks.push(PageTask { at, entry, stored: entry.read(pages), work })
      proof defers(old effects, effects, entries[..at + 1], work, tasks)
    }
  }

  spec (before, planned) = (effects, replacements)
  cut_pages(tasks, pages, edit slots, edit effects, edit replacements)
  proof all_are_left(entries, work, tasks, planned, replacements)
  replace_entries(entries, replacements, edit slots)
}

// Cuts the pages on all cores, and stores those that change.
fn cut_pages(
  tasks: [PageTask],
  pages: PageFile,
  edit slots: Slots,
  edit effects: [Effect],
  edit replacements: [List<Entry>?],
) {
  proved require are_pending(tasks, replacements)
  claim if succeeds { keeps_others(tasks, old replacements, replacements) }
  claim every contents: Contents {
    if succeeds and contents.were_written() { are_done(contents, tasks, replacements) }
  }

  claim effects.size == old effects.size
  claim every contents: Contents {
    if succeeds and tasks.all(task => task.is_sound(contents)) {
      is_paid(contents, old effects, effects, tasks)
    }
  }

  page_size = pages.page_size
  results = parallel.map(tasks, task => task.run(page_size))
  for number, task in tasks {
    // The effects have gained the shares of the tasks so far.
    invariant every contents: Contents {
      if tasks.all(each => each.is_sound(contents)) {
        is_paid(contents, old effects, effects, tasks[..number])
      }
    }

    invariant keeps_others(tasks[..number], old replacements, replacements)

    // Each of the tasks so far has been replaced by what its steps leave.
    invariant every contents: Contents {
      if contents.were_written() { are_done(contents, tasks[..number], replacements) }
    }

    spec before = effects
    add_shares(edit effects, results[number].shares)
    if results[number].parts is some(parts) {
      replacements[task.at] = index.store_pages(parts, pages, edit slots)
    }

    proof page_is_left(task, results[number], replacements[task.at])
    proof pays(old effects, before, effects, tasks[..number + 1], results[number])
  }
}

fn add_shares(edit effects: [Effect], shares: [Share]) {
  claim is_added(old effects, effects, shares)

  for share in shares { effects[share.number].add(share.effect) }
}

fn replace_entries(
  entries: [Entry],
  replacements: [List<Entry>?],
  edit slots: Slots,
) -> List<Entry> {
  claim result == replaced(entries, replacements)

  var after = List<Entry>()
  for at, entry in entries {
    if replacements[at] is some(replacement) {
      if entry.address() is some(address) { slots.release(address) }
      after.extend(replacement)
    } else {
      after.push(entry)
    }
  }

  after
}

// What the move with this number did in one page.
data Share { number: Size, effect: Effect }

// What each step did in a page, and the pages that are left, which are none if nothing was removed.
// Most steps may have done nothing, so just the others' effects are kept, as `shares`.
data PageCut { effects: ProofOnly<List<Effect>>, shares: List<Share>, parts: List<Packed>? }

fn PageTask.run(self, page_size: Int) -> PageCut {
  claim if succeeds { @is_shared_out(result) and @leaves(result) }

  page = @entry.to_page(@stored, @work.protected)
  spec original = page
  outcome = cut_page(page, @work.steps, page_size)
  proof shares_out(self, original, outcome)
  outcome
}

fn cut_page(take page: Page, steps: [read Step], page_size: Int) -> PageCut {
  // What the steps are credited with and what's stored add up to what the page held.
  claim if result.parts is some(parts) {
    result.effects.sum(effect => effect.removed.cells) + parts.sum(part => part.cells)
      == (old page).cells()
  }

  // Each step gets just the cells that it's the first to reach, of each material.
  claim result.effects.size == steps.size
  claim every at in 0..steps.size {
    every material: Material {
      result.effects[at].removed.of(material) == count_first_reached(old page, steps, at, material)
    }
  }

  // Each step meets just the cells that the steps before it have left.
  claim every at in 0..steps.size { is_blamed_in(old page, steps, at, result.effects[at]) }

  // The cells that no step reaches are left, and no others.
  claim every cell: Cell {
    every material: Material {
      stays = (old page).at(cell) == material and first_step(steps, cell) is none
      if result.parts is some(parts) {
        packing.copies_in(parts, cell, material) == Int(stays)
      } else {
        stays == ((old page).at(cell) == material)
      }
    }
  }

  // The shares leave nothing out.
  claim are_shares(result.shares, steps, result.effects)

  spec var effects = List<Effect>()
  var shares = List<Share>(), outline = Outline.of(page), is_cut = false
  for done, step in steps {
    invariant outline.encloses(page) and are_shares(shares, steps[..done], effects)
    invariant is_cut or every earlier in effects { earlier.removed.cells == 0 }

    // Each step finds the page without the cells that earlier steps reach, so it can't get those.
    invariant is_cut_through(old page, page, steps, done)
    invariant effects.size == done and every at in 0..done {
      every material: Material {
        effects[at].removed.of(material) == count_first_reached(old page, steps, at, material)
      }
    }

    invariant every at in 0..done { is_blamed_in(old page, steps, at, effects[at]) }

    spec before = page
    effect = step.apply(edit page, edit outline)
    spec effects += [effect]
    if effect.removed.cells != 0 { is_cut = true }
    if effect.removed != Volume {} or effect.contact is not none {
      shares.push(Share { number: step.number, effect })
    }

    proof cuts_one_more(old page, before, page, steps, done)
    proof blames_one_more(old page, before, steps, done, effects[done])
  }

  proof if not is_cut { nothing_is_reached(old page, steps, effects) }

  parts = if is_cut { some(packing.pack(page, page_size)) } else { none }
  PageCut { effects: proof_only(effects), shares, parts }
}

// A box around a page's material, which is none if it has none. It's brought up to date as the page
// is cut, so that later steps of the batch skip what earlier ones have cleared.
type Outline { bounds: Bounds?, visits: Int = 0 }

// Measuring a page looks at each column, so it's put off until steps have done that this often.
const visits_per_measurement = 4

fn Outline.of(page: Page) -> Outline { Outline { bounds: page.bounds() } }

spec fn Outline.encloses(self, page: Page) -> Bool {
  every cell: Cell {
    if page.at(cell) is not none { @bounds is some(box) and box.has(cell) }
  }
}

// Notes that a step has looked at this many of the page's columns.
fn Outline.add_visits(edit self, columns: Int) { @visits += columns }

fn Outline.measure_if_due(edit self, page: Page) {
  claim if (old self).encloses(page) { @encloses(page) }

  if @visits >= visits_per_measurement * page.area.points() { self = Outline.of(page) }
}

// About how many columns the cutter and the holder have to look at.
fn Step.columns_in(self, bounds: Bounds) -> Int {
  (@cutter.map(sweep => sweep.columns_in(bounds)) else 0)
    + @holder.sum(cylinder => cylinder.columns_in(bounds))
}

fn Step.apply(self, edit page: Page, edit outline: Outline) -> Effect {
  proved require outline.encloses(page)
  claim outline.encloses(page)
  claim page.area == (old page).area
  claim every cell: Cell {
    page.at(cell) == if @cuts(cell) { none } else { (old page).at(cell) }
  }

  claim result.removed.cells + page.cells() == (old page).cells()
  claim every material: Material {
    result.removed.of(material)
      == all_cells().count(cell => (old page).at(cell) == material and @cuts(cell))
  }

  claim @meets(old page, result)

  bounds = outline.bounds else return Effect {}
  if not @may_touch(bounds) { return Effect {} }

  // The cutter goes ahead on the way down, and the holder on the way up. On a level move, they
  // reach none of the same cells.
  var removed = Volume {}, rapid = Patch.new(), hit = Patch.new()
  if not @is_falling { hit = @hits_in(page, bounds) }
  if @cutter is some(sweep) {
    if @is_rapid { rapid = page.reached_by([sweep]) }
    removed = page.cut(sweep)
  }

  if @is_falling { hit = @hits_in(page, bounds) }
  outline.add_visits(@columns_in(bounds))
  outline.measure_if_due(page)
  if rapid.cells == 0 and hit.cells == 0 { return Effect { removed } }
  Effect { removed, contact: Box.of(Contact { rapid, holder: hit }) }
}

// A wide cylinder that passes over the page is left out, so that its columns aren't visited.
fn Step.hits_in(self, page: Page, bounds: Bounds) -> Patch {
  claim every cell: Cell {
    if bounds.has(cell) or page.at(cell) is none {
      result.copies(cell) == Int(page.at(cell) is not none and any_reaches(@holder, cell))
    }
  }

  page.reached_by(@holder.filter(cylinder => cylinder.may_touch(bounds)))
}
