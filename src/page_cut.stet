// Cuts one page with a batch's steps, in order. It uses no file, so it can run on any core.
part of batch

// A page that has been read, and is waiting for a core. `at` is its place among its siblings, which
// all get the same work. Which steps touch it depends on what the earlier ones cut, so the core
// finds that.
type PageTask { at: Size, entry: read Entry, stored: List<u8>, work: read Work }

// What the move with this number did in one page.
data Share { number: Size, effect: Effect }

// What each step did in a page, and the pages that are left, which are none if nothing was removed.
// Most steps may have done nothing, so just the others' effects are kept, as `shares`.
data PageCut { effects: ProofOnly<List<Effect>>, shares: List<Share>, parts: List<Packed>? }

fn PageTask.run(self, page_size: Int) -> PageCut {
  claim if succeeds { @is_shared_out(result) and @leaves(result) }

  page = @entry.to_page(@stored, @work.protected)
  spec original = page
  outcome = cut_page(page, @work.steps, page_size)
  proof shares_out(self, original, outcome)
  outcome
}

// How many of a page's cells of this material the step at `at` is the first to reach.
spec fn count_first_reached(page: Page, steps: [read Step], at: Int, material: Material) -> Int {
  all_cells().count(cell => page.at(cell) == material and first_step(steps, cell) == at)
}

fn cut_page(take page: Page, steps: [read Step], page_size: Int) -> PageCut {
  // What the steps are credited with and what's stored add up to what the page held.
  claim if result.parts is some(parts) {
    result.effects.sum(effect => effect.removed.cells) + parts.sum(part => part.cells)
      == (old page).cells()
  }

  // Each step gets just the cells that it's the first to reach, of each material.
  claim result.effects.size == steps.size
  claim every at in 0..steps.size {
    every material: Material {
      result.effects[at].removed.of(material) == count_first_reached(old page, steps, at, material)
    }
  }

  // Each step meets just the cells that the steps before it have left.
  claim every at in 0..steps.size { is_blamed_in(old page, steps, at, result.effects[at]) }

  // The cells that no step reaches are left, and no others.
  claim every cell: Cell {
    every material: Material {
      stays = (old page).at(cell) == material and first_step(steps, cell) is none
      if result.parts is some(parts) {
        packing.copies_in(parts, cell, material) == Int(stays)
      } else {
        stays == ((old page).at(cell) == material)
      }
    }
  }

  // The shares leave nothing out.
  claim are_shares(result.shares, steps, result.effects)

  spec var effects = List<Effect>()
  var shares = List<Share>(), outline = Outline.of(page), is_cut = false
  for done, step in steps {
    invariant outline.encloses(page) and are_shares(shares, steps[..done], effects)
    invariant is_cut or every earlier in effects { earlier.removed.cells == 0 }

    // Each step finds the page without the cells that earlier steps reach, so it can't get those.
    invariant is_cut_through(old page, page, steps, done)
    invariant effects.size == done and every at in 0..done {
      every material: Material {
        effects[at].removed.of(material) == count_first_reached(old page, steps, at, material)
      }
    }

    invariant every at in 0..done { is_blamed_in(old page, steps, at, effects[at]) }

    spec before = page
    effect = step.apply(edit page, edit outline)
    spec effects += [effect]
    if effect.removed.cells != 0 { is_cut = true }
    if effect.removed != Volume {} or effect.contact is not none {
      shares.push(Share { number: step.number, effect })
    }

    proof cuts_one_more(old page, before, page, steps, done)
    proof blames_one_more(old page, before, steps, done, effects[done])
  }

  proof if not is_cut { nothing_is_reached(old page, steps, effects) }

  parts = if is_cut { some(packing.pack(page, page_size)) } else { none }
  PageCut { effects: proof_only(effects), shares, parts }
}
