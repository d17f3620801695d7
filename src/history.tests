import io
import random
import sim
import system { FakeDisk }
import tasks
import ./batch
import ./model
import ./packing
import ./page { Page }
import ./page_file { PageFile, Slots }
import ./workpiece { Workpiece }

with Fs, Disk, FileInfo, FileControl = FakeDisk.new()

// Makes a workpiece of 2 x 2 x 10 cells in the folder w. One of its top 8 cells is protected.
fn create_workpiece() {
  stock = Stock { block: model.box(0, 0, 0, 2, 2, 10), protected: [model.box(0, 0, 8, 1, 1, 9)] }
  workpiece.create("w", Setup { stock, page_size: 256 })
}

fn open_to_add() -> History {
  var history = History.open(Home.create("w"))
  history.recover()
  history
}

// What's left of that block once its top 8 cells are gone.
fn rest() -> Entry { Entry.uncut(model.box(0, 0, 0, 2, 2, 8)) }

fn two_credits() -> List<Credit> {
  [Credit { line: 3, cells: 5, protected: 1 }, Credit { line: 4, cells: 3, protected: 0 }]
}

fn true_progress() -> Progress {
  Progress { moves: 2, job_hash: 7, removed: Volume { cells: 8, protected: 1 }, root: rest() }
}

test "a batch reads back as it was logged" {
  create_workpiece()
  var history = open_to_add()
  history.record(two_credits(), 7, rest())
  expect workpiece.read_history("w").progress == true_progress()

  var seen = List<(Int, Credit)>()
  workpiece.read_history("w").each_credit((number, credit) => seen.push((number, credit)))
  expect seen == [(1, two_credits()[0]), (2, two_credits()[1])]
}

test "a batch whose volumes don't add up to the original panics, and isn't logged" {
  sim.allow_panics(1)
  create_workpiece()
  root = each(some(Entry { ..rest(), cells: 31 }), some(Entry { ..rest(), cells: 33 }), none)
  expect tasks.isolated(() => {
    var history = open_to_add()
    history.record(two_credits(), 7, root)
  }) fails tasks.StopReport { .. }

  expect workpiece.read_history("w").progress.moves == 0
}

test "a box reads back after the stock's, with its root, and the job keeps its place" {
  create_workpiece()
  var history = open_to_add()
  history.record(two_credits(), 7, rest())
  (box, root) = (model.box(0, 0, 0, 2, 1, 3), Entry.uncut(model.box(0, 0, 0, 2, 1, 16)))
  history.record_box(box, root)

  reopened = workpiece.read_history("w")
  expect reopened.setup.stock.protected == [model.box(0, 0, 8, 1, 1, 9), box]
  expect reopened.progress == Progress { ..true_progress(), root }
  expect (history.setup, history.progress) == (reopened.setup, reopened.progress)

  var seen = List<Credit>()
  reopened.each_credit((_, credit) => seen.push(credit))
  expect seen == two_credits()
}

test "a box whose root has lost or gained material panics, and isn't logged" {
  sim.allow_panics(1)
  create_workpiece()
  root = each(some(Entry { ..rest(), cells: 39 }), some(Entry { ..rest(), cells: 41 }), none)
  expect tasks.isolated(() => {
    var history = open_to_add()
    history.record_box(model.box(0, 0, 0, 1, 1, 1), root)
  }) fails tasks.StopReport { .. }

  expect workpiece.read_history("w").setup.stock.protected.size == 1
}

// Verifies a workpiece whose log has a batch with a good checksum, but that nothing has checked.
fn problem_with(progress: Progress, credits: [Credit] = two_credits()) -> Text {
  create_workpiece()
  var history = open_to_add()
  history.log.append(bytes.encode(Record.batch(progress, credits)))
  Workpiece.open("w").verify() catch Damaged(damage) { return damage.problem }
  "none"
}

test "verifying accepts totals that are true" { expect problem_with(true_progress()) == "none" }

test "verifying finds totals that aren't those of the moves" {
  progress = each(
    Progress { ..true_progress(), moves: 1 },
    Progress { ..true_progress(), moves: 3 },
    Progress { ..true_progress(), crashes: 1 },
    Progress { ..true_progress(), removed: Volume { cells: 9, protected: 1 } },
    Progress { ..true_progress(), removed: Volume { cells: 8, protected: 0 } },
  )

  expect problem_with(progress) == "the moves in the log don't add up to its totals"
}

test "verifying accepts just the true number of crashed moves" {
  crash = Box.of(Crash { rapid: 5, holder: 2, box: model.box(0, 0, 8, 2, 2, 10) })
  credits = two_credits().map(credit => Credit { ..credit, crash })
  crashes = each(0..4)
  expect problem_with(Progress { ..true_progress(), crashes }, credits)
    == if crashes == 2 { "none" } else { "the moves in the log don't add up to its totals" }
}

test "verifying finds material that's lost or gained" {
  root = each(some(Entry.uncut(model.box(0, 0, 0, 2, 2, each(7, 9)))), none)
  expect problem_with(Progress { ..true_progress(), root })
    == "the removed and remaining volumes don't add up to the original"
}

test "verifying finds a cut into protected material that no move is blamed for" {
  create_workpiece()
  var history = open_to_add()
  history.record([Credit { line: 3, cells: 8, protected: 0 }], 7, rest())
  expect Workpiece.open("w").verify() fails Damaged {
    problem: "the protected cells that were removed and that remain don't add up to the stock's",
  }
}

test "verifying finds an uncut part whose volume isn't that of its box" {
  root = Entry { ..rest(), bounds: model.box(0, 0, 0, 2, 2, each(7, 9)) }
  expect problem_with(Progress { ..true_progress(), root })
    == "an uncut part of the block isn't what the index says it is"
}

test "verifying finds a part of the floor that's counted in place of another" {
  create_workpiece()
  pages = PageFile { file: io.open_to_write("w/block.pages"), page_size: 256 }
  var slots = Slots.new(), history = open_to_add()
  front = Entry.uncut(model.box(0, 0, 0, 2, 1, 8))
  history.record(two_credits(), 7, index.store_root([front, front], pages, edit slots))
  expect Workpiece.open("w").verify() fails Damaged {
    problem: "two pages cover the same part of the floor",
  }
}

test "verifying finds a page that the index counts twice" {
  create_workpiece()
  pages = PageFile { file: io.open_to_write("w/block.pages"), page_size: 256 }
  var slots = Slots.new(), history = open_to_add()
  part = packing.pack(Page.uncut(model.box(0, 0, 0, 2, 1, 8), []), 256)[0]
  leaf = Entry {
    bounds: part.bounds,
    cells: 16,
    content: :leaf(pages.write(part.bytes, edit slots)),
  }

  history.record(two_credits(), 7, index.store_root([leaf, leaf], pages, edit slots))
  expect Workpiece.open("w").verify() fails Damaged { problem: "two pages share slot 0" }
}

// An uncut part or a stored page, which is usually a post that stands in the block.
fn random_part(edit rng: random.Rng, pages: PageFile, edit slots: Slots) -> Entry {
  (x, y) = (rng.below(12), rng.below(12))
  (low, high) = if rng.below(10) == 0 { (rng.below(6), 6 + rng.below(6)) } else { (0, 5) }
  bounds = model.box(x, y, low, x + 1 + rng.below(2), y + 1 + rng.below(2), high)
  if rng.below(2) == 0 { return Entry.uncut(bounds) }
  index.store_pages(packing.pack(Page.uncut(bounds, []), 256), pages, edit slots)[0]
}

fn stands_in(part: Bounds, block: Bounds) -> Bool {
  part.z.low == 0
    and part.x.high <= block.x.high
    and part.y.high <= block.y.high
    and part.z.high <= block.z.high
}

test "verifying accepts just the indexes whose parts stand side by side in the block" (seed: u64) {
  stock = Stock { block: model.box(0, 0, 0, 12, 12, 10), protected: [] }
  workpiece.create("w", Setup { stock, page_size: 256 })
  pages = PageFile { file: io.open_to_write("w/block.pages"), page_size: 256 }
  var rng = random.new(seed), slots = Slots.new(), history = open_to_add()
  parts = List.filled_by(1 + rng.below(10), _ => random_part(edit rng, pages, edit slots))

  var level = copy parts
  while level.size > 1 {
    level =
      level.chunks(2 + rng.below(2)).list().flat_map(group => index.store(group, pages, edit slots))
  }

  history.record([Credit { line: 1, cells: 1440 - level[0].cells, protected: 0 }], 7, level[0])
  is_sound = parts.all(part => {
    stands_in(part.bounds, stock.block)
      and parts.count(other => other.bounds.overlaps(part.bounds)) == 1
  })

  if is_sound {
    expect Workpiece.open("w").verify() succeeds
  } else {
    expect Workpiece.open("w").verify() fails Damaged { .. }
  }
}

test "verifying accepts just the true number of protected cells" (seed: u64) {
  var rng = random.new(seed)
  block = model.box(0, 0, 0, 1 + rng.below(50), 1 + rng.below(50), 1 + rng.below(12))
  protected = List.filled_by(rng.below(8), _ => model.random_box(edit rng, block))
  workpiece.create("w", Setup { stock: Stock { block, protected }, page_size: 256 })
  pages = PageFile { file: io.open_to_write("w/block.pages"), page_size: 256 }
  var slots = Slots.new(), history = open_to_add()
  moves = List.filled_by(1 + rng.below(3), _ => model.random_move(edit rng, -4, 20, 40))
  outcome = batch.cut(history.progress.root, moves, protected, pages, edit slots)

  var credits = outcome.effects.map(effect => Credit {
    line: 1,
    cells: effect.removed.cells,
    protected: effect.removed.protected,
  })

  error = each(0, -1, 1)
  credits[0].protected += error
  history.record(credits, 7, outcome.root)
  if error == 0 {
    expect Workpiece.open("w").verify() succeeds
  } else {
    expect Workpiece.open("w").verify() fails Damaged { .. }
  }
}
