// A workpiece is a folder with a log and a file of pages. Whoever changes it holds the folder's
// lock, and whoever reads pages shares that, since a change reuses their slots.
import io
import ./batch
import ./column { Column, Volume }
import ./damage { Damaged }
import ./history { Credit, History, Progress, Setup }
import ./home { Home }
import ./index
import ./job { Job }
import ./log_file
import ./page_file { PageFile, Slots }
import ./protection
import ./refusal { Refusal }
import ./space { Bounds, Position }
import ./stock { Stock }
import ./sweep { Move }

const pages_name = "block.pages"

fn lock_folder(home: Home, shared: Bool) -> io.Lock {
  home.lock(shared) catch io.Error { reason: :busy, .. } { fail Refusal.busy }
}

// Whether the folder has anything that a new workpiece would write over.
fn has_contents(home: Home) -> Bool {
  log_file.has_contents(home) or (home.size_of(pages_name) else 0) > 0
}

// A workpiece that has lost its log's end is still there, though it's damaged.
fn find(folder: Path, is_read_only: Bool) -> Home {
  home = Home.open(folder, is_read_only) else fail Refusal.missing
  if not log_file.exists(home) and not has_contents(home) { fail Refusal.missing }
  home
}

// The log comes last, since it's what makes the folder a workpiece.
pub fn create(folder: Path, setup: Setup) {
  // A log is made only once the folder has been found to have nothing to lose.
  claim before log_file.create(_, _) {
    last log_file.exists returned false and last has_contents returned false
  }

  home = Home.create(folder)
  _lock = lock_folder(home, shared: false)
  if log_file.exists(home) { fail Refusal.exists }
  if has_contents(home) { fail Refusal.in_the_way }
  home.make_file(pages_name)
  history.create(home, setup)
}

// Reads just the log, which is safe while a job runs.
pub fn read_history(folder: Path) -> History { History.open(find(folder, is_read_only: true)) }

// The lock is on the folder, so it doesn't protect a workpiece that shares these files.
fn refuse_hard_links(history: History, pages: PageFile) {
  if history.has_other_hard_link() or home.has_other_hard_link(pages.file) {
    fail Refusal.hard_linked
  }
}

// A workpiece that's open for reading.
pub type Workpiece { history: History, pages: PageFile, lock: io.Lock }

pub fn Workpiece.open(folder: Path, shared: Bool = true) -> Workpiece {
  home = find(folder, is_read_only: shared)
  lock = lock_folder(home, shared)
  history = History.open(home)
  file = history.home().open_file(pages_name)
  pages = PageFile { file, page_size: history.setup.page_size }
  if not shared { refuse_hard_links(history, pages) }
  Workpiece { history, pages, lock }
}

pub fn Workpiece.column(self, x: Position, y: Position) -> Column {
  stock = @history.setup.stock
  if not stock.block.area().has(x, y) { fail Refusal.outside_floor }
  root = @history.progress.root else return Column.new()
  root.find_column(x, y, @pages, stock) else Column.new()
}

// Recounts the material in every page and the credit and the crash of every move.
pub fn Workpiece.verify(self) {
  (stock, progress) = (@history.setup.stock, @history.progress)
  var protected_in_pages = 0
  if progress.root is some(root) {
    var slots = Slots.new()
    root.reserve_slots(@pages, edit slots)  // This fails if two pages share a slot.
    protected_in_pages = root.verify(@pages)
    if not stock.block.encloses(root.bounds) {
      fail Damaged { problem: "the index reaches outside the block" }
    }
  }

  var moves = 0, crashes = 0, removed = Volume {}
  @history.each_credit((number, credit) => {
    moves = number
    if credit.crash is not none { crashes += 1 }
    removed.add(credit.volume())
  })

  if moves != progress.moves or crashes != progress.crashes or removed != progress.removed {
    fail Damaged { problem: "the moves in the log don't add up to its totals" }
  }

  if removed.cells + progress.remaining() != stock.cells() {
    fail Damaged { problem: "the removed and remaining volumes don't add up to the original" }
  }

  began_with = index.protected_in_cut_pages(stock.block, stock.protected, progress.root, @pages)
  if removed.protected + protected_in_pages != began_with {
    fail Damaged {
      problem: "the protected cells that were removed and that remain don't add up to the stock's",
    }
  }
}

// A workpiece that's open for cutting or protecting. After a failure it has to be opened again.
type Cutter { history: History, pages: PageFile, slots: Slots, lock: io.Lock }

fn Cutter.open(folder: Path) -> Cutter { Cutter.take_over(Workpiece.open(folder, shared: false)) }

// Clears away what an unfinished change has left. The workpiece's lock mustn't be a shared one.
fn Cutter.take_over(take workpiece: Workpiece) -> Cutter {
  var history = take workpiece.history
  history.recover()
  file = history.home().open_file(pages_name, to_write: true)
  pages = PageFile { file, page_size: history.setup.page_size }

  // Free slots aren't recorded. They're all that the logged index doesn't reach, so whatever an
  // unfinished batch wrote is free again.
  var slots = Slots.new()
  if history.progress.root is some(root) { root.reserve_slots(pages, edit slots) }
  pages.trim(slots)
  Cutter { history, pages, slots, lock: take workpiece.lock }
}

// Moves that have been read and not yet cut, with the line of each.
type Pending { moves: List<Move> = [], lines: List<Int> = [] }

fn Cutter.commit(edit self, pending: Pending, job: Job) {
  // The moves have all been read by now, and none is cut unless the job is still as it was opened.
  claim before batch.cut(_, _, _, _, _) { Job.check_unchanged(self: job) returned _ }

  // A batch is logged only once its pages are on the disk, and the slots of the pages that it
  // replaced are reused only once it's logged.
  claim before History.record(_, _, _, _) {
    batch.cut returned _ and after batch.cut(_, _, _, _, _) returned _ {
      io.File.sync(self: (old @pages).file) returned _
    }
  }

  claim before Slots.recycle(_) { History.record returned _ }

  // The batch starts from the logged model, and what's logged is its outcome, move by move.
  claim before batch.cut(root, moves, boxes, _, _) {
    root == (old @history).progress.root
      and moves == pending.moves
      and boxes == (old @history).setup.stock.protected
  }

  claim before History.record(_, logged, hash, root) {
    last batch.cut returned done
      and root == done.root
      and hash == job.hash
      and logged.size == done.credits.size
      and every at, credit in logged {
        credit.volume() == done.credits[at].removed
          and credit.crash?.value == done.credits[at].crash()
          and pending.lines.get(at) == credit.line
      }
  }

  // No batch is left unlogged, and none keeps the slots that it replaced.
  claim if succeeds and not pending.moves.is_empty() { Slots.recycle returned _ }

  if pending.moves.is_empty() { return }
  job.check_unchanged()

  // A copy that was linked during the last batch needs the slots that this one would reuse.
  refuse_hard_links(@history, @pages)
  protected = @history.setup.stock.protected
  outcome = batch.cut(@history.progress.root, pending.moves, protected, @pages, edit @slots)
  @pages.file.sync()
  credits = List.filled_by(pending.moves.size, at => {
    Credit {
      line: pending.lines[at],
      cells: outcome.credits[at].removed.cells,
      protected: outcome.credits[at].removed.protected,
      crash: outcome.credits[at].crash().map(crash => Box.of(crash)),
    }
  })

  @history.record(credits, job.hash, outcome.root)
  @slots.recycle()
}

// Reads past the moves that have been cut already, and refuses a job that begins with others.
fn skip_cut_moves(edit job: Job, progress: Progress) {
  require job.moves == 0
  claim if succeeds {
    job.moves == progress.moves and job.hash == progress.job_hash
  }

  while job.moves < progress.moves { _ = job.next_move() else fail Refusal.other_job }
  if job.hash != progress.job_hash { fail Refusal.other_job }
}

spec fn job_matches_log() -> Bool {
  any Cutter.open(_) returned cutter {
    skip_cut_moves(progress: cutter.history.progress) returned _
  }
}

// Cuts the moves of the job that haven't been cut yet, up to move number `through`.
pub fn cut(folder: Path, job_file: Path, batch_size: Int, through: Size?) -> History {
  require batch_size >= 1

  // Whatever the options, no move is cut and no totals are given until the job has been checked.
  claim before Cutter.commit(_, _, _) { job_matches_log() }
  claim if succeeds { job_matches_log() }

  // Totals are given only if the job is found unchanged after its last batch.
  claim if succeeds {
    after cut_job(_, _, _, _) returned _ { Job.check_unchanged returned _ }
  }

  var job = Job.open(job_file)
  history = cut_job(folder, edit job, batch_size, through) catch e {
    // A change may be the cause, as it is of a bad line that neither version has.
    job.check_unchanged()
    fail e
  }

  job.check_unchanged()
  history
}

// If a line can't be read, the moves before it are cut first, so that the result doesn't depend on
// the batch size.
fn cut_job(folder: Path, edit job: Job, batch_size: Int, through: Size?) -> History {
  var cutter = Cutter.open(folder)
  skip_cut_moves(edit job, cutter.history.progress)
  var pending = Pending {}
  while through is not some(last) or job.moves < last {
    move = (job.next_move() catch e {
      cutter.commit(pending, job)
      fail e
    }) else break

    pending.moves.push(move)
    pending.lines.push(job.line())
    if pending.moves.size == batch_size { cutter.commit(replace(edit pending, Pending {}), job) }
  }

  cutter.commit(pending, job)
  take cutter.history
}

// Adds a protected box, unless a move has removed waste from it. That would have been a cut into
// protected material, and the log doesn't have the moves, so it couldn't say which to blame.
pub fn protect(folder: Path, corners: [Int]) {
  // Nothing is touched until the box has been found to have lost no waste, under the lock.
  claim before Cutter.take_over(_) {
    Workpiece.open(shared: false) returned _ and last protection.removed_waste returned 0
  }

  // The box that's added is the one that was given, and that was checked.
  claim before Cutter.commit_box(_, added) {
    Stock.box_between(corners: corners) returned added
      and protection.removed_waste(box: added) returned 0
  }

  claim if succeeds { Cutter.commit_box returned _ }

  workpiece = Workpiece.open(folder, shared: false)
  (stock, root) = (workpiece.history.setup.stock, workpiece.history.progress.root)
  box = stock.box_between(corners)
  if protection.removed_waste(root, box, stock, workpiece.pages) != 0 { fail Refusal.box_is_cut }

  var cutter = Cutter.take_over(workpiece)
  cutter.commit_box(box)
}

fn Cutter.commit_box(edit self, box: Bounds) {
  // As with a batch, the pages are on the disk before they're logged, and no slot is reused before.
  claim before History.record_box(_, _, _) {
    after protection.add_box(_, _, _, _) returned _ {
      io.File.sync(self: (old @pages).file) returned _
    }
  }

  claim before Slots.recycle(_) { History.record_box returned _ }

  // The box is added to the logged model, and is logged with the outcome.
  claim before protection.add_box(root, added, _, _) {
    root == (old @history).progress.root and added == box
  }

  claim before History.record_box(_, logged, root) {
    logged == box and last protection.add_box returned new_root and root == new_root
  }

  claim if succeeds { History.record_box returned _ }

  root = protection.add_box(@history.progress.root, box, @pages, edit @slots)
  @pages.file.sync()
  @history.record_box(box, root)
  @slots.recycle()
}
