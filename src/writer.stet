// Changing a workpiece, by cutting a job or by protecting a box.
import io
import ./batch
import ./history { Credit, History, Progress }
import ./home { Home }
import ./job { Job }
import ./page_file { PageFile, Slots }
import ./protection
import ./refusal { Refusal }
import ./space { Bounds }
import ./stock { Stock }
import ./sweep { Move }
import ./workpiece

// A workpiece that no other command is using, and whose files are still as they were found. So a
// command that's refused at this stage has changed nothing.
type Reserved { history: History, pages: PageFile, lock: io.Lock }

fn Reserved.open(folder: Path) -> Reserved {
  // The lock isn't a shared one.
  claim if succeeds { Home.lock(shared: false) returned _ }

  found = workpiece.find(folder, is_read_only: false)
  lock = found.lock(shared: false)
  history = History.open(found)
  pages = workpiece.open_pages(history)
  refuse_hard_links(history, pages)
  Reserved { history, pages, lock }
}

// The lock is on the folder, so it doesn't protect a workpiece that shares these files.
fn refuse_hard_links(history: History, pages: PageFile) {
  if history.has_other_hard_link() or home.has_other_hard_link(pages.file) {
    fail Refusal.hard_linked
  }
}

// A workpiece that's open for cutting or protecting. After a failure it has to be opened again.
type Writer { history: History, pages: PageFile, slots: Slots, lock: io.Lock }

fn Writer.open(folder: Path) -> Writer { Writer.take_over(Reserved.open(folder)) }

// Clears away what an unfinished change has left.
fn Writer.take_over(take reserved: Reserved) -> Writer {
  var history = take reserved.history
  history.recover()
  pages = workpiece.open_pages(history, to_write: true)

  // Free slots aren't recorded. They're all that the logged index doesn't reach, so whatever an
  // unfinished batch wrote is free again.
  var slots = Slots.new()
  if history.progress.root is some(root) { root.reserve_slots(pages, edit slots) }
  pages.trim(slots)
  Writer { history, pages, slots, lock: take reserved.lock }
}

// Moves that have been read and not yet cut, with the line of each.
type Pending { moves: List<Move> = [], lines: List<Int> = [] }

fn Writer.commit(edit self, pending: Pending, job: Job) {
  // The moves have all been read by now, and none is cut unless the job is still as it was opened.
  claim before batch.cut(_, _, _, _, _) { Job.check_unchanged(self: job) returned _ }

  // A batch is logged only once its pages are on the disk, and the slots of the pages that it
  // replaced are reused only once it's logged.
  claim before History.record(_, _, _, _) {
    batch.cut returned _ and after batch.cut(_, _, _, _, _) returned _ {
      io.File.sync(self: (old @pages).file) returned _
    }
  }

  claim before Slots.recycle(_) { History.record returned _ }

  // The batch starts from the logged model, and what's logged is its outcome, move by move.
  claim before batch.cut(root, moves, boxes, _, _) {
    root == (old @history).progress.root
      and moves == pending.moves
      and boxes == (old @history).setup.stock.protected
  }

  claim before History.record(_, logged, hash, root) {
    last batch.cut returned done
      and root == done.root
      and hash == job.hash
      and logged.size == done.effects.size
      and every at, credit in logged {
        credit.volume() == done.effects[at].removed
          and credit.crash?.value == done.effects[at].crash()
          and pending.lines.get(at) == credit.line
      }
  }

  // No batch is left unlogged, and none keeps the slots that it replaced.
  claim if succeeds and not pending.moves.is_empty() { Slots.recycle returned _ }

  if pending.moves.is_empty() { return }
  job.check_unchanged()

  // A copy that was linked during the last batch needs the slots that this one would reuse.
  refuse_hard_links(@history, @pages)
  protected = @history.setup.stock.protected
  outcome = batch.cut(@history.progress.root, pending.moves, protected, @pages, edit @slots)
  @pages.file.sync()
  credits = List.filled_by(pending.moves.size, at => {
    Credit {
      line: pending.lines[at],
      cells: outcome.effects[at].removed.cells,
      protected: outcome.effects[at].removed.protected,
      crash: outcome.effects[at].crash().map(crash => Box.of(crash)),
    }
  })

  @history.record(credits, job.hash, outcome.root)
  @slots.recycle()
}

// Reads past the moves that have been cut already, and refuses a job that begins with others.
fn skip_cut_moves(edit job: Job, progress: Progress) {
  require job.moves == 0
  claim if succeeds {
    job.moves == progress.moves and job.hash == progress.job_hash
  }

  while job.moves < progress.moves { _ = job.next_move() else fail Refusal.other_job }
  if job.hash != progress.job_hash { fail Refusal.other_job }
}

spec fn job_matches_log() -> Bool {
  any Writer.open(_) returned writer {
    skip_cut_moves(progress: writer.history.progress) returned _
  }
}

// Cuts the moves of the job that haven't been cut yet, up to move number `through`.
pub fn cut(folder: Path, job_file: Path, batch_size: Int, through: Size?) -> History {
  require batch_size >= 1

  // Whatever the options, no move is cut and no totals are given until the job has been checked.
  claim before Writer.commit(_, _, _) { job_matches_log() }
  claim if succeeds { job_matches_log() }

  // Totals are given only if the job is found unchanged after its last batch.
  claim if succeeds {
    after cut_job(_, _, _, _) returned _ { Job.check_unchanged returned _ }
  }

  var job = Job.open(job_file)
  history = cut_job(folder, edit job, batch_size, through) catch e {
    // A change may be the cause, as it is of a bad line that neither version has.
    job.check_unchanged()
    fail e
  }

  job.check_unchanged()
  history
}

// If a line can't be read, the moves before it are cut first, so that the result doesn't depend on
// the batch size.
fn cut_job(folder: Path, edit job: Job, batch_size: Int, through: Size?) -> History {
  var writer = Writer.open(folder)
  skip_cut_moves(edit job, writer.history.progress)
  var pending = Pending {}
  while through is not some(last) or job.moves < last {
    move = (job.next_move() catch e {
      writer.commit(pending, job)
      fail e
    }) else break

    pending.moves.push(move)
    pending.lines.push(job.line())
    if pending.moves.size == batch_size { writer.commit(replace(edit pending, Pending {}), job) }
  }

  writer.commit(pending, job)
  take writer.history
}

// Adds a protected box, unless a move has removed waste from it. That would have been a cut into
// protected material, and the log doesn't have the moves, so it couldn't say which to blame.
pub fn protect(folder: Path, corners: [Int]) {
  // Nothing is touched until the box has been found to have lost no waste, under the lock.
  claim before Writer.take_over(_) {
    Reserved.open returned _ and last protection.removed_waste returned 0
  }

  // The box that's added is the one that was given, and that was checked.
  claim before Writer.commit_box(_, added) {
    Stock.box_between(corners: corners) returned added
      and protection.removed_waste(box: added) returned 0
  }

  claim if succeeds { Writer.commit_box returned _ }

  reserved = Reserved.open(folder)
  (stock, root) = (reserved.history.setup.stock, reserved.history.progress.root)
  box = stock.box_between(corners)
  if protection.removed_waste(root, box, stock, reserved.pages) != 0 { fail Refusal.box_is_cut }

  var writer = Writer.take_over(reserved)
  writer.commit_box(box)
}

fn Writer.commit_box(edit self, box: Bounds) {
  // As with a batch, the pages are on the disk before they're logged, and no slot is reused before.
  claim before History.record_box(_, _, _) {
    after protection.add_box(_, _, _, _) returned _ {
      io.File.sync(self: (old @pages).file) returned _
    }
  }

  claim before Slots.recycle(_) { History.record_box returned _ }

  // The box is added to the logged model, and is logged with the outcome.
  claim before protection.add_box(root, added, _, _) {
    root == (old @history).progress.root and added == box
  }

  claim before History.record_box(_, logged, root) {
    logged == box and last protection.add_box returned new_root and root == new_root
  }

  claim if succeeds { History.record_box returned _ }

  root = protection.add_box(@history.progress.root, box, @pages, edit @slots)
  @pages.file.sync()
  @history.record_box(box, root)
  @slots.recycle()
}
