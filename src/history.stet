// What a workpiece's log says: how the block began, which boxes have been protected since, and how
// far its job has come. A batch or a box takes effect at the moment that its record is logged.
import bytes { Bytes }
import ./column { Volume }
import ./crash { Crash }
import ./damage { Damaged }
import ./home { Home }
import ./index { Entry }
import ./log_file { LogFile }
import ./page_file { PageSize }
import ./space { Bounds }
import ./stock { Stock }

pub data Setup { stock: Stock, page_size: PageSize }

// The state after the job's first `moves` moves.
pub data Progress {
  moves: Size = 0,
  job_hash: u64 = 0,  // The hash of those moves.
  removed: Volume = Volume {},
  crashes: Size = 0,  // How many of those moves crashed.
  root: Entry?,
}

pub fn Progress.remaining(self) -> Int { @root?.cells else 0 }

// The two sides are counted separately: one by the cuts, and the other from what the pages hold.
fn Progress.check_volumes(self, stock: Stock) {
  if @removed.cells + @remaining() != stock.cells() {
    panic("the removed and remaining volumes don't add up to the original")
  }
}

// What one move removed, its crash if it had one, and the line of the job that it was on.
pub data Credit { line: Int, cells: Int, protected: Int, crash: Box<Crash>? = none }

pub fn Credit.volume(self) -> Volume { Volume { cells: @cells, protected: @protected } }

type Record = created(Setup) | batch(Progress, List<Credit>) | protected(Bounds, root: Entry?)

Record is Bytes { is_saved = true }

// The stock in `setup` has the boxes that were added later too.
pub type History { pub readonly setup: Setup, pub readonly progress: Progress, log: LogFile }

pub fn create(home: Home, setup: Setup) {
  log_file.create(home, bytes.encode(Record.created(setup)))
}

fn decode(record: [u8]) -> Record {
  bytes.try_decode<Record>(record) else fail Damaged { problem: "the log has an unknown record" }
}

pub fn History.open(take home: Home) -> History {
  var state: (Setup, Progress)? = none
  log = LogFile.open(home)
  log.each_record(record => match decode(record) {
    :created(setup) => state = (setup, Progress { root: Entry.uncut(setup.stock.block) })
    :batch(progress, _) => if edit state is some(started) { started.1 = progress }
    :protected(box, root) => if edit state is some(started) {
      started.0.stock.protected.push(box)
      started.1.root = root
    }
  })

  (setup, progress) = state else fail Damaged { problem: "the log doesn't describe a block" }
  History { setup, progress, log }
}

pub fn History.home(self) -> read Home { @log.home }

// Passes on each move's number, from 1, and its credit.
pub fn History.each_credit<E>(self, visit: fn(Int, Credit) fails E) {
  var number = 0
  @log.each_record(record => if decode(record) is :batch(_, credits) {
    for credit in credits {
      number += 1
      visit(number, credit)
    }
  })
}

pub fn History.has_other_hard_link(self) -> Bool { @log.has_other_hard_link() }

// Call this before logging anything, and before writing any page.
pub fn History.recover(edit self) { @log.recover() }

// Logs a batch, whose pages have to be durable already.
pub fn History.record(edit self, credits: [Credit], job_hash: u64, root: Entry?) {
  spec was = old @progress
  spec cells = was.removed.cells + credits.sum(credit => credit.cells)
  spec protected = was.removed.protected + credits.sum(credit => credit.protected)
  claim if succeeds { LogFile.append returned _ }

  // Nothing is logged unless the removed and remaining volumes add up to the original.
  claim before LogFile.append(_, _) { cells + (root?.cells else 0) == (old @setup).stock.cells() }

  // What's logged is these credits, and totals that count each of them once.
  claim if succeeds {
    @progress.moves == was.moves + credits.size
      and @progress.removed.cells == cells
      and @progress.removed.protected == protected
      and @progress.crashes == was.crashes + credits.count(credit => credit.crash is not none)
      and @progress.job_hash == job_hash
      and @progress.root == root
      and every LogFile.append(_, record) returned _done {
        record == bytes.encode(Record.batch(@progress, credits))
      }
  }

  var progress = Progress { ..@progress, moves: @progress.moves + credits.size, job_hash, root }
  for credit in credits { progress.removed.add(credit.volume()) }
  progress.crashes += credits.count(credit => credit.crash is not none)
  progress.check_volumes(@setup.stock)
  @log.append(bytes.encode(Record.batch(progress, credits)))
  @progress = progress
}

// Logs another protected box, and the root whose pages have it. They have to be durable already.
pub fn History.record_box(edit self, box: Bounds, root: Entry?) {
  claim if succeeds { LogFile.append returned _ }

  // Nothing is logged unless the removed and remaining volumes add up to the original.
  claim before LogFile.append(_, _) {
    (old @progress).removed.cells + (root?.cells else 0) == (old @setup).stock.cells()
  }

  // The box and its root are in one record, and the job keeps its place and its totals.
  claim if succeeds {
    @setup.stock.protected == (old @setup).stock.protected + [box]
      and @progress == Progress { ..old @progress, root }
      and every LogFile.append(_, record) returned _done {
        record == bytes.encode(Record.protected(box, root))
      }
  }

  progress = Progress { ..@progress, root }
  progress.check_volumes(@setup.stock)
  @log.append(bytes.encode(Record.protected(box, root)))
  @setup.stock.protected.push(box)
  @progress = progress
}
