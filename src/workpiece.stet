// A workpiece is a folder with a log and a file of pages. A job holds the folder's lock, and
// whoever reads pages shares it, since a job reuses their slots.
import io
import ./column { Column }
import ./history { History, Setup }
import ./page_file { PageFile }
import ./space { Position }

pub table Refusal | message: Str {
  missing         | "there's no workpiece in that folder"
  exists          | "that folder already has a workpiece"
  busy            | "the workpiece is busy with another command"
  outside_floor   | "that point is outside the block"
}

fn log_path(folder: Path) -> Path { "{folder}/block.log" }

fn pages_path(folder: Path) -> Path { "{folder}/block.pages" }

fn lock_folder(folder: Path, shared: Bool) -> io.Lock {
  io.lock("{folder}/", 0s, shared) catch io.Error { reason: :busy, .. } { fail Refusal.busy }
}

fn check_exists(folder: Path) {
  if not io.exists(log_path(folder)) { fail Refusal.missing }
}

// The log comes last, since it's what makes the folder a workpiece.
pub fn create(folder: Path, setup: Setup) {
  io.make_folders(folder)
  _ = io.open_to_write(pages_path(folder))
  history.create(log_path(folder), setup) catch io.Error { reason: :exists, .. } {
    fail Refusal.exists
  }
}

// Reads just the log, which is safe while a job runs.
pub fn read_history(folder: Path) -> History {
  check_exists(folder)
  History.open(io.open(log_path(folder)))
}

// A workpiece that's open for reading.
pub type Workpiece { history: History, pages: PageFile, lock: io.Lock }

pub fn Workpiece.open(folder: Path) -> Workpiece {
  check_exists(folder)
  lock = lock_folder(folder, shared: true)
  history = History.open(io.open(log_path(folder)))
  pages = PageFile { file: io.open(pages_path(folder)), page_size: history.setup.page_size }
  Workpiece { history, pages, lock }
}

pub fn Workpiece.column(self, x: Position, y: Position) -> Column {
  stock = @history.setup.stock
  if not stock.block.area().has(x, y) { fail Refusal.outside_floor }
  root = @history.progress.root else return Column.new()
  root.find_column(x, y, @pages, stock) else Column.new()
}
