// Making a workpiece, and reading one. It's a folder with a log and a file of pages. Whoever
// changes it holds the folder's lock, and whoever reads pages shares that, since a change reuses
// their slots.
import io
import ./column { Column, Volume }
import ./damage { Damaged }
import ./history { History, Setup }
import ./home { Home }
import ./index
import ./log_file
import ./page_file { PageFile, Slots }
import ./refusal { Refusal }
import ./space { Position }

const pages_name = "block.pages"

// Whether the folder has anything that a new workpiece would write over.
fn has_contents(home: Home) -> Bool {
  log_file.has_contents(home) or (home.size_of(pages_name) else 0) > 0
}

// A workpiece that has lost its log's end is still there, though it's damaged.
pub fn find(folder: Path, is_read_only: Bool) -> Home {
  home = Home.open(folder, is_read_only) else fail Refusal.missing
  if not log_file.exists(home) and not has_contents(home) { fail Refusal.missing }
  home
}

// The log comes last, since it's what makes the folder a workpiece.
pub fn create(folder: Path, setup: Setup) {
  // A log is made only once the folder has been found to have nothing to lose.
  claim before log_file.create(_, _) {
    last log_file.exists returned false and last has_contents returned false
  }

  home = Home.create(folder)
  _lock = home.lock(shared: false)
  if log_file.exists(home) { fail Refusal.exists }
  if has_contents(home) { fail Refusal.in_the_way }
  home.make_file(pages_name)
  history.create(home, setup)
}

// Reads just the log, which is safe while a job runs.
pub fn read_history(folder: Path) -> History { History.open(find(folder, is_read_only: true)) }

pub fn open_pages(history: History, to_write: Bool = false) -> PageFile {
  file = history.home().open_file(pages_name, to_write)
  PageFile { file, page_size: history.setup.page_size }
}

// A workpiece that's open for reading. Its lock keeps out writers, but not other readers.
pub type Workpiece { history: History, pages: PageFile, lock: io.Lock }

pub fn Workpiece.open(folder: Path) -> Workpiece {
  home = find(folder, is_read_only: true)
  lock = home.lock(shared: true)
  history = History.open(home)
  pages = open_pages(history)
  Workpiece { history, pages, lock }
}

pub fn Workpiece.column(self, x: Position, y: Position) -> Column {
  stock = @history.setup.stock
  if not stock.block.area().has(x, y) { fail Refusal.outside_floor }
  root = @history.progress.root else return Column.new()
  root.find_column(x, y, @pages, stock) else Column.new()
}

// Recounts the material in every page and the credit and the crash of every move.
pub fn Workpiece.verify(self) {
  (stock, progress) = (@history.setup.stock, @history.progress)
  var protected_in_pages = 0
  if progress.root is some(root) {
    var slots = Slots.new()
    root.reserve_slots(@pages, edit slots)  // This fails if two pages share a slot.
    protected_in_pages = root.verify(@pages)
    if not stock.block.encloses(root.bounds) {
      fail Damaged { problem: "the index reaches outside the block" }
    }
  }

  var moves = 0, crashes = 0, removed = Volume {}
  @history.each_credit((number, credit) => {
    moves = number
    if credit.crash is not none { crashes += 1 }
    removed.add(credit.volume())
  })

  if moves != progress.moves or crashes != progress.crashes or removed != progress.removed {
    fail Damaged { problem: "the moves in the log don't add up to its totals" }
  }

  if removed.cells + progress.remaining() != stock.cells() {
    fail Damaged { problem: "the removed and remaining volumes don't add up to the original" }
  }

  began_with = index.protected_in_cut_pages(stock.block, stock.protected, progress.root, @pages)
  if removed.protected + protected_in_pages != began_with {
    fail Damaged {
      problem: "the protected cells that were removed and that remain don't add up to the stock's",
    }
  }
}
