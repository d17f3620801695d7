// A workpiece with no log, for tests that work on its index and pages directly.
import io
import ./batch { Effect }
import ./column { Column }
import ./index { Entry }
import ./page_file { PageFile, Slots }
import ./space { Bounds }
import ./stock { Stock }
import ./sweep { Move }

// Its pages are small, so that they overflow often.
const page_size = 256

pub data Bench { stock: Stock, root: Entry?, pages: PageFile, slots: Slots }

pub fn Bench.new(block: Bounds, protected: [Bounds] = []) -> Bench {
  pages = PageFile { file: io.open_to_write("pages"), page_size }
  Bench { stock: Stock { block, protected }, root: Entry.uncut(block), pages, slots: Slots.new() }
}

// Cuts the moves as one batch.
pub fn Bench.effects_of(edit self, moves: [Move]) -> List<Effect> {
  outcome = batch.cut(@root, moves, @stock.protected, @pages, edit @slots)
  @root = outcome.root
  @slots.recycle()
  outcome.effects
}

pub fn Bench.column(self, x: Int, y: Int) -> Column {
  root = @root else return Column.new()
  root.find_column(x, y, @pages, @stock) else Column.new()
}

// The slots that are taken have to be just those that the index reaches.
pub fn Bench.check_slots(self) {
  var reached = Slots.new()
  if @root is some(root) { root.reserve_slots(@pages, edit reached) }
  count = @pages.file.size() / page_size + 1
  expect free_slots(@slots, count) == free_slots(reached, count)
}

// The slots that the next pages would go to.
fn free_slots(take slots: Slots, count: Int) -> List<u32> {
  scratch = PageFile { file: io.open_to_write("scratch"), page_size }
  scratch.write(List.filled(page_size * count, u8(0)), edit slots).slots
}
