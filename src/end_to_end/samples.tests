// The stocks and jobs that the tests in this folder start from.
import ../space { Bounds }
import ../sweep { Move }

// A stock and a job that tests start from, with `moves_cut` of the job's moves cut already.
pub data Sample {
  stock: Text,
  cells: Int,
  job: Text,
  page_size: Int = 256,
  moves_cut: Int = 0,
  cells_cut: Int = 0,
}

// What `status` and `cut` print for a workpiece of this stock.
pub fn Sample.status(self, moves: Int, removed: Int, protected: Int, crashes: Int = 0) -> Text {
  "moves {moves}\noriginal {@cells}\nremoved {removed}\nremaining {@cells - removed}\n"
    + "protected-removed {protected}\n{if crashes > 0 { "crashes {crashes}\n" } else { "" }}"
}

// A slot of 4 x 40 x 4 cells, an undercut of 6 x 30 x 2 that crosses it, and a move in the air.
const slots_job = """
  tool 4 20
  place -5 15 6
  move 45 15 6
  tool 6 2
  place 20 -5 5
  move 20 35 5
  move 20 35 30

  """

pub const plate = Sample {
  stock: "block 40 30 10\nprotect 10 10 0 30 20 4\n",
  cells: 12_000,
  job: slots_job,
}

// Each move cuts the same pages again, so later batches reuse the slots of earlier ones. The second
// and the last two crash.
pub const layers_job = """
  tool 30 20
  place 20 15 10
  move 20 15 9
  rapid 22 15 8
  move 18 15 7
  tool 30 2
  holder 34 5
  move 20 17 6
  move 20 13 5

  """

// Two moves that pass well above the protected box, and two more that gouge it.
pub const safe_job = "tool 4 20\nplace -5 15 11\nmove 10 15 11\nmove 20 15 11\n"

pub const gouging_job = "{safe_job}move 20 15 3\nmove 20 35 3\n"

pub const tall = Sample {
  stock: "block 40 30 20\nprotect 10 10 0 30 20 4\n",
  cells: 24_000,
  job: safe_job,
  page_size: 4096,
}

// Six moves that are safe, five in which the chuck hits the block, and a rapid up through its
// floor.
const crash_job = """
  tool 4 6
  holder 4 3
  holder 12 10
  place 10 15 30
  rapid 10 15 20
  move 10 15 14
  move 20 15 14
  move 20 15 20
  rapid 24 6 20
  move 24 6 11
  move 24 15 11
  move 24 15 10
  move 24 15 10
  move 24 10 11
  rapid 24 10 30
  place -5 25 -2
  tool 2 5
  rapid 3 25 -2

  """

// The safe moves have been cut.
pub const crashing = Sample {
  stock: "block 40 30 20\nprotect 0 0 0 40 22 4\nprotect 28 10 0 34 20 20\n",
  cells: 24_000,
  job: crash_job,
  moves_cut: 6,
  cells_cut: 420,
}

// A shallow slot, a deeper one, and a plunge and a rapid that are deeper still.
const boss_job = """
  tool 4 20
  place -5 5 15
  move 45 5 15
  place -5 15 12
  move 45 15 12
  place 35 25 20
  move 35 25 6
  place 20 18 20
  rapid 20 18 1

  """

// The first move has been cut. It passed just over the boss, which isn't protected yet.
pub const boss = Sample {
  stock: "block 40 30 20\nprotect 0 0 0 40 30 2\n",
  cells: 24_000,
  job: boss_job,
  moves_cut: 1,
  cells_cut: 800,
}

pub const protect_boss = "protect w 10 4 0 30 20 14"

// These columns are in different stored pages, and in an uncut part.
pub const boss_columns: List<Text> = ["column w 10 4", "column w 29 4", "column w 10 19"]

pub fn job_of(moves: [Move]) -> Text {
  var job = ""
  for move in moves {
    (tool, from, to) = (move.tool, move.from, move.to)
    job.add("tool {tool.diameter} {tool.length}\n")
    for cylinder in move.holder { job.add("holder {cylinder.diameter} {cylinder.length}\n") }
    job.add("place {from.x} {from.y} {from.z}\n")
    job.add("{if move.is_rapid { "rapid" } else { "move" }} {to.x} {to.y} {to.z}\n")
  }

  job
}

pub fn corners_of(box: Bounds) -> Text {
  "{box.x.low} {box.y.low} {box.z.low} {box.x.high} {box.y.high} {box.z.high}"
}
