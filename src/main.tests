// What the tests in end_to_end/ share. They run the real main on a simulated machine.
import sim
import server/scenarios { CommandResult, main_host, read_file_bytes, run_command, write_file }
import ./space { Bounds }
import ./sweep { Move }

// A slot of 4 x 40 x 4 cells, an undercut of 6 x 30 x 2 that crosses it, and a move in the air.
const slots_job = """
  tool 4 20
  place -5 15 6
  move 45 15 6
  tool 6 2
  place 20 -5 5
  move 20 35 5
  move 20 35 30

  """

// A stock and a job that tests start from, with `moves_cut` of the job's moves cut already.
pub data Sample {
  stock: Text,
  cells: Int,
  job: Text,
  page_size: Int = 256,
  moves_cut: Int = 0,
  cells_cut: Int = 0,
}

pub const plate = Sample {
  stock: "block 40 30 10\nprotect 10 10 0 30 20 4\n",
  cells: 12_000,
  job: slots_job,
}

// What `status` and `cut` print for a workpiece of this stock.
pub fn Sample.status(self, moves: Int, removed: Int, protected: Int, crashes: Int = 0) -> Text {
  "moves {moves}\noriginal {@cells}\nremoved {removed}\nremaining {@cells - removed}\n"
    + "protected-removed {protected}\n{if crashes > 0 { "crashes {crashes}\n" } else { "" }}"
}

// Starts with the plate's stock and job, in the files stock and job.
pub fn with_files(scene: fn()) {
  scenarios.run(main, autostart: false, files: [("stock", plate.stock), ("job", plate.job)], scene)
}

// Starts with the sample in those files, and its workpiece in the folder w.
pub fn with_workpiece(sample: Sample, scene: fn()) {
  with_files(() => {
    write_file("stock", sample.stock)
    write_file("job", sample.job)
    expect run_command("new w stock --page-size {sample.page_size}") == CommandResult {}
    if sample.moves_cut > 0 {
      expect run_command("cut w job --through {sample.moves_cut}")
        == CommandResult { stdout: sample.status(sample.moves_cut, sample.cells_cut, 0) }
    }

    scene()
  })
}

pub fn refusal(message: Str) -> CommandResult {
  CommandResult { exit_code: 2, stderr: "block: {message}\n" }
}

// Two moves that pass well above the protected box, and two more that gouge it.
pub const safe_job = "tool 4 20\nplace -5 15 11\nmove 10 15 11\nmove 20 15 11\n"

pub const gouging_job = "{safe_job}move 20 15 3\nmove 20 35 3\n"

pub const tall = Sample {
  stock: "block 40 30 20\nprotect 10 10 0 30 20 4\n",
  cells: 24_000,
  job: safe_job,
  page_size: 4096,
}

// Runs a command on a file that has these bytes.
pub fn run_on(command: Str, bytes: [u8]) -> CommandResult {
  write_file("input", bytes)
  run_command("{command} input")
}

pub const workpiece_files: List<Text> = ["block.log", "block.log.end", "block.pages"]

pub fn bytes_in(path: Str) -> List<u8> { read_file_bytes(path) else panic("{path} is missing") }

// Unlike `read_file_bytes`, this finds a file by any of its links.
pub fn files_in(folder: Str) -> List<List<u8>?> {
  main_host().run_function(() => workpiece_files.map(name => {
    path: Path = "./{folder}/{name}"
    if io.exists(path) { some(io.read(path)) } else { none }
  }))
}

pub fn job_of(moves: [Move]) -> Text {
  var job = ""
  for move in moves {
    (tool, from, to) = (move.tool, move.from, move.to)
    job.add("tool {tool.diameter} {tool.length}\n")
    for cylinder in move.holder { job.add("holder {cylinder.diameter} {cylinder.length}\n") }
    job.add("place {from.x} {from.y} {from.z}\n")
    job.add("{if move.is_rapid { "rapid" } else { "move" }} {to.x} {to.y} {to.z}\n")
  }

  job
}

pub fn corners_of(box: Bounds) -> Text {
  "{box.x.low} {box.y.low} {box.z.low} {box.x.high} {box.y.high} {box.z.high}"
}

pub table AnyCommand | verb: Str | operands: Str {
  new                | "new"     | "stock"
  cut                | "cut"     | "job"
  cut_in_pairs       | "cut"     | "job --batch 2"
  cut_part           | "cut"     | "job --through 2"
  protect            | "protect" | "0 0 0 40 30 6"
  status             | "status"  | ""
  report             | "report"  | ""
  crashes            | "crashes" | ""
  verify             | "verify"  | ""
  column             | "column"  | "20 15"
}

// The command line for the workpiece in this folder.
pub fn AnyCommand.on(self, folder: Str) -> Text { "{@verb} {folder} {@operands}" }

pub fn AnyCommand.run_in(self, folder: Str) -> CommandResult { run_command(@on(folder)) }

pub const readers: List<AnyCommand> = [:status, :report, :crashes, :verify, :column]

pub fn reads(folder: Str) -> List<Text> { readers.map(command => command.on(folder)) }

// Each move cuts the same pages again, so later batches reuse the slots of earlier ones. The second
// and the last two crash.
pub const layers_job = """
  tool 30 20
  place 20 15 10
  move 20 15 9
  rapid 22 15 8
  move 18 15 7
  tool 30 2
  holder 34 5
  move 20 17 6
  move 20 13 5

  """

pub fn state_of(folder: Str) -> List<CommandResult> {
  readers.map(command => command.run_in(folder))
}

pub fn moves_done(folder: Str) -> Int {
  run_command("status {folder}").stdout.words().get(1)?.to_int() else panic("status failed")
}

pub fn copy_file(from: Str, to: Str) { write_file(to, bytes_in(from)) }

pub fn copy_workpiece(from: Str, to: Str) {
  for name in workpiece_files { copy_file("{from}/{name}", "{to}/{name}") }
}

// A change to the workpiece would begin by cutting these off.
pub fn add_unfinished_writes(folder: Str, size: Int) {
  for path in ["{folder}/block.log", "{folder}/block.pages"] {
    write_file(path, concat([bytes_in(path), "x".repeat(size)]))
  }
}

// Six moves that are safe, five in which the chuck hits the block, and a rapid up through its
// floor.
const crash_job = """
  tool 4 6
  holder 4 3
  holder 12 10
  place 10 15 30
  rapid 10 15 20
  move 10 15 14
  move 20 15 14
  move 20 15 20
  rapid 24 6 20
  move 24 6 11
  move 24 15 11
  move 24 15 10
  move 24 15 10
  move 24 10 11
  rapid 24 10 30
  place -5 25 -2
  tool 2 5
  rapid 3 25 -2

  """

// The safe moves have been cut.
pub const crashing = Sample {
  stock: "block 40 30 20\nprotect 0 0 0 40 22 4\nprotect 28 10 0 34 20 20\n",
  cells: 24_000,
  job: crash_job,
  moves_cut: 6,
  cells_cut: 420,
}

// A shallow slot, a deeper one, and a plunge and a rapid that are deeper still.
const boss_job = """
  tool 4 20
  place -5 5 15
  move 45 5 15
  place -5 15 12
  move 45 15 12
  place 35 25 20
  move 35 25 6
  place 20 18 20
  rapid 20 18 1

  """

pub const protect_boss = "protect w 10 4 0 30 20 14"

// The first move has been cut. It passed just over the boss, which isn't protected yet.
pub const boss = Sample {
  stock: "block 40 30 20\nprotect 0 0 0 40 30 2\n",
  cells: 24_000,
  job: boss_job,
  moves_cut: 1,
  cells_cut: 800,
}

pub fn box_is_cut() -> CommandResult {
  refusal("moves have already cut waste from that box, and the log can't say which")
}

// These columns are in different stored pages, and in an uncut part.
pub const boss_columns: List<Text> = ["column w 10 4", "column w 29 4", "column w 10 19"]

// No command in these tests makes this many file operations.
pub const max_operations = 180

// Runs a command, and meddles just before one of its file operations, unless it ends first. Returns
// its result, and whether there was meddling.
pub fn run_with_meddling(
  command: Str,
  operation: Int,
  meddle: concurrent fn(),
) -> (CommandResult, Bool) {
  (result, meddled) =
    sim.pause_at_file_operation(operation, 1m, () => run_command(command), _ => meddle())
  if operation == max_operations { expect meddled is none }
  (result, meddled is not none)
}
