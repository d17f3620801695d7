// The helpers for the tests in end_to_end/, which run the real main on a simulated machine.
import sim
import server/scenarios { CommandResult, main_host, read_file_bytes, run_command, write_file }
import ./end_to_end/samples { Sample, plate }

// Starts with the plate's stock and job, in the files stock and job.
pub fn with_files(scene: fn()) {
  scenarios.run(main, autostart: false, files: [("stock", plate.stock), ("job", plate.job)], scene)
}

// Starts with the sample in those files, and its workpiece in the folder w.
pub fn with_workpiece(sample: Sample, scene: fn()) {
  with_files(() => {
    write_file("stock", sample.stock)
    write_file("job", sample.job)
    expect run_command("new w stock --page-size {sample.page_size}") == CommandResult {}
    if sample.moves_cut > 0 {
      expect run_command("cut w job --through {sample.moves_cut}")
        == CommandResult { stdout: sample.status(sample.moves_cut, sample.cells_cut, 0) }
    }

    scene()
  })
}

// Runs a command on a file that has these bytes.
pub fn run_on(command: Str, bytes: [u8]) -> CommandResult {
  write_file("input", bytes)
  run_command("{command} input")
}

pub fn refusal(message: Str) -> CommandResult {
  CommandResult { exit_code: 2, stderr: "block: {message}\n" }
}

pub fn box_is_cut() -> CommandResult {
  refusal("moves have already cut waste from that box, and the log can't say which")
}

pub table AnyCommand | verb: Str | operands: Str {
  new                | "new"     | "stock"
  cut                | "cut"     | "job"
  cut_in_pairs       | "cut"     | "job --batch 2"
  cut_part           | "cut"     | "job --through 2"
  protect            | "protect" | "0 0 0 40 30 6"
  status             | "status"  | ""
  report             | "report"  | ""
  crashes            | "crashes" | ""
  verify             | "verify"  | ""
  column             | "column"  | "20 15"
}

// The command line for the workpiece in this folder.
pub fn AnyCommand.on(self, folder: Str) -> Text { "{@verb} {folder} {@operands}" }

pub fn AnyCommand.run_in(self, folder: Str) -> CommandResult { run_command(@on(folder)) }

pub const readers: List<AnyCommand> = [:status, :report, :crashes, :verify, :column]

pub fn reads(folder: Str) -> List<Text> { readers.map(command => command.on(folder)) }

pub fn state_of(folder: Str) -> List<CommandResult> {
  readers.map(command => command.run_in(folder))
}

pub fn moves_done(folder: Str) -> Int {
  run_command("status {folder}").stdout.words().get(1)?.to_int() else panic("status failed")
}

pub const workpiece_files: List<Text> = ["block.log", "block.log.end", "block.pages"]

pub fn bytes_in(path: Str) -> List<u8> { read_file_bytes(path) else panic("{path} is missing") }

// Unlike `read_file_bytes`, this finds a file by any of its links.
pub fn files_in(folder: Str) -> List<List<u8>?> {
  main_host().run_function(() => workpiece_files.map(name => {
    path: Path = "./{folder}/{name}"
    if io.exists(path) { some(io.read(path)) } else { none }
  }))
}

pub fn copy_file(from: Str, to: Str) { write_file(to, bytes_in(from)) }

pub fn copy_workpiece(from: Str, to: Str) {
  for name in workpiece_files { copy_file("{from}/{name}", "{to}/{name}") }
}

// A change to the workpiece would begin by cutting these off.
pub fn add_unfinished_writes(folder: Str, size: Int) {
  for path in ["{folder}/block.log", "{folder}/block.pages"] {
    write_file(path, concat([bytes_in(path), "x".repeat(size)]))
  }
}

// No command in these tests makes this many file operations.
pub const max_operations = 180

// Runs a command, and meddles just before one of its file operations, unless it ends first. Returns
// its result, and whether there was meddling.
pub fn run_with_meddling(
  command: Str,
  operation: Int,
  meddle: concurrent fn(),
) -> (CommandResult, Bool) {
  (result, meddled) =
    sim.pause_at_file_operation(operation, 1m, () => run_command(command), _ => meddle())
  if operation == max_operations { expect meddled is none }
  (result, meddled is not none)
}
