// These tests, and those in end_to_end/, run the real main on a simulated machine.
import file_details
import random
import sim
import server/scenarios {
  CommandResult, check_concurrent, main_host, read_file_bytes, run_command, write_file,
}
import ./model
import ./space { Bounds }
import ./sweep { Move }

// A slot of 4 x 40 x 4 cells, an undercut of 6 x 30 x 2 that crosses it, and a move in the air.
const slots_job = """
  tool 4 20
  place -5 15 6
  move 45 15 6
  tool 6 2
  place 20 -5 5
  move 20 35 5
  move 20 35 30

  """

// A stock and a job that tests start from, with `moves_cut` of the job's moves cut already.
pub data Sample {
  stock: Text,
  cells: Int,
  job: Text,
  page_size: Int = 256,
  moves_cut: Int = 0,
  cells_cut: Int = 0,
}

pub const plate = Sample {
  stock: "block 40 30 10\nprotect 10 10 0 30 20 4\n",
  cells: 12_000,
  job: slots_job,
}

// What `status` and `cut` print for a workpiece of this stock.
pub fn Sample.status(self, moves: Int, removed: Int, protected: Int, crashes: Int = 0) -> Text {
  "moves {moves}\noriginal {@cells}\nremoved {removed}\nremaining {@cells - removed}\n"
    + "protected-removed {protected}\n{if crashes > 0 { "crashes {crashes}\n" } else { "" }}"
}

// Starts with the plate's stock and job, in the files stock and job.
pub fn with_files(scene: fn()) {
  scenarios.run(main, autostart: false, files: [("stock", plate.stock), ("job", plate.job)], scene)
}

// Starts with the sample in those files, and its workpiece in the folder w.
pub fn with_workpiece(sample: Sample, scene: fn()) {
  with_files(() => {
    write_file("stock", sample.stock)
    write_file("job", sample.job)
    expect run_command("new w stock --page-size {sample.page_size}") == CommandResult {}
    if sample.moves_cut > 0 {
      expect run_command("cut w job --through {sample.moves_cut}")
        == CommandResult { stdout: sample.status(sample.moves_cut, sample.cells_cut, 0) }
    }

    scene()
  })
}

pub fn refusal(message: Str) -> CommandResult {
  CommandResult { exit_code: 2, stderr: "block: {message}\n" }
}

// Two moves that pass well above the protected box, and two more that gouge it.
pub const safe_job = "tool 4 20\nplace -5 15 11\nmove 10 15 11\nmove 20 15 11\n"

pub const gouging_job = "{safe_job}move 20 15 3\nmove 20 35 3\n"

pub const tall = Sample {
  stock: "block 40 30 20\nprotect 10 10 0 30 20 4\n",
  cells: 24_000,
  job: safe_job,
  page_size: 4096,
}

// Runs a command on a file that has these bytes.
pub fn run_on(command: Str, bytes: [u8]) -> CommandResult {
  write_file("input", bytes)
  run_command("{command} input")
}

pub const workpiece_files: List<Text> = ["block.log", "block.log.end", "block.pages"]

pub fn bytes_in(path: Str) -> List<u8> { read_file_bytes(path) else panic("{path} is missing") }

// Unlike `read_file_bytes`, this finds a file by any of its links.
pub fn files_in(folder: Str) -> List<List<u8>?> {
  main_host().run_function(() => workpiece_files.map(name => {
    path: Path = "./{folder}/{name}"
    if io.exists(path) { some(io.read(path)) } else { none }
  }))
}

pub fn job_of(moves: [Move]) -> Text {
  var job = ""
  for move in moves {
    (tool, from, to) = (move.tool, move.from, move.to)
    job.add("tool {tool.diameter} {tool.length}\n")
    for cylinder in move.holder { job.add("holder {cylinder.diameter} {cylinder.length}\n") }
    job.add("place {from.x} {from.y} {from.z}\n")
    job.add("{if move.is_rapid { "rapid" } else { "move" }} {to.x} {to.y} {to.z}\n")
  }

  job
}

pub fn corners_of(box: Bounds) -> Text {
  "{box.x.low} {box.y.low} {box.z.low} {box.x.high} {box.y.high} {box.z.high}"
}

pub table AnyCommand | verb: Str | operands: Str {
  new                | "new"     | "stock"
  cut                | "cut"     | "job"
  cut_in_pairs       | "cut"     | "job --batch 2"
  cut_part           | "cut"     | "job --through 2"
  protect            | "protect" | "0 0 0 40 30 6"
  status             | "status"  | ""
  report             | "report"  | ""
  crashes            | "crashes" | ""
  verify             | "verify"  | ""
  column             | "column"  | "20 15"
}

// The command line for the workpiece in this folder.
pub fn AnyCommand.on(self, folder: Str) -> Text { "{@verb} {folder} {@operands}" }

pub fn AnyCommand.run_in(self, folder: Str) -> CommandResult { run_command(@on(folder)) }

pub const readers: List<AnyCommand> = [:status, :report, :crashes, :verify, :column]

pub fn reads(folder: Str) -> List<Text> { readers.map(command => command.on(folder)) }

// Each move cuts the same pages again, so later batches reuse the slots of earlier ones. The second
// and the last two crash.
pub const layers_job = """
  tool 30 20
  place 20 15 10
  move 20 15 9
  rapid 22 15 8
  move 18 15 7
  tool 30 2
  holder 34 5
  move 20 17 6
  move 20 13 5

  """

pub fn state_of(folder: Str) -> List<CommandResult> {
  readers.map(command => command.run_in(folder))
}

pub fn moves_done(folder: Str) -> Int {
  run_command("status {folder}").stdout.words().get(1)?.to_int() else panic("status failed")
}

pub fn copy_file(from: Str, to: Str) { write_file(to, bytes_in(from)) }

pub fn copy_workpiece(from: Str, to: Str) {
  for name in workpiece_files { copy_file("{from}/{name}", "{to}/{name}") }
}

// A change to the workpiece would begin by cutting these off.
fn add_unfinished_writes(folder: Str, size: Int) {
  for path in ["{folder}/block.log", "{folder}/block.pages"] {
    write_file(path, concat([bytes_in(path), "x".repeat(size)]))
  }
}

// Six moves that are safe, five in which the chuck hits the block, and a rapid up through its
// floor.
const crash_job = """
  tool 4 6
  holder 4 3
  holder 12 10
  place 10 15 30
  rapid 10 15 20
  move 10 15 14
  move 20 15 14
  move 20 15 20
  rapid 24 6 20
  move 24 6 11
  move 24 15 11
  move 24 15 10
  move 24 15 10
  move 24 10 11
  rapid 24 10 30
  place -5 25 -2
  tool 2 5
  rapid 3 25 -2

  """

// The safe moves have been cut.
pub const crashing = Sample {
  stock: "block 40 30 20\nprotect 0 0 0 40 22 4\nprotect 28 10 0 34 20 20\n",
  cells: 24_000,
  job: crash_job,
  moves_cut: 6,
  cells_cut: 420,
}

test "crashes are counted in the totals, and give exit code 1 from then on" with scenarios {
  with_workpiece(crashing, () => {
    totals = crashing.status(12, 718, 0, crashes: 6)
    for options in ["--batch {each(1, 4, 100)}", "", "--through 0"] {
      expect run_command("cut w job {options}") == CommandResult { exit_code: 1, stdout: totals }
    }

    expect run_command("status w") == CommandResult { stdout: totals }
    expect run_command("verify w") == CommandResult { stdout: "ok\n" }
    expect run_command("column w 24 15").stdout == "0 4 protected\n4 10 waste\n17 20 waste\n"
  })
}

const crash_list = """
  move 7 line 11 rapid 0 holder 108 box 22 7 17 26 17 20
  move 8 line 12 rapid 0 holder 122 box 19 9 17 30 21 20
  move 9 line 13 rapid 0 holder 122 box 19 9 17 30 21 20
  move 10 line 14 rapid 0 holder 188 box 18 7 17 30 21 20
  move 11 line 15 rapid 36 holder 36 box 22 8 17 26 12 20
  move 12 line 18 rapid 24 holder 0 box 0 24 0 4 26 3

  """

test "each crash is listed with its move, its line, its cells and its box" with scenarios {
  with_workpiece(crashing, () => {
    expect run_command("crashes w") == CommandResult {}
    _ = run_command("cut w job --batch {each(1, 4, 100)}")
    expect run_command("crashes w") == CommandResult { stdout: crash_list }
  })
}

test "a job that's stopped anywhere lists the model's crashes, and cuts as it does when bare" (
  seed: u64,
) with scenarios {
  var rng = random.new(seed)
  moves = List.filled_by(8, _ => model.random_held_move(edit rng, -6, 18, 6))
  var block = model.Block.new(24, 16, 10, []), lines = List<Text>()
  for at, move in moves {
    line = job_of(moves[..at + 1]).lines().size
    lines.push(
      if block.crash(move) is some(crash) {
        (x, y, z) = (crash.box.x, crash.box.y, crash.box.z)
        "move {at + 1} line {line} rapid {crash.rapid} holder {crash.holder} "
          + "box {x.low} {y.low} {z.low} {x.high} {y.high} {z.high}\n"
      } else {
        ""
      }
    )

    _ = block.cut(move)
  }

  with_files(() => {
    write_file("stock", "block 24 16 10\n")
    write_file("job", job_of(moves))
    write_file("bare", job_of(moves).replace("holder", "#").replace("rapid", "move"))
    _ = run_command("new w stock --page-size {[256, 300, 4096][rng.below(3)]}")
    _ = run_command("new v stock")
    for stop in [rng.below(9), rng.below(9), 8].sorted() {
      crashes = lines[..stop].count(line => not line.is_empty())
      bare = run_command("cut v bare --through {stop}")
      expect run_command("cut w job --batch {1 + rng.below(5)} --through {stop}")
        == if crashes > 0 {
          CommandResult { exit_code: 1, stdout: "{bare.stdout}crashes {crashes}\n" }
        } else {
          bare
        }

      expect run_command("crashes w") == CommandResult { stdout: lines[..stop].join("") }
    }

    expect run_command("report w") == run_command("report v")
    expect run_command("verify w") == CommandResult { stdout: "ok\n" }
  })
}

// A shallow slot, a deeper one, and a plunge and a rapid that are deeper still.
const boss_job = """
  tool 4 20
  place -5 5 15
  move 45 5 15
  place -5 15 12
  move 45 15 12
  place 35 25 20
  move 35 25 6
  place 20 18 20
  rapid 20 18 1

  """

pub const protect_boss = "protect w 10 4 0 30 20 14"

// The first move has been cut. It passed just over the boss, which isn't protected yet.
pub const boss = Sample {
  stock: "block 40 30 20\nprotect 0 0 0 40 30 2\n",
  cells: 24_000,
  job: boss_job,
  moves_cut: 1,
  cells_cut: 800,
}

test "a box is protected in the middle of a job, which goes on with its next move" with scenarios {
  with_workpiece(boss, () => {
    for _ in 0..each(1, 2) { expect run_command(protect_boss) == CommandResult {} }
    expect run_command("protect w 30 20 0 41 30 10") == refusal("the box reaches outside the block")
    expect run_command("column w 20 5") == CommandResult { stdout: "0 14 protected\n14 15 waste\n" }
    expect run_command("cut w job")
      == CommandResult { exit_code: 1, stdout: boss.status(4, 2460, 312, crashes: 1) }
    expect run_command("report w").stdout
      == "move 1 line 3 removed 800 protected 0\nmove 2 line 5 removed 1280 protected 160\n"
        + "move 3 line 7 removed 168 protected 0\nmove 4 line 9 removed 212 protected 152\n"
    expect run_command("verify w") == CommandResult { stdout: "ok\n" }
  })
}

test "a bad box is refused for the reason that `new` gives, and no file changes" with scenarios {
  with_workpiece(boss, () => {
    (corners, reason) = each(
      ("5 5 5 5 6 6", "the box is empty, since 5 isn't below 5"),
      ("5 5 7 6 6 6", "the box is empty, since 7 isn't below 6"),
      ("0 0 0 1 31 1", "the box reaches outside the block"),
      ("0 0 0 1 1 21", "the box reaches outside the block"),
      ("0 -1 0 1 1 1", "-1 isn't between 0 and 1000000"),
      ("0 0 0 1000001 1 1", "1000001 isn't between 0 and 1000000"),
    )

    before = files_in("w")
    expect run_on("new v", "block 40 30 20\nprotect {corners}\n") == refusal("line 2: {reason}")
    expect run_command("protect w {corners}") == refusal(reason)
    expect files_in("w") == before
  })
}

test "`protect` needs a workpiece and six whole numbers" with scenarios {
  with_workpiece(boss, () => {
    expect run_command("protect v 0 0 0 1 1 1") == refusal("there's no workpiece in that folder")
    before = files_in("w")
    for corners in [
      "",
      "0 0 0 1 1",
      "0 0 0 1 1 1 1",
      "0 0 0 1 1 1.5",
      "0 0 0 1 1 {"9".repeat(20)}",
    ] {
      expect run_command("protect w {corners}") is CommandResult { exit_code: 2, stdout: "", .. }
    }

    expect files_in("w") == before
  })
}

pub fn box_is_cut() -> CommandResult {
  refusal("moves have already cut waste from that box, and the log can't say which")
}

test "a box is refused if even one cell of it was removed as waste, and no file changes"
    with scenarios {
  with_workpiece(boss, () => {
    add_unfinished_writes("w", 2)
    before = files_in("w")
    expect run_command("protect w 39 6 0 40 30 16") == box_is_cut()
    expect files_in("w") == before
    expect run_command("protect w 39 7 0 40 30 16") == CommandResult {}
    expect run_command("protect w 39 6 0 40 30 15") == CommandResult {}
  })
}

test "a box that has been gouged can be repeated or overlapped, and a cell counts once"
    with scenarios {
  with_workpiece(boss, () => {
    _ = run_command(protect_boss)
    (totals, report) = (run_command("cut w job"), run_command("report w"))
    for command in [protect_boss, "protect w 0 0 0 40 30 2", "protect w 0 0 0 33 30 12"] {
      expect run_command(command) == CommandResult {}
    }

    expect run_command("protect w 10 4 0 30 20 15") == box_is_cut()
    expect (run_command("cut w job"), run_command("report w")) == (totals, report)
    expect run_command("verify w") == CommandResult { stdout: "ok\n" }
  })
}

test "boxes that are added at any stops give the answers of a stock that has them" (seed: u64)
    with scenarios {
  var rng = random.new(seed), stock = "block 24 20 8\n"
  moves = List.filled_by(6, _ => model.random_held_move(edit rng, -4, 16, 9))
  var began = model.Block.new(24, 20, 8, []), block = copy began
  with_files(() => {
    write_file("job", job_of(moves))
    _ = run_on("new w --page-size {[256, 4096][rng.below(2)]}", stock)
    for done, move in moves {
      box = model.random_box(edit rng, model.box(0, 0, 0, 24, 20, 8))
      is_whole = block.removed_waste(began, box) == 0
      expect run_command("protect w {corners_of(box)}")
        == if is_whole { CommandResult {} } else { box_is_cut() }
      if is_whole {
        stock.add("protect {corners_of(box)}\n")
        _ = began.protect(box)
      }

      _ = block.cut(move)
      _ = run_command("cut w job --through {done + 1}")
    }

    _ = run_on("new v", stock)
    expect run_command("cut w job") == run_command("cut v job")
    expect state_of("w") == state_of("v")

    // The boxes have made no difference to what was removed, or to the crashes.
    _ = run_on("new bare", "block 24 20 8\n")
    _ = run_command("cut bare job")
    removals = ["w", "bare"].map(folder => {
      run_command("report {folder}").stdout.lines().map(line => copy line.cut_text(" protected").0)
    })

    expect removals[0] == removals[1]
    expect run_command("crashes w") == run_command("crashes bare")
  })
}

const overlapping_stock = "\u{feff}# two boxes that overlap\nblock 30 20 12\nprotect 5 5 0 20 15 6\nprotect 15 10 2 28 18 8\n"

test "a workpiece is gouged, takes a box again, and goes on with a longer job up to its bad line"
    with scenarios {
  job = "tool 3 12\nplace -3 2 9\nmove 33 2 9\nplace 2 12 12\nmove 26 12 3\n"
  longer = "# revised\n\n{job}tool 2 3\nplace 8 7 14\nmove 8 7 5\nholder 6 2\nmove 10 7 5\n"
    + "{"holder 1 1\n".repeat(7)}move 10 7 14\nholder 1 1\nmove 10 7 0\n"
  with_files(() => {
    expect run_on("new w --page-size 300", overlapping_stock) == CommandResult {}
    expect run_on("cut w", job) == CommandResult {
      exit_code: 1,
      stdout: "moves 2\noriginal 7200\nremoved 834\nremaining 6366\nprotected-removed 150\n",
    }

    expect run_command("protect w 0 3 0 4 8 10") == box_is_cut()
    expect run_command("protect w 15 10 2 28 18 8") == CommandResult {}
    expect run_on("cut w --batch 2", longer)
      == refusal("line 21: a tool can't have more than 8 holders")
    expect run_on("new w", overlapping_stock) == refusal("that folder already has a workpiece")
    expect run_command("status w") == CommandResult {
      stdout: "moves 5\noriginal 7200\nremoved 890\nremaining 6310\nprotected-removed 158\n"
        + "crashes 2\n",
    }

    expect run_command("report w --protected") == CommandResult {
      stdout: "move 2 line 5 removed 474 protected 150\nmove 3 line 10 removed 28 protected 4\n"
        + "move 4 line 12 removed 12 protected 4\n",
    }
  })
}

// These columns are in different stored pages, and in an uncut part.
pub const boss_columns: List<Text> = ["column w 10 4", "column w 29 4", "column w 10 19"]

test "a command beside a job acts as if it ran before or after it" with scenarios {
  (other, is_paused) = (each(AnyCommand.all), each(false, true))
  with_workpiece(plate, () => {
    write_file("job", plate.job.replace("move 20 35 5", "rapid 20 35 5"))
    _ = run_command("cut w job --through 1")
    (first, second) = if is_paused { (other, AnyCommand.cut) } else { (AnyCommand.cut, other) }
    check_concurrent(first.on("w"), second.on("w"), reads: reads("w"), busy: ["is busy"])
  })
}

test "a command beside `protect` acts as if it ran before or after it" with scenarios {
  (other, is_paused) = (each(AnyCommand.all), each(false, true))
  with_workpiece(boss, () => {
    (first, second) = if is_paused {
      (other.on("w"), protect_boss)
    } else {
      (protect_boss, other.on("w"))
    }

    check_concurrent(first, second, reads: reads("w") + boss_columns, busy: ["is busy"])
  })
}

test "those who read just the log are never kept out by `protect`" with scenarios {
  with_workpiece(boss, () => {
    check_concurrent(protect_boss, each("status w", "report w", "crashes w"), reads: boss_columns)
  })
}

test "of two commands that make a workpiece in one folder, one wins" with scenarios {
  with_files(() => {
    write_file("other", "block 5 5 5\n")
    check_concurrent("new w stock", "new w other", reads: ["status w"], busy: ["is busy"])
  })
}

// No command in these tests makes this many file operations.
pub const max_operations = 180

// Runs a command, and meddles just before one of its file operations, unless it ends first. Returns
// its result, and whether there was meddling.
pub fn run_with_meddling(
  command: Str,
  operation: Int,
  meddle: concurrent fn(),
) -> (CommandResult, Bool) {
  (result, meddled) =
    sim.pause_at_file_operation(operation, 1m, () => run_command(command), _ => meddle())
  if operation == max_operations { expect meddled is none }
  (result, meddled is not none)
}

// The folder that w names is called first afterwards, and w names the one that was called second.
fn give_name_away(is_link: Bool) {
  main_host().run_function(() => if is_link {
    io.remove("w")
    file_details.make_symlink("second", "w")
  } else {
    io.rename("w", "first")
    io.rename("second", "w")
  })
}

test "whenever another workpiece takes its name, a command acts on just one of the two" (
  is_link: Bool,
  seed: u64,
) with scenarios {
  command = each(AnyCommand.all)
  var rng = random.new(seed)
  operation = 1 + rng.below(1 + rng.below(max_operations))
  with_files(() => {
    write_file("other", crashing.stock)
    for folder in ["first", "first_twin"] {
      main_host().run_function(() => io.make_folders("./{folder}"))
      if command is :new { continue }
      _ = run_command("new {folder} stock --page-size 256")
      _ = run_command("cut {folder} job --through 1")
    }

    for folder in ["second", "second_twin"] {
      _ = run_command("new {folder} other")
      _ = run_command("cut {folder} job --through 2")
    }

    main_host().run_function(() => if is_link {
      file_details.make_symlink("first", "w")
    } else {
      io.rename("first", "w")
    })

    (result, meddled) = run_with_meddling(command.on("w"), operation, () => give_name_away(is_link))
    if not meddled { give_name_away(is_link) }

    // It has acted as it does on a twin of one, and has left the other as that one's twin was.
    (first, second) = (files_in("first"), files_in("w"))
    (first_was, second_was) = (files_in("first_twin"), files_in("second_twin"))
    (on_first, on_second) = (command.run_in("first_twin"), command.run_in("second_twin"))
    expect (result, first, second) == (on_first, files_in("first_twin"), second_was)
      or (meddled and (result, first, second) == (on_second, first_was, files_in("second_twin")))
  })
}

test "a file may be a symbolic link to another place in its folder" with scenarios {
  with_workpiece(plate, () => {
    name = each(workpiece_files)
    main_host().run_function(() => {
      io.make_folders("w/store")
      io.rename("w/{name}", "w/store/moved")
      file_details.make_symlink("store/moved", "w/{name}")
    })

    before = read_file_bytes("w/store/moved")
    expect run_command("cut w job --batch 1") == CommandResult { stdout: plate.status(3, 976, 0) }
    expect run_command("verify w") == CommandResult { stdout: "ok\n" }
    expect read_file_bytes("w/store/moved") != before
  })
}

test "a folder that can't be synced can be cut, and one that can't be changed can be read"
    with scenarios {
  with_workpiece(plate, () => {
    main_host().edit_disk(disk => { disk.can_sync_folders = false })
    expect run_command("cut w job") == CommandResult { stdout: plate.status(3, 976, 0) }
    before = state_of("w")
    main_host().run_function(() => file_details.chmod("w", 0o555))
    expect state_of("w") == before and before.all(result => result.exit_code == 0)
  })
}

fn hard_linked() -> CommandResult {
  refusal(
    "the workpiece shares block.log or block.pages with another hard link, "
      + "so make a real copy, as with cp -r, and use that"
  )
}

fn link_files(from: Str, to: Str, names: [Text]) {
  main_host().run_function(() => {
    io.make_folders("./{to}")
    for name in names {
      file_details.make_hard_link("./{from}/{name}", "./{to}/{name}")
    }
  })
}

test "a backup of hard links is refused, and so is its original until the links are gone"
    with scenarios {
  with_workpiece(plate, () => {
    _ = run_command("cut w job --through 1")
    link_files("w", "backup", workpiece_files)
    expect run_command("cut w job") == hard_linked()
    expect run_command("cut backup job --through 1") == hard_linked()

    done = CommandResult { stdout: plate.status(3, 976, 0) }
    copy_workpiece("w", "real")
    expect run_command("cut real job") == done
    main_host().run_function(() => io.remove_tree("backup"))
    expect run_command("cut w job") == done
  })
}

test "whichever files two workpieces share, a command on one leaves the other alone"
    with scenarios {
  (command, on_original) = (each(AnyCommand.all), each(false, true))
  is_linked = [each(false, true), each(false, true), each(false, true)]
  with_workpiece(plate, () => {
    _ = run_command("cut w job --through 1")
    add_unfinished_writes("w", 300)
    copy_workpiece("w", "real")
    for at, name in workpiece_files {
      if is_linked[at] { link_files("w", "v", [name]) } else { copy_file("w/{name}", "v/{name}") }
    }

    (folder, other) = if on_original { ("w", "v") } else { ("v", "w") }
    before = files_in("real")
    result = command.run_in(folder)
    expect files_in(other) == before

    // The log's end is only ever replaced, so it does no harm to share it.
    if command.verb is "cut" | "protect" and (is_linked[0] or is_linked[2]) {
      expect result == hard_linked() and files_in(folder) == before
    } else {
      expect result == command.run_in("real") and files_in(folder) == files_in("real")
    }
  })
}

test "whenever a backup of hard links is made during a job, both stay as some move left them" (
  seed: u64,
) with scenarios {
  var rng = random.new(seed)
  operation = 1 + rng.below(max_operations)
  with_workpiece(plate, () => {
    write_file("job", layers_job)
    (result, _) = run_with_meddling("cut w job --batch 2", operation, () => {
      link_files("w", "backup", workpiece_files)
    })

    _ = run_command("new unharmed stock")
    for folder in ["backup", "w"] {
      if files_in(folder).all(file => file is none) { continue }
      totals = run_command("cut unharmed job --through {moves_done(folder)}")
      expect state_of(folder) == state_of("unharmed")
      if folder == "w" {
        expect result == if moves_done("w") == 5 { totals } else { hard_linked() }
      }
    }
  })
}

test "whenever its files are moved to another folder, a job finishes there or can resume" (
  seed: u64,
) with scenarios {
  var rng = random.new(seed)
  operation = 1 + rng.below(max_operations)
  with_workpiece(plate, () => {
    write_file("job", layers_job)
    _ = run_command("new unharmed stock")
    (result, meddled) = run_with_meddling("cut w job --batch 2", operation, () => {
      link_files("w", "moved", workpiece_files)
      main_host().run_function(() => for name in workpiece_files { io.remove("w/{name}") })
    })

    folder = if meddled { "moved" } else { "w" }
    totals = run_command("cut unharmed job --through {moves_done(folder)}")
    expect state_of(folder) == state_of("unharmed")

    // Files that go while it's still opening them are missing, as far as it can tell.
    expect (result == totals and moves_done(folder) == 5)
      or result is CommandResult { exit_code: 2, stdout: "", .. }
      or (result.stderr.ends_with("is missing\n") and moves_done(folder) == 0)
    expect run_command("cut {folder} job") == run_command("cut unharmed job")
  })
}
