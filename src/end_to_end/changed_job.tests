// A workpiece keeps to one job, whether the job's file changes between runs or during one.
import file_details
import io
import random
import server/scenarios { CommandResult, main_host, remove_file, run_command, write_file }
import ../column { Volume }
import ../main {
  max_operations, moves_done, refusal, run_on, run_with_meddling, state_of, with_files,
  with_workpiece,
}
import ../model
import ../sweep { Move }
import ./samples { crashing, job_of, plate, safe_job, tall }

fn other_job() -> CommandResult {
  refusal("the job doesn't begin with the moves that have been cut already")
}

test "only the job that was begun can be resumed, though its comments may change" with scenarios {
  with_workpiece(plate, () => {
    _ = run_command("cut w job --through 2")
    for other in [plate.job.replace("45", "46"), plate.job.replace("6 2", "6 3"), "tool 1 1\n"] {
      write_file("other", other)
      expect run_command("cut w other") == other_job()
    }

    write_file("other", "# The same moves\n{plate.job}")
    expect run_command("cut w other") == CommandResult { stdout: plate.status(3, 976, 0) }
  })
}

test "a job whose start or depth of cut has changed is refused, and nothing is cut" with scenarios {
  with_workpiece(plate, () => {
    _ = run_command("cut w job --through 2")
    (line, changed) = each(
      ("place -5 15 6", "place -4 15 6"),
      ("place -5 15 6", "place -5 14 6"),
      ("place 20 -5 5", "place 20 -5 4"),
      ("move 45 15 6", "move 45 15 5"),
      ("move 20 35 5", "move 20 35 4"),
    )

    write_file("other", plate.job.replace(line, changed))
    expect run_command("cut w other") == other_job()
    expect run_command("status w").stdout == plate.status(2, 976, 0)
  })
}

test "a changed job is refused with --through too" with scenarios {
  with_workpiece(tall, () => {
    _ = run_on("cut w --through 1", safe_job)
    expect run_on("cut w --through {each(0..4)}", safe_job.replace("10 15 11", "10 15 12"))
      == other_job()
    expect run_command("status w").stdout == tall.status(1, 414, 0)
  })
}

test "a job is refused if a move that's been cut has another holder, or has changed its kind"
    with scenarios {
  with_workpiece(crashing, () => {
    (line, changed) = each(
      ("holder 12 10", "holder 12 9"),
      ("holder 12 10", ""),
      ("move 20 15 14", "holder 1 1\nmove 20 15 14"),
      ("move 20 15 14", "tool 4 6\nmove 20 15 14"),
      ("rapid 24 6 20", "move 24 6 20"),
      ("move 24 6 11", "rapid 24 6 11"),
    )

    expect run_on("cut w", crashing.job.replace(line, changed)) == other_job()
    expect run_command("status w").stdout == crashing.status(6, 420, 0)
  })
}

// Each run's job has a few of the same six moves, and now and then one of them is changed.
test "whatever its options, each run is refused or cut just as the model says" (seed: u64)
    with scenarios {
  var rng = random.new(seed)
  planned = List.filled_by(6, _ => model.random_move(edit rng, -2, 12, 6))
  var block = model.Block.new(10, 10, 6, [model.box(2, 2, 0, 8, 8, 3)])
  var done = List<Move>(), removed = Volume {}
  with_files(() => {
    _ = run_on("new w --page-size 256", "block 10 10 6\nprotect 2 2 0 8 8 3\n")
    for _ in 0..8 {
      var moves = copy planned, command = "cut w"
      if rng.below(3) == 0 { moves[rng.below(6)] = model.random_move(edit rng, -2, 12, 6) }
      moves.truncate(rng.below(10))
      through = if rng.below(3) == 0 { none } else { some(rng.below(8)) }
      if through is some(last) { command.add(" --through {last}") }
      if rng.below(2) == 0 { command.add(" --batch {1 + rng.below(3)}") }

      is_same_job = moves.starts_with(done)
      while is_same_job and done.size < min(moves.size, through else moves.size) {
        removed.add(block.cut(moves[done.size]))
        done.push(moves[done.size])
      }

      totals = "moves {done.size}\noriginal 600\nremoved {removed.cells}\n"
        + "remaining {block.remaining()}\nprotected-removed {removed.protected}\n"
      expect run_on(command, job_of(moves))
        == if is_same_job {
          CommandResult { exit_code: if removed.protected > 0 { 1 } else { 0 }, stdout: totals }
        } else {
          other_job()
        }

      expect run_command("status w") == CommandResult { stdout: totals }
    }
  })
}

// Six moves, whose comments spread them over several of the reader's chunks.
fn spread_job(depth: Int) -> Text {
  moves = List.filled_by(6, at => "move {5 * at} 15 {depth - at} #{"-".repeat(1500)}\n")
  "tool 4 20\nplace -5 15 11\n{moves.join("")}"
}

type Revision = same_size | commented | shortened | emptied | added_to | spoiled

type Saving = in_place | keeping_time | by_rename | by_link

fn Revision.text(self) -> Text {
  match self {
    :same_size => spread_job(18)
    :commented => "# checked\n{spread_job(17)}"
    :shortened => spread_job(17)[..5000]
    :emptied => ""
    :added_to => "{spread_job(17)}move 20 15 3\n"
    :spoiled => spread_job(17).replace("move 20", "mode 20")
  }
}

// The file job is a link to the file first.
fn Saving.save(self, text: Str) {
  scenarios.wait(1s)  // A change within one tick of the disk's clock needn't be noticed.
  main_host().run_function(() => match self {
    :in_place | :keeping_time => {
      file = io.open_to_write("first")
      before = file_details.metadata_of(file)
      file.write_at(0, text)
      file.resize(text.size)
      if self is :keeping_time { file_details.set_metadata(file, modified: before.modified) }
    }
    :by_rename => io.save("first", text)
    :by_link => {
      io.save("second", text)
      io.remove("job")
      file_details.make_symlink("second", "job")
    }
  })
}

fn job_changed() -> CommandResult {
  refusal("the job changed while it was being cut, so run it again to resume")
}

test "whenever and however a job changes, `cut` says so, and has logged only the job it began with" (
  seed: u64,
) with scenarios {
  var rng = random.new(seed)
  (revision, saving) = (Revision.all[rng.below(6)], Saving.all[rng.below(4)])
  (done, operation) = (rng.below(5), 1 + rng.below(1 + rng.below(max_operations)))
  options = "--batch {[1, 2, 100][rng.below(3)]} --through {[4, 9][rng.below(2)]}"
  with_workpiece(tall, () => {
    for name in ["first", "original"] { write_file(name, spread_job(17)) }
    remove_file("job")
    main_host().run_function(() => file_details.make_symlink("first", "job"))
    _ = run_command("new v stock")
    for folder in ["w", "v"] { _ = run_command("cut {folder} job --through {done}") }

    (result, meddled) =
      run_with_meddling("cut w job {options}", operation, () => saving.save(revision.text()))

    // `cut` begins by opening the job and then noting its version. What's in the file that it has
    // opened by then is the job that it began with.
    if meddled and operation > if saving is :in_place | :keeping_time { 2 } else { 1 } {
      expect result == job_changed()
      _ = run_command("cut v original --through {moves_done("w")}")
    } else {
      expect result == run_command("cut v job {options}")
    }

    expect state_of("w") == state_of("v")
    expect run_command("cut w job") == run_command("cut v job")
  })
}
