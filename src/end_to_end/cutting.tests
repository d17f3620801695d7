// Cutting a job, stopping it and resuming it: the totals, the report and the exit code.
import random
import server/scenarios { CommandResult, run_command, write_file }
import ../main { bytes_in, moves_done, refusal, run_on, with_files, with_workpiece }
import ../model
import ./samples { corners_of, crashing, gouging_job, job_of, plate, tall }

test "a job is cut once, however often it's run" with scenarios {
  with_workpiece(plate, () => {
    done = CommandResult { stdout: plate.status(3, 976, 0) }
    expect run_command("cut w job --batch {each(1, 2, 100)}") == done
    expect run_command("cut w job") == done
    expect run_command("status w") == done
    expect run_command("column w 20 10").stdout == "0 4 protected\n4 5 waste\n7 10 waste\n"
  })
}

test "a job stops at a chosen move, and goes on from there" with scenarios {
  with_workpiece(plate, () => {
    expect run_command("cut w job --through 0").stdout == plate.status(0, 0, 0)
    expect run_command("cut w job --through 1").stdout == plate.status(1, 640, 0)
    expect run_command("cut w job --through 0").stdout == plate.status(1, 640, 0)
    expect run_command("cut w job --through 9").stdout == plate.status(3, 976, 0)
  })
}

test "a job that's stopped and resumed anywhere gives the model's report" (seed: u64)
    with scenarios {
  var rng = random.new(seed)
  (width, depth, height) = (1 + rng.below(24), 1 + rng.below(24), 1 + rng.below(8))
  bounds = model.box(0, 0, 0, width, depth, height)
  boxes = List.filled_by(rng.below(4), _ => model.random_box(edit rng, bounds))
  var stock = "block {width} {depth} {height}\n"
  for box in boxes { stock.add("protect {corners_of(box)}\n") }

  var block = model.Block.new(width, depth, height, boxes), job = "", report = ""
  for number in 1..=8 {
    move = model.random_move(edit rng, -2, 16, 12)
    job.add(job_of([move]))
    cut = block.cut(move)
    report.add("move {number} line {3 * number} removed {cut.cells} protected {cut.protected}\n")
  }

  stops = [rng.below(9), rng.below(9), 8]
  batch = 1 + rng.below(4)
  with_files(() => {
    write_file("stock", stock)
    write_file("job", job)
    _ = run_command("new w stock --page-size 256")
    for stop in stops {
      _ = run_command("cut w job --batch {batch} --through {stop}")
    }

    expect run_command("report w") == CommandResult { stdout: report }
    expect run_command("status w").stdout.contains("remaining {block.remaining()}\n")
    expect run_command("verify w") == CommandResult { stdout: "ok\n" }
  })
}

test "a job stops just before a bad line, and resumes once it's mended" with scenarios {
  with_workpiece(plate, () => {
    write_file("bad", plate.job.replace("tool 6 2", "tool 6"))
    expect run_command("cut w bad --batch {each(1, 100)}")
      == refusal("line 4: expected 'tool DIAMETER LENGTH'")
    expect run_command("status w").stdout == plate.status(1, 640, 0)
    expect run_command("cut w job").stdout == plate.status(3, 976, 0)
  })
}

test "a job stops just before a bad holder, and resumes once it's mended" with scenarios {
  with_workpiece(crashing, () => {
    expect run_on(
      "cut w --batch 2",
      crashing.job.replace("move 24 10 11", "holder 20 5 1\nmove 24 10 11"),
    ) == refusal("line 14: expected 'holder DIAMETER LENGTH'")
    expect moves_done("w") == 9 and run_command("status w").stdout.ends_with("crashes 3\n")
    expect run_command("cut w job").stdout == crashing.status(12, 718, 0, crashes: 6)
  })
}

test "a cut into protected material gives exit code 1, from then on" with scenarios {
  with_workpiece(plate, () => {
    write_file("job", "tool 2 20\nplace 10 10 20\nmove 10 10 3\n")
    for _ in 0..2 {
      expect run_command("cut w job")
        == CommandResult { exit_code: 1, stdout: plate.status(1, 28, 1) }
    }

    expect run_command("report w --protected").stdout == "move 1 line 3 removed 28 protected 1\n"
  })
}

test "a script that steps through a job gets 1 from the first gouge on" with scenarios {
  with_workpiece(tall, () => {
    write_file("job", gouging_job)
    _ = run_command("cut w job --through {each(0..3)}")
    gouged = CommandResult { exit_code: 1, stdout: tall.status(3, 870, 12) }
    for through in [3, 3, 0] {
      expect run_command("cut w job --through {through}") == gouged
    }

    expect run_command("cut w job --through 4")
      == CommandResult { exit_code: 1, stdout: tall.status(4, 1779, 26) }
  })
}

test "the report credits each move, and can list just those that cut protected material"
    with scenarios {
  with_workpiece(plate, () => {
    write_file("job", "{plate.job}place 11 11 3\nmove 11 11 3\n")
    _ = run_command("cut w job --batch {each(1, 3, 100)}")
    gouge = "move 4 line 9 removed 64 protected 15\n"
    expect run_command("report w").stdout
      == "move 1 line 3 removed 640 protected 0\nmove 2 line 6 removed 336 protected 0\n"
        + "move 3 line 7 removed 0 protected 0\n{gouge}"
    expect run_command("report w --protected") == CommandResult { stdout: gouge }
    expect run_command("verify w") == CommandResult { stdout: "ok\n" }
  })
}

test "a block can be cut away altogether" with scenarios {
  with_workpiece(plate, () => {
    moves = "move 0 30 0\nmove 40 30 0\nmove 40 0 0\nmove 0 0 0\n"
    write_file("job", "tool 40 10\nplace 0 0 0\n{moves}")
    _ = run_command("cut w job --through 1")
    expect run_command("column w 0 0") == CommandResult {}
    _ = run_command("cut w job --through 3")
    expect run_command("cut w job").stdout == plate.status(4, 12000, 800)
    expect run_command("column w 20 15") == CommandResult {}
    expect run_command("verify w").stdout == "ok\n"
  })
}

test "the file of pages stops growing when batch after batch cuts the same pages" with scenarios {
  with_files(() => {
    write_file("stock", "block 64 64 100\n")
    layers = List.filled_by(40, depth => "move 32 32 {99 - depth}\n")
    write_file("job", "tool 200 200\nplace 32 32 100\n{layers.join("")}")
    sizes = [("short", 4), ("long", 40)].map(((folder, moves)) => {
      _ = run_command("new {folder} stock --page-size 256")
      expect run_command("cut {folder} job --batch 1 --through {moves}").exit_code == 0
      bytes_in("{folder}/block.pages").size
    })

    expect sizes[1] == sizes[0]
  })
}
