// Protecting another box, once a job has begun.
import random
import server/scenarios { CommandResult, run_command, write_file }
import ../main {
  add_unfinished_writes, box_is_cut, files_in, refusal, run_on, state_of, with_files,
  with_workpiece,
}
import ../model
import ./samples { boss, corners_of, job_of, protect_boss }

test "a box is protected in the middle of a job, which goes on with its next move" with scenarios {
  with_workpiece(boss, () => {
    for _ in 0..each(1, 2) { expect run_command(protect_boss) == CommandResult {} }
    expect run_command("protect w 30 20 0 41 30 10") == refusal("the box reaches outside the block")
    expect run_command("column w 20 5") == CommandResult { stdout: "0 14 protected\n14 15 waste\n" }
    expect run_command("cut w job")
      == CommandResult { exit_code: 1, stdout: boss.status(4, 2460, 312, crashes: 1) }
    expect run_command("report w").stdout
      == "move 1 line 3 removed 800 protected 0\nmove 2 line 5 removed 1280 protected 160\n"
        + "move 3 line 7 removed 168 protected 0\nmove 4 line 9 removed 212 protected 152\n"
    expect run_command("verify w") == CommandResult { stdout: "ok\n" }
  })
}

test "boxes that are added at any stops give the answers of a stock that has them" (seed: u64)
    with scenarios {
  var rng = random.new(seed), stock = "block 24 20 8\n"
  moves = List.filled_by(6, _ => model.random_held_move(edit rng, -4, 16, 9))
  var began = model.Block.new(24, 20, 8, []), block = copy began
  with_files(() => {
    write_file("job", job_of(moves))
    _ = run_on("new w --page-size {[256, 4096][rng.below(2)]}", stock)
    for done, move in moves {
      box = model.random_box(edit rng, model.box(0, 0, 0, 24, 20, 8))
      is_whole = block.removed_waste(began, box) == 0
      expect run_command("protect w {corners_of(box)}")
        == if is_whole { CommandResult {} } else { box_is_cut() }
      if is_whole {
        stock.add("protect {corners_of(box)}\n")
        _ = began.protect(box)
      }

      _ = block.cut(move)
      _ = run_command("cut w job --through {done + 1}")
    }

    _ = run_on("new v", stock)
    expect run_command("cut w job") == run_command("cut v job")
    expect state_of("w") == state_of("v")

    // The boxes have made no difference to what was removed, or to the crashes.
    _ = run_on("new bare", "block 24 20 8\n")
    _ = run_command("cut bare job")
    removals = ["w", "bare"].map(folder => {
      run_command("report {folder}").stdout.lines().map(line => copy line.cut_text(" protected").0)
    })

    expect removals[0] == removals[1]
    expect run_command("crashes w") == run_command("crashes bare")
  })
}

test "a bad box is refused for the reason that `new` gives, and no file changes" with scenarios {
  with_workpiece(boss, () => {
    (corners, reason) = each(
      ("5 5 5 5 6 6", "the box is empty, since 5 isn't below 5"),
      ("5 5 7 6 6 6", "the box is empty, since 7 isn't below 6"),
      ("0 0 0 1 31 1", "the box reaches outside the block"),
      ("0 0 0 1 1 21", "the box reaches outside the block"),
      ("0 -1 0 1 1 1", "-1 isn't between 0 and 1000000"),
      ("0 0 0 1000001 1 1", "1000001 isn't between 0 and 1000000"),
    )

    before = files_in("w")
    expect run_on("new v", "block 40 30 20\nprotect {corners}\n") == refusal("line 2: {reason}")
    expect run_command("protect w {corners}") == refusal(reason)
    expect files_in("w") == before
  })
}

test "`protect` needs a workpiece and six whole numbers" with scenarios {
  with_workpiece(boss, () => {
    expect run_command("protect v 0 0 0 1 1 1") == refusal("there's no workpiece in that folder")
    before = files_in("w")
    for corners in [
      "",
      "0 0 0 1 1",
      "0 0 0 1 1 1 1",
      "0 0 0 1 1 1.5",
      "0 0 0 1 1 {"9".repeat(20)}",
    ] {
      expect run_command("protect w {corners}") is CommandResult { exit_code: 2, stdout: "", .. }
    }

    expect files_in("w") == before
  })
}

test "a box is refused if even one cell of it was removed as waste, and no file changes"
    with scenarios {
  with_workpiece(boss, () => {
    add_unfinished_writes("w", 2)
    before = files_in("w")
    expect run_command("protect w 39 6 0 40 30 16") == box_is_cut()
    expect files_in("w") == before
    expect run_command("protect w 39 7 0 40 30 16") == CommandResult {}
    expect run_command("protect w 39 6 0 40 30 15") == CommandResult {}
  })
}

test "a box that has been gouged can be repeated or overlapped, and a cell counts once"
    with scenarios {
  with_workpiece(boss, () => {
    _ = run_command(protect_boss)
    (totals, report) = (run_command("cut w job"), run_command("report w"))
    for command in [protect_boss, "protect w 0 0 0 40 30 2", "protect w 0 0 0 33 30 12"] {
      expect run_command(command) == CommandResult {}
    }

    expect run_command("protect w 10 4 0 30 20 15") == box_is_cut()
    expect (run_command("cut w job"), run_command("report w")) == (totals, report)
    expect run_command("verify w") == CommandResult { stdout: "ok\n" }
  })
}

const overlapping_stock = "\u{feff}# two boxes that overlap\nblock 30 20 12\nprotect 5 5 0 20 15 6\nprotect 15 10 2 28 18 8\n"

test "a workpiece is gouged, takes a box again, and goes on with a longer job up to its bad line"
    with scenarios {
  job = "tool 3 12\nplace -3 2 9\nmove 33 2 9\nplace 2 12 12\nmove 26 12 3\n"
  longer = "# revised\n\n{job}tool 2 3\nplace 8 7 14\nmove 8 7 5\nholder 6 2\nmove 10 7 5\n"
    + "{"holder 1 1\n".repeat(7)}move 10 7 14\nholder 1 1\nmove 10 7 0\n"
  with_files(() => {
    expect run_on("new w --page-size 300", overlapping_stock) == CommandResult {}
    expect run_on("cut w", job) == CommandResult {
      exit_code: 1,
      stdout: "moves 2\noriginal 7200\nremoved 834\nremaining 6366\nprotected-removed 150\n",
    }

    expect run_command("protect w 0 3 0 4 8 10") == box_is_cut()
    expect run_command("protect w 15 10 2 28 18 8") == CommandResult {}
    expect run_on("cut w --batch 2", longer)
      == refusal("line 21: a tool can't have more than 8 holders")
    expect run_on("new w", overlapping_stock) == refusal("that folder already has a workpiece")
    expect run_command("status w") == CommandResult {
      stdout: "moves 5\noriginal 7200\nremoved 890\nremaining 6310\nprotected-removed 158\n"
        + "crashes 2\n",
    }

    expect run_command("report w --protected") == CommandResult {
      stdout: "move 2 line 5 removed 474 protected 150\nmove 3 line 10 removed 28 protected 4\n"
        + "move 4 line 12 removed 12 protected 4\n",
    }
  })
}
