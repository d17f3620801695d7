// The crashes of holders and rapids.
import random
import server/scenarios { CommandResult, run_command, write_file }
import ../main { with_files, with_workpiece }
import ../model
import ./samples { crashing, job_of }

test "crashes are counted in the totals, and give exit code 1 from then on" with scenarios {
  with_workpiece(crashing, () => {
    totals = crashing.status(12, 718, 0, crashes: 6)
    for options in ["--batch {each(1, 4, 100)}", "", "--through 0"] {
      expect run_command("cut w job {options}") == CommandResult { exit_code: 1, stdout: totals }
    }

    expect run_command("status w") == CommandResult { stdout: totals }
    expect run_command("verify w") == CommandResult { stdout: "ok\n" }
    expect run_command("column w 24 15").stdout == "0 4 protected\n4 10 waste\n17 20 waste\n"
  })
}

const crash_list = """
  move 7 line 11 rapid 0 holder 108 box 22 7 17 26 17 20
  move 8 line 12 rapid 0 holder 122 box 19 9 17 30 21 20
  move 9 line 13 rapid 0 holder 122 box 19 9 17 30 21 20
  move 10 line 14 rapid 0 holder 188 box 18 7 17 30 21 20
  move 11 line 15 rapid 36 holder 36 box 22 8 17 26 12 20
  move 12 line 18 rapid 24 holder 0 box 0 24 0 4 26 3

  """

test "each crash is listed with its move, its line, its cells and its box" with scenarios {
  with_workpiece(crashing, () => {
    expect run_command("crashes w") == CommandResult {}
    _ = run_command("cut w job --batch {each(1, 4, 100)}")
    expect run_command("crashes w") == CommandResult { stdout: crash_list }
  })
}

test "a job that's stopped anywhere lists the model's crashes, and cuts as it does when bare" (
  seed: u64,
) with scenarios {
  var rng = random.new(seed)
  moves = List.filled_by(8, _ => model.random_held_move(edit rng, -6, 18, 6))
  var block = model.Block.new(24, 16, 10, []), lines = List<Text>()
  for at, move in moves {
    line = job_of(moves[..at + 1]).lines().size
    lines.push(
      if block.crash(move) is some(crash) {
        (x, y, z) = (crash.box.x, crash.box.y, crash.box.z)
        "move {at + 1} line {line} rapid {crash.rapid} holder {crash.holder} "
          + "box {x.low} {y.low} {z.low} {x.high} {y.high} {z.high}\n"
      } else {
        ""
      }
    )

    _ = block.cut(move)
  }

  with_files(() => {
    write_file("stock", "block 24 16 10\n")
    write_file("job", job_of(moves))
    write_file("bare", job_of(moves).replace("holder", "#").replace("rapid", "move"))
    _ = run_command("new w stock --page-size {[256, 300, 4096][rng.below(3)]}")
    _ = run_command("new v stock")
    for stop in [rng.below(9), rng.below(9), 8].sorted() {
      crashes = lines[..stop].count(line => not line.is_empty())
      bare = run_command("cut v bare --through {stop}")
      expect run_command("cut w job --batch {1 + rng.below(5)} --through {stop}")
        == if crashes > 0 {
          CommandResult { exit_code: 1, stdout: "{bare.stdout}crashes {crashes}\n" }
        } else {
          bare
        }

      expect run_command("crashes w") == CommandResult { stdout: lines[..stop].join("") }
    }

    expect run_command("report w") == run_command("report v")
    expect run_command("verify w") == CommandResult { stdout: "ok\n" }
  })
}
