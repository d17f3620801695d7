// Commands that run on one workpiece at the same time.
import server/scenarios { check_concurrent, run_command, write_file }
import ../main { AnyCommand, reads, with_files, with_workpiece }
import ./samples { boss, boss_columns, plate, protect_boss }

test "a command beside a job acts as if it ran before or after it" with scenarios {
  (other, is_paused) = (each(AnyCommand.all), each(false, true))
  with_workpiece(plate, () => {
    write_file("job", plate.job.replace("move 20 35 5", "rapid 20 35 5"))
    _ = run_command("cut w job --through 1")
    (first, second) = if is_paused { (other, AnyCommand.cut) } else { (AnyCommand.cut, other) }
    check_concurrent(first.on("w"), second.on("w"), reads: reads("w"), busy: ["is busy"])
  })
}

test "a command beside `protect` acts as if it ran before or after it" with scenarios {
  (other, is_paused) = (each(AnyCommand.all), each(false, true))
  with_workpiece(boss, () => {
    (first, second) = if is_paused {
      (other.on("w"), protect_boss)
    } else {
      (protect_boss, other.on("w"))
    }

    check_concurrent(first, second, reads: reads("w") + boss_columns, busy: ["is busy"])
  })
}

test "those who read just the log are never kept out by `protect`" with scenarios {
  with_workpiece(boss, () => {
    check_concurrent(protect_boss, each("status w", "report w", "crashes w"), reads: boss_columns)
  })
}

test "of two commands that make a workpiece in one folder, one wins" with scenarios {
  with_files(() => {
    write_file("other", "block 5 5 5\n")
    check_concurrent("new w stock", "new w other", reads: ["status w"], busy: ["is busy"])
  })
}
