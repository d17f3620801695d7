// A kill, a power cut or a failing disk leaves a whole state, from which the command can go on.
import server/scenarios { CommandResult, check_all_or_nothing, power_loss, run_command, write_file }
import ../main { moves_done, reads, state_of, with_files, with_workpiece }
import ./samples { boss, boss_columns, layers_job, plate, protect_boss }

test "whatever fails, a workpiece is made whole or not at all" with scenarios {
  with_files(() => check_all_or_nothing("new w stock", reads: ["status w", "column w 10 10"]))
}

test "whatever fails, a batch is cut whole or not at all" with scenarios {
  with_workpiece(plate, () => {
    _ = run_command("cut w job --through 1")
    check_all_or_nothing("cut w job", reads: reads("w"))
  })
}

test "whatever fails, the model is as some move left it, and the job resumes there" with scenarios {
  set_time_limit(120s)
  with_workpiece(plate, () => {
    write_file("job", layers_job)
    _ = run_command("new unharmed stock")
    simulate(() => { _ = run_command("cut w job --batch 2") })

    _ = run_command("cut unharmed job --through {moves_done("w")}")
    expect state_of("w") == state_of("unharmed")

    expect run_command("cut w job --batch 1") == run_command("cut unharmed job")
    power_loss()
    expect state_of("w") == state_of("unharmed")
    expect moves_done("w") == 5 and run_command("verify w").stdout == "ok\n"
    expect run_command("crashes w").stdout.lines().size == 3
  })
}

test "whatever fails, a box is protected whole or not at all" with scenarios {
  with_workpiece(boss, () => check_all_or_nothing(protect_boss, reads: reads("w") + boss_columns))
}

test "after whatever stops `protect`, it can be run again and the job goes on" with scenarios {
  set_time_limit(120s)
  with_workpiece(boss, () => {
    simulate(() => { _ = run_command(protect_boss) })

    expect run_command(protect_boss) == CommandResult {}
    power_loss()
    expect run_command("cut w job").stdout == boss.status(4, 2460, 312, crashes: 1)
    expect run_command("verify w").stdout == "ok\n"
  })
}
