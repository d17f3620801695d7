// Workpieces with a file that's damaged, lost or out of date.
import server/scenarios { CommandResult, read_file_bytes, remove_file, run_command, write_file }
import ../main {
  AnyCommand, bytes_in, copy_file, copy_workpiece, files_in, readers, reads, with_workpiece,
  workpiece_files,
}
import ./samples { boss, crashing, layers_job, plate, tall }

fn flip_bit(path: Str, at: Int) {
  var bytes = bytes_in(path)
  bytes[at] ^= 1
  write_file(path, bytes)
}

test "a damaged page is reported, and never cut" with scenarios {
  with_workpiece(plate, () => {
    _ = run_command("cut w job")
    flip_bit("w/block.pages", 1)
    write_file("job", "{plate.job}tool 100 100\nmove 20 15 0\n")
    for command in ["verify w", "cut w job"] {
      expect run_command(command) == CommandResult {
        exit_code: 3,
        stderr: "block: the workpiece is damaged: the page at slot 0 has the wrong checksum\n",
      }
    }

    expect run_command("status w").stdout == plate.status(3, 976, 0)
  })
}

test "damage to a finished job's last record doesn't bring material back" with scenarios {
  with_workpiece(plate, () => {
    _ = run_command("cut w job")
    flip_bit("w/block.log", bytes_in("w/block.log").size - 40)
    for command in ["status w", "report w", "crashes w", "verify w", "column w 0 0", "cut w job"] {
      expect run_command(command) is CommandResult { exit_code: 3, stdout: "", .. }
    }
  })
}

test "damage to the record of a full batch is reported" with scenarios {
  with_workpiece(tall, () => {
    write_file("job", "tool 4 20\nplace -5 15 11\n{"move 20 15 11\n".repeat(4096)}")
    start = bytes_in("w/block.log").size
    expect run_command("cut w job") == CommandResult { stdout: tall.status(4096, 774, 0) }
    flip_bit("w/block.log", bytes_in("w/block.log").size / 2)
    for command in reads("w") + ["cut w job"] {
      expect run_command(command) == CommandResult {
        exit_code: 3,
        stderr: "block: the workpiece is damaged: the log is unreadable at byte {start}\n",
      }
    }
  })
}

test "a workpiece that has lost a file is damaged" with scenarios {
  with_workpiece(plate, () => {
    _ = run_command("cut w job")
    name = each(workpiece_files)
    remove_file("w/{name}")
    expect run_command("verify w") == CommandResult {
      exit_code: 3,
      stderr: "block: the workpiece is damaged: {name} is missing\n",
    }
  })
}

test "with its pages lost, a workpiece still answers from its log, and is damaged otherwise"
    with scenarios {
  with_workpiece(crashing, () => {
    _ = run_command("cut w job")
    copy_workpiece("w", "v")
    remove_file("v/block.pages")
    for command in [AnyCommand.status, :report, :crashes] {
      expect command.run_in("v") == CommandResult { stdout: command.run_in("w").stdout }
    }

    for command in [AnyCommand.cut, :protect, :verify, :column] {
      expect command.run_in("v") == CommandResult {
        exit_code: 3,
        stderr: "block: the workpiece is damaged: block.pages is missing\n",
      }
    }
  })
}

// What can befall a file. A place is in thousandths of the file's size.
type Harm = lost | cut_short(Place) | changed(Place) | zeroed_from(Place)

type Place = Int where 0 <= it < 1000

fn Harm.befall(self, path: Str) {
  var bytes = bytes_in(path)
  match self {
    :lost => remove_file(path)
    :cut_short(place) => write_file(path, bytes[..bytes.size * place / 1000])
    :changed(place) => flip_bit(path, bytes.size * place / 1000)
    :zeroed_from(place) => {
      bytes[bytes.size * place / 1000..].fill(0)
      write_file(path, bytes)
    }
  }
}

test "whatever befalls a file, a command gives the right answer or reports damage" (harm: Harm)
    with scenarios {
  with_workpiece(plate, () => {
    _ = run_command("cut w job --through 1")
    copy_workpiece("w", "v")
    harm.befall("v/{each(workpiece_files)}")
    for command in readers + [:cut] {
      result = command.run_in("v")
      expect result == command.run_in("w")
        or result is CommandResult { exit_code: 3, stdout: "", .. }
    }
  })
}

test "whatever befalls a file, `protect` works or reports damage, as `cut` does" (harm: Harm)
    with scenarios {
  with_workpiece(boss, () => {
    harm.befall("w/{each(workpiece_files)}")
    for name in workpiece_files {
      if read_file_bytes("w/{name}") is some(bytes) { write_file("v/{name}", bytes) }
    }

    // The box and the move both need every page.
    write_file("job", boss.job.replace("place -5 15 12", "tool 200 1\nplace -5 15 12"))
    cut = run_command("cut v job --through 2")
    expect run_command("protect w 0 0 0 40 30 14") == CommandResult { ..cut, stdout: "" }
  })
}

fn reads_around_cuts(folder: Str) -> List<Text> {
  reads(folder) + ["cut {folder} job --through 0", "cut {folder} job"] + reads(folder)
}

test "an older end of the log gives that earlier state's answers, or damage" with scenarios {
  with_workpiece(plate, () => {
    write_file("job", layers_job)
    _ = run_command("cut w job --batch 1 --through {each(0..5)}")
    copy_workpiece("w", "v")
    _ = run_command("cut w job --batch {each(1, 2, 100)}")
    copy_file("v/block.log.end", "w/block.log.end")
    for at, command in reads_around_cuts("w") {
      result = run_command(command)
      if result.exit_code == 3 {
        expect result.stdout == ""
      } else {
        expect result == run_command(reads_around_cuts("v")[at])
      }
    }
  })
}

test "an older end that falls inside a later record is damage, and nothing is lost" with scenarios {
  with_workpiece(plate, () => {
    copy_file("w/block.log.end", "uncut.end")
    _ = run_command("cut w job --through 1")
    copy_file("w/block.log.end", "one_move.end")
    copy_file("uncut.end", "w/block.log.end")
    _ = run_command("cut w job --through 2")
    copy_file("one_move.end", "w/block.log.end")
    before = files_in("w")
    for command in reads("w") + ["cut w job"] {
      expect run_command(command) is CommandResult { exit_code: 3, stdout: "", .. }
    }

    expect files_in("w") == before
  })
}
