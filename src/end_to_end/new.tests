// Making a workpiece, which never writes over another, and the mistakes that commands refuse.
import server/scenarios { CommandResult, remove_file, run_command, write_file }
import ../main { bytes_in, files_in, refusal, with_files, with_workpiece, workpiece_files }
import ./samples { plate }

test "a new workpiece has all of its material" with scenarios {
  with_workpiece(plate, () => {
    expect run_command("status w") == CommandResult { stdout: plate.status(0, 0, 0) }
    expect run_command("column w 9 10") == CommandResult { stdout: "0 10 waste\n" }
    expect run_command("column w 10 10") == CommandResult { stdout: "0 4 protected\n4 10 waste\n" }
  })
}

test "mistakes are refused" with scenarios {
  with_workpiece(plate, () => {
    write_file("bad", "block 1 1 1\nprotect 1\n")
    expect run_command("new v bad") == refusal("line 2: expected 'protect X0 Y0 Z0 X1 Y1 Z1'")
    expect run_command("new v nothing") == refusal("\"nothing\": no such file or folder")
    expect run_command("status v") == refusal("there's no workpiece in that folder")
    expect run_command("crashes v") == refusal("there's no workpiece in that folder")
    expect run_command("new w stock") == refusal("that folder already has a workpiece")
    expect run_command("column w 40 0") == refusal("that point is outside the block")
    expect run_command("new v stock --page-size 255").exit_code == 2
  })
}

// What a folder has by the name of one of a workpiece's files.
type Occupant = absent | from_a_job | other(first: u8, rest: List<u8>)

test "a workpiece is made just where no file would be lost" (occupants: [Occupant; 3])
    with scenarios {
  with_workpiece(plate, () => {
    _ = run_command("cut w job")
    for at, name in workpiece_files {
      match occupants[at] {
        :absent => {}
        :from_a_job => write_file("v/{name}", bytes_in("w/{name}"))
        :other(first, rest) => write_file("v/{name}", concat([[first], rest]))
      }
    }

    before = files_in("v")
    result = run_command("new v stock")
    if before.all(file => file is none) {
      expect result == CommandResult {}
    } else {
      expect result.exit_code == 2 and files_in("v") == before
    }
  })
}

test "a workpiece that has lost its log's end isn't written over" with scenarios {
  with_workpiece(plate, () => {
    _ = run_command("cut w job")
    end = bytes_in("w/block.log.end")
    remove_file("w/block.log.end")
    expect run_command("new w stock")
      == refusal("that folder already has a block.log or a block.pages, which would be lost")
    write_file("w/block.log.end", end)
    expect run_command("status w").stdout == plate.status(3, 976, 0)
  })
}

test "a workpiece that was left unfinished can be made again, from any stock" with scenarios {
  with_files(() => {
    write_file("other", "block 5 5 5\n")
    _ = run_command("new w other")
    remove_file("w/block.log.end")
    expect run_command("status w") == refusal("there's no workpiece in that folder")
    expect run_command("new w stock") == CommandResult {}
    expect run_command("status w").stdout == plate.status(0, 0, 0)
  })
}
