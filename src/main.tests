// These tests run the real main on a simulated machine.
import server/scenarios { CommandResult, check_all_or_nothing, run_command, write_file }

const stock_file = "block 40 30 10\nprotect 10 10 0 30 20 4\n"

fn with_files(scene: fn()) {
  scenarios.run(main, autostart: false, files: [("stock", stock_file)], scene)
}

// Starts with an uncut workpiece in the folder w.
fn with_workpiece(scene: fn()) {
  with_files(() => {
    expect run_command("new w stock --page-size 256") == CommandResult {}
    scene()
  })
}

fn refusal(message: Str) -> CommandResult {
  CommandResult { exit_code: 2, stderr: "block: {message}\n" }
}

fn status(moves: Int, removed: Int, protected: Int) -> Text {
  "moves {moves}\noriginal 12000\nremoved {removed}\nremaining {12000 - removed}\n"
    + "protected-removed {protected}\n"
}

test "a new workpiece has all of its material" with scenarios {
  with_workpiece(() => {
    expect run_command("status w") == CommandResult { stdout: status(0, 0, 0) }
    expect run_command("column w 9 10") == CommandResult { stdout: "0 10 waste\n" }
    expect run_command("column w 10 10") == CommandResult { stdout: "0 4 protected\n4 10 waste\n" }
  })
}

test "mistakes are refused" with scenarios {
  with_workpiece(() => {
    write_file("bad", "block 1 1 1\nprotect 1")
    expect run_command("new v bad") == refusal("line 2: expected 'protect X0 Y0 Z0 X1 Y1 Z1'")
    expect run_command("new v nothing") == refusal("\"nothing\": no such file or folder")
    expect run_command("status v") == refusal("there's no workpiece in that folder")
    expect run_command("new w stock") == refusal("that folder already has a workpiece")
    expect run_command("column w 40 0") == refusal("that point is outside the block")
    expect run_command("new v stock --page-size 255").exit_code == 2
  })
}

test "whatever fails, a workpiece is made whole or not at all" with scenarios {
  with_files(() => check_all_or_nothing("new w stock", reads: ["status w", "column w 10 10"]))
}
