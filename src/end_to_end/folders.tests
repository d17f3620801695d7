// Folders and files that are renamed, moved, linked or read-only.
import file_details
import io
import random
import server/scenarios { CommandResult, main_host, read_file_bytes, run_command, write_file }
import ../main {
  AnyCommand, add_unfinished_writes, copy_file, copy_workpiece, files_in, max_operations,
  moves_done, refusal, run_with_meddling, state_of, with_files, with_workpiece, workpiece_files,
}
import ./samples { crashing, layers_job, plate }

// The folder that w names is called first afterwards, and w names the one that was called second.
fn give_name_away(is_link: Bool) {
  main_host().run_function(() => if is_link {
    io.remove("w")
    file_details.make_symlink("second", "w")
  } else {
    io.rename("w", "first")
    io.rename("second", "w")
  })
}

test "whenever another workpiece takes its name, a command acts on just one of the two" (
  is_link: Bool,
  seed: u64,
) with scenarios {
  command = each(AnyCommand.all)
  var rng = random.new(seed)
  operation = 1 + rng.below(1 + rng.below(max_operations))
  with_files(() => {
    write_file("other", crashing.stock)
    for folder in ["first", "first_twin"] {
      main_host().run_function(() => io.make_folders("./{folder}"))
      if command is :new { continue }
      _ = run_command("new {folder} stock --page-size 256")
      _ = run_command("cut {folder} job --through 1")
    }

    for folder in ["second", "second_twin"] {
      _ = run_command("new {folder} other")
      _ = run_command("cut {folder} job --through 2")
    }

    main_host().run_function(() => if is_link {
      file_details.make_symlink("first", "w")
    } else {
      io.rename("first", "w")
    })

    (result, meddled) = run_with_meddling(command.on("w"), operation, () => give_name_away(is_link))
    if not meddled { give_name_away(is_link) }

    // It has acted as it does on a twin of one, and has left the other as that one's twin was.
    (first, second) = (files_in("first"), files_in("w"))
    (first_was, second_was) = (files_in("first_twin"), files_in("second_twin"))
    (on_first, on_second) = (command.run_in("first_twin"), command.run_in("second_twin"))
    expect (result, first, second) == (on_first, files_in("first_twin"), second_was)
      or (meddled and (result, first, second) == (on_second, first_was, files_in("second_twin")))
  })
}

fn link_files(from: Str, to: Str, names: [Text]) {
  main_host().run_function(() => {
    io.make_folders("./{to}")
    for name in names {
      file_details.make_hard_link("./{from}/{name}", "./{to}/{name}")
    }
  })
}

test "whenever its files are moved to another folder, a job finishes there or can resume" (
  seed: u64,
) with scenarios {
  var rng = random.new(seed)
  operation = 1 + rng.below(max_operations)
  with_workpiece(plate, () => {
    write_file("job", layers_job)
    _ = run_command("new unharmed stock")
    (result, meddled) = run_with_meddling("cut w job --batch 2", operation, () => {
      link_files("w", "moved", workpiece_files)
      main_host().run_function(() => for name in workpiece_files { io.remove("w/{name}") })
    })

    folder = if meddled { "moved" } else { "w" }
    totals = run_command("cut unharmed job --through {moves_done(folder)}")
    expect state_of(folder) == state_of("unharmed")

    // Files that go while it's still opening them are missing, as far as it can tell.
    expect (result == totals and moves_done(folder) == 5)
      or result is CommandResult { exit_code: 2, stdout: "", .. }
      or (result.stderr.ends_with("is missing\n") and moves_done(folder) == 0)
    expect run_command("cut {folder} job") == run_command("cut unharmed job")
  })
}

test "a file may be a symbolic link to another place in its folder" with scenarios {
  with_workpiece(plate, () => {
    name = each(workpiece_files)
    main_host().run_function(() => {
      io.make_folders("w/store")
      io.rename("w/{name}", "w/store/moved")
      file_details.make_symlink("store/moved", "w/{name}")
    })

    before = read_file_bytes("w/store/moved")
    expect run_command("cut w job --batch 1") == CommandResult { stdout: plate.status(3, 976, 0) }
    expect run_command("verify w") == CommandResult { stdout: "ok\n" }
    expect read_file_bytes("w/store/moved") != before
  })
}

test "a file can't be a symbolic link to a place outside its folder" with scenarios {
  with_workpiece(plate, () => {
    name = each(workpiece_files)
    main_host().run_function(() => {
      io.rename("w/{name}", "moved")
      file_details.make_symlink("../moved", "w/{name}")
    })

    before = read_file_bytes("moved")
    expect run_command("cut w job") is CommandResult { exit_code: 2, stdout: "", .. }
    expect read_file_bytes("moved") == before
  })
}

fn hard_linked() -> CommandResult {
  refusal(
    "the workpiece shares block.log or block.pages with another hard link, "
      + "so make a real copy, as with cp -r, and use that"
  )
}

test "a backup of hard links is refused, and so is its original until the links are gone"
    with scenarios {
  with_workpiece(plate, () => {
    _ = run_command("cut w job --through 1")
    link_files("w", "backup", workpiece_files)
    expect run_command("cut w job") == hard_linked()
    expect run_command("cut backup job --through 1") == hard_linked()

    done = CommandResult { stdout: plate.status(3, 976, 0) }
    copy_workpiece("w", "real")
    expect run_command("cut real job") == done
    main_host().run_function(() => io.remove_tree("backup"))
    expect run_command("cut w job") == done
  })
}

test "whichever files two workpieces share, a command on one leaves the other alone"
    with scenarios {
  (command, on_original) = (each(AnyCommand.all), each(false, true))
  is_linked = [each(false, true), each(false, true), each(false, true)]
  with_workpiece(plate, () => {
    _ = run_command("cut w job --through 1")
    add_unfinished_writes("w", 300)
    copy_workpiece("w", "real")
    for at, name in workpiece_files {
      if is_linked[at] { link_files("w", "v", [name]) } else { copy_file("w/{name}", "v/{name}") }
    }

    (folder, other) = if on_original { ("w", "v") } else { ("v", "w") }
    before = files_in("real")
    result = command.run_in(folder)
    expect files_in(other) == before

    // The log's end is only ever replaced, so it does no harm to share it.
    if command.verb is "cut" | "protect" and (is_linked[0] or is_linked[2]) {
      expect result == hard_linked() and files_in(folder) == before
    } else {
      expect result == command.run_in("real") and files_in(folder) == files_in("real")
    }
  })
}

test "whenever a backup of hard links is made during a job, both stay as some move left them" (
  seed: u64,
) with scenarios {
  var rng = random.new(seed)
  operation = 1 + rng.below(max_operations)
  with_workpiece(plate, () => {
    write_file("job", layers_job)
    (result, _) = run_with_meddling("cut w job --batch 2", operation, () => {
      link_files("w", "backup", workpiece_files)
    })

    _ = run_command("new unharmed stock")
    for folder in ["backup", "w"] {
      if files_in(folder).all(file => file is none) { continue }
      totals = run_command("cut unharmed job --through {moves_done(folder)}")
      expect state_of(folder) == state_of("unharmed")
      if folder == "w" {
        expect result == if moves_done("w") == 5 { totals } else { hard_linked() }
      }
    }
  })
}

test "a folder that can't be synced can be cut, and one that can't be changed can be read"
    with scenarios {
  with_workpiece(plate, () => {
    main_host().edit_disk(disk => { disk.can_sync_folders = false })
    expect run_command("cut w job") == CommandResult { stdout: plate.status(3, 976, 0) }
    before = state_of("w")
    main_host().run_function(() => file_details.chmod("w", 0o555))
    expect state_of("w") == before and before.all(result => result.exit_code == 0)
  })
}
