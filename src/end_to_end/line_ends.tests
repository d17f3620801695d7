// Stock files and job files, however their lines end and wherever they're cut off.
import random
import server/scenarios { CommandResult, run_command, write_file }
import ../main { files_in, refusal, run_on, state_of, with_files, with_workpiece }
import ./samples { gouging_job, plate, safe_job, tall }

fn no_line_end(line: Int) -> CommandResult {
  refusal("line {line}: the last line has no line end, so the file may be cut short")
}

test "a comment can't hide the rest of a file whose lines end in CR" with scenarios {
  with_workpiece(plate, () => {
    (end, refused) = each(
      ("\n", refusal("line 1: a line has to end in LF or CR LF, and not in CR alone")),
      ("", no_line_end(1)),
    )

    write_file("old_stock", "block 40 30 10 # A bracket\rprotect 10 10 0 30 20 4\r{end}")
    expect run_command("new v old_stock") == refused
    write_file("old_job", "# A gouge\rtool 2 20\rplace 10 10 20\rmove 10 10 3\r{end}")
    expect run_command("cut w old_job") == refused
  })
}

table LineEnd | text: Str {
  lf          | "\n"
  cr_lf       | "\r\n"
  cr_cr_lf    | "\r\r\n"
  lf_cr       | "\n\r"
  cr          | "\r"
}

data Layout { has_comment: Bool, end: LineEnd }

fn lay_out(text: Str, layouts: [Layout]) -> Text {
  var file = ""
  for at, line in text.lines() {
    file.add("{line}{if layouts[at].has_comment { " # note" } else { "" }}{layouts[at].end.text}")
  }

  file
}

test "however its lines end, a file is read whole or refused" (layouts: [Layout; 4])
    with scenarios {
  with_files(() => {
    write_file("stock", lay_out("block 40 30 10\n\nprotect 10 10 0 30 20 4\n\n", layouts))
    write_file("job", lay_out("\ntool 2 20\nplace 10 10 20\nmove 10 10 3\n", layouts))
    made = run_command("new w stock")
    result = if made.exit_code == 0 { run_command("cut w job") } else { made }
    expect result == CommandResult { exit_code: 1, stdout: plate.status(1, 28, 1) }
      or (result.exit_code == 2 and layouts.any(layout => layout.end is :cr))
  })
}

test "a job that stops in the middle of a move is cut up to that move" with scenarios {
  with_workpiece(tall, () => {
    write_file("half", "tool 4 20\nplace -5 15 11\nmove 10 15 11\nmove 20 15 1")
    expect run_command("cut w half") == no_line_end(4)
    expect run_command("cut w half --through 0") == CommandResult { stdout: tall.status(1, 414, 0) }
    expect run_command("cut w job") == CommandResult { stdout: tall.status(2, 774, 0) }
  })
}

test "a stock that stops in the middle of a box makes nothing" with scenarios {
  with_files(() => {
    write_file("short", "block 40 30 20\nprotect 10 10 0 30 20 1")
    expect run_command("new w short") == no_line_end(2)
    expect files_in("w").all(file => file is none)
  })
}

test "white space may follow a job's last line end, but a comment may not" with scenarios {
  with_workpiece(tall, () => {
    write_file("comment", "{gouging_job}# finishing pa")
    expect run_command("cut w comment") == no_line_end(7)
    write_file("spaces", gouging_job.replace("\n", "\r\n") + "  ")
    expect run_command("cut w spaces")
      == CommandResult { exit_code: 1, stdout: tall.status(4, 1779, 26) }
  })
}

// Returns the lines that have an end, and whether there's more than white space after them.
fn ended_lines(file: [u8]) -> (List<[u8]>, Bool) {
  var lines = (file.strip_prefix("\u{feff}") else file).split('\n').list()
  rest = lines.pop() else panic("a split has at least one part")
  (lines, rest.any(byte => not byte.is_space()))
}

// Gives a workpiece the first `size` bytes of a job, and then all of it. At each point it has to be
// just like one that has only ever been given the whole job.
fn check_job_cut_off(job: [u8], size: Int, batch: Int) {
  (lines, is_mid_line) = ended_lines(job[..size])
  moves = lines.count(line => line.trim().starts_with("move"))
  with_workpiece(tall, () => {
    write_file("job", job)
    _ = run_command("new whole stock")
    so_far = run_command("cut whole job --through {moves}")
    expect run_on("cut w --batch {batch}", job[..size])
      == if is_mid_line { no_line_end(lines.size + 1) } else { so_far }
    expect state_of("w") == state_of("whole")
    expect run_on("cut w --through {moves}", job[..size]) == so_far

    expect run_command("cut w job") == run_command("cut whole job")
    expect state_of("w") == state_of("whole")
  })
}

test "at whichever byte a job is cut off, just its ended lines are cut" with scenarios {
  job = "\u{feff}tool 4 20 # é\r\nplace -5 15 11\n\n \tmove 10 15 11 \r\n# deep\nmove 20 15 3\n"
  check_job_cut_off(job, each(0..job.size + 1), 100)
}

test "any job that's cut off anywhere goes on to the whole job's report" (seed: u64)
    with scenarios {
  var rng = random.new(seed)

  // A long comment moves the other lines across the ends of the reader's chunks.
  heading = "#{"-".repeat(rng.below(2) * (3950 + rng.below(150)))}\n"
  var job = "{heading}tool {1 + rng.below(12)} {1 + rng.below(12)}\nplace 20 15 25\n"
  for _ in 0..1 + rng.below(8) {
    end = ["\n", "\r\n", " # note\n", "\n\n  "][rng.below(4)]
    job.add("move {rng.below(40)} {rng.below(30)} {rng.below(20)}{end}")
  }

  size = heading.size + rng.below(job.size - heading.size + 1)
  check_job_cut_off(job, size, 1 + rng.below(4))
}

test "at whichever byte a stock is cut off, a box is whole or absent" with scenarios {
  stock = "\u{feff}block 40 30 20 # é\r\n\n \tprotect 10 10 0 30 20 14 \r\n"
  part = stock.bytes[..each(0..stock.size + 1)]
  (lines, is_mid_line) = ended_lines(part)
  with_files(() => {
    expect run_on("new w", part)
      == if is_mid_line {
        no_line_end(lines.size + 1)
      } else if lines.is_empty() {
        refusal("line 1: expected 'block WIDTH DEPTH HEIGHT'")
      } else {
        CommandResult {}
      }

    if is_mid_line or lines.is_empty() {
      expect files_in("w").all(file => file is none)
    } else {
      expect run_command("column w 10 10").stdout
        == if lines.size == 3 { "0 14 protected\n14 20 waste\n" } else { "0 20 waste\n" }
    }
  })
}

// Whatever else may be wrong with a last line.
type Unended = List<u8> where not it.has('\n') and it.any(byte => not byte.is_space())

test "whatever a last line with no end holds, it gets the one message" (last: Unended)
    with scenarios {
  with_workpiece(tall, () => {
    for line in [last, concat(["move 1\r2 ", last]), concat(["#", last])] {
      expect run_on("new v", concat([tall.stock, line])) == no_line_end(3)
      expect run_on("cut w", concat([safe_job, line])) == no_line_end(5)
    }
  })
}

test "a move that's been cut needs its line end too, and then the job goes on" with scenarios {
  with_workpiece(tall, () => {
    _ = run_on("cut w", safe_job)
    expect run_on("cut w {each("", "--through 1")}", safe_job.trim()) == no_line_end(4)
    expect run_on("cut w", gouging_job)
      == CommandResult { exit_code: 1, stdout: tall.status(4, 1779, 26) }
  })
}
