// The command line: its arguments, its output and its exit codes.
import cli
import io
import system
import ./damage { Damaged }
import ./history { History, Setup }
import ./home
import ./log_file
import ./page_file { PageSize }
import ./refusal { Refusal }
import ./space { Position }
import ./statement { BadLine }
import ./stock { BadBox, Stock }
import ./workpiece { Workpiece }
import ./writer

// Only these functions check a new root's volume, so there's no other way to log one.
claim never uses log_file.LogFile.append except [History.record, History.record_box]

// The claims on these functions keep taken slots and logged records safe, so no other function may
// make these calls.
claim never uses io.File.write_at except [page_file.PageFile.write, log_file.LogFile.append]
claim never uses io.File.resize except [page_file.PageFile.trim, log_file.LogFile.recover]
claim never uses log_file.create except [workpiece.create]

// A name may come to mean another workpiece at any time, so a file is changed only through a folder
// that's held open.
claim never uses files except [
  files.read,
  io.File.write_at,
  io.File.resize,
  io.File.sync,
  home.Home.create,
  home.Home.open,
  io.Folder.lock,
  io.Folder.open_to_write,
  io.Folder.save,
  io.Folder.sync,
]

// Checks a cutting job against a model of the workpiece, which is kept in a folder.
type Command =
  | new(folder: cli.File, stock: cli.File, NewOptions)  // make an uncut workpiece
  | cut(folder: cli.File, job: cli.File, CutOptions)    // run a job, or resume it
  | status(folder: cli.File)                            // print the totals so far
  | report(folder: cli.File, ReportOptions)             // print what each move removed
  | crashes(folder: cli.File)                           // print each move that crashed
  | verify(folder: cli.File)                            // read every page, and recount the totals
  | column(folder: cli.File, x: Position, y: Position)  // print the material above one point
  // protect another box, which is given by two corners
  | protect(folder: cli.File, x0: Int, y0: Int, z0: Int, x1: Int, y1: Int, z1: Int)

data NewOptions {
  page_size: PageSize = 4096,  // the size of a page in bytes
}

data CutOptions {
  batch: BatchSize = 4096,  // how many moves to cut and log at a time
  through: Size?,           // stop after this move
}

data ReportOptions {
  protected: Bool,  // list only the moves that cut protected material
}

type BatchSize = Int where it >= 1

Command is cli.Cli
NewOptions is cli.Cli
CutOptions is cli.Cli
ReportOptions is cli.Cli

const exit_harmful_job: u8 = 1
const exit_refused: u8 = 2
const exit_damaged: u8 = 3

fn status_text(history: History) -> Text {
  progress = history.progress
  crashes = if progress.crashes > 0 { "crashes {progress.crashes}\n" } else { "" }
  """
    moves {progress.moves}
    original {history.setup.stock.cells()}
    removed {progress.removed.cells}
    remaining {progress.remaining()}
    protected-removed {progress.removed.protected}
    {crashes}
    """
}

fn print_report(history: History, options: ReportOptions, print: fn([u8]) fails io.Error) {
  history.each_credit((number, credit) => if credit.protected > 0 or not options.protected {
    print("move {number} line {credit.line} removed {credit.cells} protected {credit.protected}\n")
  })
}

fn print_crashes(history: History, print: fn([u8]) fails io.Error) {
  history.each_credit((number, credit) => if credit.crash is some(crash) {
    (x, y, z) = (crash.box.x, crash.box.y, crash.box.z)
    print("move {number} line {credit.line} rapid {crash.rapid} holder {crash.holder} ")
    print("box {x.low} {y.low} {z.low} {x.high} {y.high} {z.high}\n")
  })
}

fn run(command: Command, print: fn([u8]) fails io.Error) -> u8 {
  // Whatever its options, `cut` gives 1 just if some move so far has cut protected material or
  // crashed.
  claim if succeeds and command is :cut(_, _, _) {
    any writer.cut(_, _, _, _) returned history {
      result
        == if history.progress.removed.protected > 0 or history.progress.crashes > 0 {
          1
        } else {
          0
        }
    }
  }

  // A command looks its workpiece's name up just once.
  claim home.Home.open.calls.size + home.Home.create.calls.size <= 1

  match command {
    :new(folder, stock_file, options) => {
      stock = Stock.parse(io.reader(stock_file.path()).read_all())
      workpiece.create(folder.path(), Setup { stock, page_size: options.page_size })
    }
    :cut(folder, job_file, options) => {
      history = writer.cut(folder.path(), job_file.path(), options.batch, options.through)
      print(status_text(history))
      progress = history.progress
      if progress.removed.protected > 0 or progress.crashes > 0 { return exit_harmful_job }
    }
    :protect(folder, x0, y0, z0, x1, y1, z1) => {
      writer.protect(folder.path(), [x0, y0, z0, x1, y1, z1])
    }
    :status(folder) => print(status_text(workpiece.read_history(folder.path())))
    :report(folder, options) => print_report(workpiece.read_history(folder.path()), options, print)
    :crashes(folder) => print_crashes(workpiece.read_history(folder.path()), print)
    :verify(folder) => {
      Workpiece.open(folder.path()).verify()
      print("ok\n")
    }
    :column(folder, x, y) => for solid in Workpiece.open(folder.path()).column(x, y).solids {
      print("{solid.low} {solid.high} {solid.material.name}\n")
    }
  }

  0
}

fn complain(exit_code: u8, message: Str) -> u8 {
  io.report(exit_code, "block: {system.unquoted_line(message)}")
}

fn main() -> u8 {
  // A command's exit code is passed on, or else it's 2, as for lost output. A failure isn't 0 or 1.
  claim every run(_, _) returned code { result == code or result == 2 }
  claim if run failed _ { result >= 2 }

  command = cli.read<Command>("block") catch e { return cli.report(e) }
  var exit_code: u8 = 0
  io.with_stdout(print => exit_code = run(command, print)) catch e {
    return match e {
      BadLine(mistake) => complain(exit_refused, "line {mistake.line}: {mistake.problem}")
      BadBox(mistake) => complain(exit_refused, mistake.problem)
      Refusal(refusal) => complain(exit_refused, refusal.message)
      io.Error(error) => complain(exit_refused, "{error}")
      Damaged(damage) => complain(exit_damaged, "the workpiece is damaged: {damage.problem}")
    }
  }

  exit_code
}
