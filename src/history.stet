// What a workpiece's log says: how the block began, and how far its job has come. A batch takes
// effect at the moment that its record is logged.
import bytes { Bytes }
import io
import ./column { Volume }
import ./damage { Damaged }
import ./index { Entry }
import ./log_file { LogFile }
import ./page_file { PageSize }
import ./stock { Stock }

pub data Setup { stock: Stock, page_size: PageSize }

// The state after the job's first `moves` moves.
pub data Progress { moves: Size = 0, removed: Volume = Volume {}, root: Entry? }

pub fn Progress.remaining(self) -> Int { @root?.cells else 0 }

type Record = created(Setup)

Record is Bytes { is_saved = true }

pub type History { pub readonly setup: Setup, pub readonly progress: Progress, log: LogFile }

pub fn create(path: Path, setup: Setup) {
  log_file.create(path, bytes.encode(Record.created(setup)))
}

fn decode(record: [u8]) -> Record {
  bytes.try_decode<Record>(record) else fail Damaged { problem: "the log has an unknown record" }
}

pub fn History.open(take file: io.File) -> History {
  var state: (Setup, Progress)? = none
  log = LogFile.open(file, record => match decode(record) {
    :created(setup) => state = (setup, Progress { root: Entry.uncut(setup.stock.block) })
  })

  (setup, progress) = state else fail Damaged { problem: "the log doesn't describe a block" }
  History { setup, progress, log }
}
