// Job files, which are read a line at a time, since they may be too long to hold.
import file_details
import io
import system { FileTime }
import unix { Metadata }
import xxh
import ./refusal { Refusal }
import ./space { max_length }
import ./statement { Statement }
import ./sweep { Holder, Move, Point, Tool, max_holder_cylinders }

// What the lines so far have set up.
type Parser { line: Int = 0, tool: Tool? = none, holder: Holder = [], position: Point? = none }

// Reads the next line, and returns its move if it has one.
fn Parser.read(edit self, text: [u8], has_end: Bool) -> Move? {
  @line += 1
  statement = try Statement.parse(text, @line, has_end)
  match statement.word {
    "tool" => {
      @tool = cylinder_of(statement)
      @holder = []
    }
    "holder" => {
      cylinder = cylinder_of(statement)
      if @tool is none {
        fail statement.mistake("a 'tool' has to come before the first holder")
      }

      if @holder.size == max_holder_cylinders {
        fail statement.mistake("a tool can't have more than {max_holder_cylinders} holders")
      }

      @holder.push(cylinder)
    }
    "place" => @position = point_of(statement)
    "move" | "rapid" => {
      to = point_of(statement)
      tool = @tool else fail statement.mistake("a 'tool' has to come before the first move")
      from = @position else fail statement.mistake("a 'place' has to come before the first move")
      @position = to
      return Move { tool, from, to, holder: @holder, is_rapid: statement.word == "rapid" }
    }
    else => fail statement.mistake("expected 'tool', 'holder', 'place', 'move' or 'rapid'")
  }

  none
}

fn cylinder_of(statement: Statement) -> Tool {
  statement.check("DIAMETER LENGTH", 1, max_length)
  Tool { diameter: statement.numbers[0], length: statement.numbers[1] }
}

fn point_of(statement: Statement) -> Point {
  statement.check("X Y Z", -max_length, max_length)
  Point { x: statement.numbers[0], y: statement.numbers[1], z: statement.numbers[2] }
}

// Which file this is, and when it last changed. Unlike its time of modification, which a program
// can put back, the system sets `changed` at every write.
data Version { device: Int, inode: Int, size: Int, modified: FileTime, changed: FileTime }

// Returns none for a pipe or a device, whose bytes can't change once they've been sent.
fn Version.of(file: Metadata) -> Version? {
  if file.kind is not :file { return none }
  Version {
    device: file.device,
    inode: file.inode,
    size: file.size,
    modified: file.modified,
    changed: file.changed,
  }
}

// `hash` covers the `moves` moves that have been read, and not their comments or spacing.
pub type Job {
  path: Path,
  version: Version?,
  reader: io.Reader,
  parser: Parser = Parser {},
  pub readonly moves: Size = 0,
  pub readonly hash: u64 = 0,
}

pub fn Job.open(path: Path) -> Job {
  file = io.open(path)
  version = Version.of(file_details.metadata_of(file))
  Job { path, version, reader: file.into_reader() }
}

// If this returns, all that has been read so far is from the job as it was opened, and the path
// still leads to that job.
pub fn Job.check_unchanged(self) {
  opened = @version else return
  now = file_details.metadata(@path, follow: true) else fail Refusal.job_changed
  if Version.of(now) != opened { fail Refusal.job_changed }
}

// The line of the last move that was read.
pub fn Job.line(self) -> Int { @parser.line }

pub fn Job.next_move(edit self) -> Move? {
  // Each move is counted and goes into the hash, however long the job is, and nothing else does.
  claim if succeeds and result is some(move) {
    spec plain = xxh.xxh64(bytes_of(move), old @hash)
    @moves == old @moves + 1
      and @hash
        == if move.holder.is_empty() and not move.is_rapid {
          plain
        } else {
          xxh.xxh64(extra_bytes_of(move), plain)
        }
  } else {
    @moves == old @moves and @hash == old @hash
  }

  loop {
    start = @reader.position()
    text = try @reader.read_until('\n')

    // The reader moves past an LF, but leaves it out of the text.
    move = @parser.read(text, has_end: @reader.position() > start + text.size) else continue
    @moves += 1
    @hash = hash_of(move, seed: @hash)
    return move
  }
}

// Logs hold the hash, so a move that has no holder and isn't a rapid has to keep the one that it
// had before there were such things.
fn hash_of(move: Move, seed: u64) -> u64 {
  hash = xxh.xxh64(bytes_of(move), seed)
  if move.holder.is_empty() and not move.is_rapid { return hash }
  xxh.xxh64(extra_bytes_of(move), hash)
}

// Moves that differ in any way give the hash different bytes.
pub proof fn nothing_is_left_out(a: Move, b: Move) {
  claim if bytes_of(a) == bytes_of(b) and extra_bytes_of(a) == extra_bytes_of(b) { a == b }
}

spec fn holds_point(bytes: [u8], at: Int, point: Point) -> Bool {
  bytes.le32(at) == u32.wrap(point.x)
    and bytes.le32(at + 4) == u32.wrap(point.y)
    and bytes.le32(at + 8) == u32.wrap(point.z)
}

fn bytes_of(move: Move) -> [u8; 32] {
  claim result.load_le32(0) == move.tool.diameter and result.load_le32(4) == move.tool.length
  claim holds_point(result, 8, move.from) and holds_point(result, 20, move.to)

  (tool, from, to) = (move.tool, move.from, move.to)
  var bytes = [u8(0); 32]
  for at, number in [tool.diameter, tool.length, from.x, from.y, from.z, to.x, to.y, to.z] {
    bytes.store_le32(4 * at, u32.wrap(number))
  }

  bytes
}

// A cylinder's numbers are never 0, so the zeros after the last one can't be taken for another.
fn extra_bytes_of(move: Move) -> [u8; 8 * max_holder_cylinders + 1] {
  claim result[0] == Int(move.is_rapid)
  claim every at in 0..max_holder_cylinders {
    result.load_le32(8 * at + 1) == (move.holder.get(at)?.diameter else 0)
      and result.load_le32(8 * at + 5) == (move.holder.get(at)?.length else 0)
  }

  var bytes = [u8(0); 8 * max_holder_cylinders + 1]
  bytes[0] = u8(Int(move.is_rapid))
  for at, cylinder in move.holder {
    bytes.store_le32(8 * at + 1, u32(cylinder.diameter))
    bytes.store_le32(8 * at + 5, u32(cylinder.length))
  }

  bytes
}
