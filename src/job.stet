// Job files, which are read a line at a time, since they may be too long to hold.
import io
import xxh
import ./space { max_length }
import ./statement { Statement }
import ./sweep { Move, Point, Tool }

// What the lines so far have set up.
type Parser { line: Int = 0, tool: Tool? = none, position: Point? = none }

// Reads the next line, and returns its move if it has one.
fn Parser.read(edit self, text: [u8], has_end: Bool) -> Move? {
  @line += 1
  statement = try Statement.parse(text, @line, has_end)
  match statement.word {
    "tool" => {
      statement.check("DIAMETER LENGTH", 1, max_length)
      @tool = Tool { diameter: statement.numbers[0], length: statement.numbers[1] }
    }
    "place" => @position = point_of(statement)
    "move" => {
      to = point_of(statement)
      tool = @tool else fail statement.mistake("a 'tool' has to come before the first move")
      from = @position else fail statement.mistake("a 'place' has to come before the first move")
      @position = to
      return Move { tool, from, to }
    }
    else => fail statement.mistake("expected 'tool', 'place' or 'move'")
  }

  none
}

fn point_of(statement: Statement) -> Point {
  statement.check("X Y Z", -max_length, max_length)
  Point { x: statement.numbers[0], y: statement.numbers[1], z: statement.numbers[2] }
}

// `hash` covers the `moves` moves that have been read, and not their comments or spacing.
pub type Job {
  reader: io.Reader,
  parser: Parser = Parser {},
  pub readonly moves: Size = 0,
  pub readonly hash: u64 = 0,
}

pub fn Job.open(path: Path) -> Job { Job { reader: io.reader(path) } }

// The line of the last move that was read.
pub fn Job.line(self) -> Int { @parser.line }

pub fn Job.next_move(edit self) -> Move? {
  // Each move is counted and goes into the hash, however long the job is, and nothing else does.
  claim if succeeds and result is some(move) {
    @moves == old @moves + 1 and @hash == xxh.xxh64(bytes_of(move), old @hash)
  } else {
    @moves == old @moves and @hash == old @hash
  }

  loop {
    start = @reader.position()
    text = try @reader.read_until('\n')

    // The reader moves past an LF, but leaves it out of the text.
    move = @parser.read(text, has_end: @reader.position() > start + text.size) else continue
    @moves += 1
    @hash = hash_of(move, seed: @hash)
    return move
  }
}

fn hash_of(move: Move, seed: u64) -> u64 { xxh.xxh64(bytes_of(move), seed) }

// Moves that differ in any way give the hash different bytes.
pub proof fn nothing_is_left_out(a: Move, b: Move) {
  claim if bytes_of(a) == bytes_of(b) { a == b }
}

fn bytes_of(move: Move) -> [u8; 32] {
  (tool, from, to) = (move.tool, move.from, move.to)
  var bytes = [u8(0); 32]
  for at, number in [tool.diameter, tool.length, from.x, from.y, from.z, to.x, to.y, to.z] {
    bytes.store_le32(4 * at, u32.wrap(number))
  }

  bytes
}
