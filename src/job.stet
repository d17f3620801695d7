// Job files, which are read a line at a time, since they may be too long to hold.
import ./space { max_length }
import ./statement { Statement }
import ./sweep { Move, Point, Tool }

// What the lines so far have set up.
pub type Parser { pub readonly line: Int = 0, tool: Tool? = none, position: Point? = none }

pub fn Parser.new() -> Parser { Parser {} }

// Reads the next line, and returns its move if it has one.
pub fn Parser.read(edit self, text: [u8]) -> Move? {
  @line += 1
  statement = try Statement.parse(text, @line)
  match statement.word {
    "tool" => {
      statement.check("DIAMETER LENGTH", 1, max_length)
      @tool = Tool { diameter: statement.numbers[0], length: statement.numbers[1] }
    }
    "place" => @position = point_of(statement)
    "move" => {
      to = point_of(statement)
      tool = @tool else fail statement.mistake("a 'tool' has to come before the first move")
      from = @position else fail statement.mistake("a 'place' has to come before the first move")
      @position = to
      return Move { tool, from, to }
    }
    else => fail statement.mistake("expected 'tool', 'place' or 'move'")
  }

  none
}

fn point_of(statement: Statement) -> Point {
  statement.check("X Y Z", -max_length, max_length)
  Point { x: statement.numbers[0], y: statement.numbers[1], z: statement.numbers[2] }
}
