// The block as it is before any cut, and the file that describes it.
import ./space { Bounds, Span, max_length }
import ./statement { BadLine, Statement }

pub data Stock { block: Bounds, protected: List<Bounds> }

pub fn Stock.cells(self) -> Int { @block.cells() }

pub fn Stock.parse(text: [u8]) -> Stock {
  line_ends = text.count(byte => byte == '\n')
  var stock: Stock? = none, line = 0
  for line_text in text.split('\n') {
    line += 1
    statement = Statement.parse(line_text, line, has_end: line <= line_ends) else continue
    if edit stock is some(started) {
      started.protected.push(protected_box(statement, started.block))
    } else {
      stock = Stock { block: block_of(statement), protected: [] }
    }
  }

  stock else fail BadLine { line, problem: "expected 'block WIDTH DEPTH HEIGHT'" }
}

// A mistake in a box that's given apart from a stock file.
pub data BadBox { problem: Text }

// Reads the corners as if they were on a `protect` line, so that they're refused for its reasons.
pub fn Stock.box_between(self, corners: [Int]) -> Bounds {
  // The box has just these corners, and doesn't reach past the block's.
  claim if succeeds {
    corners
        == [result.x.low, result.y.low, result.z.low, result.x.high, result.y.high, result.z.high]
      and result.x.high <= @block.x.high
      and result.y.high <= @block.y.high
      and result.z.high <= @block.z.high
  }

  statement = Statement { line: 1, word: "protect", numbers: corners }
  protected_box(statement, @block) catch mistake { fail BadBox { problem: mistake.problem } }
}

fn block_of(statement: Statement) -> Bounds {
  if statement.word != "block" {
    fail statement.mistake("expected 'block WIDTH DEPTH HEIGHT'")
  }

  statement.check("WIDTH DEPTH HEIGHT", 1, max_length)
  sides = statement.numbers.map(length => Span { low: 0, high: length })
  Bounds { x: sides[0], y: sides[1], z: sides[2] }
}

fn protected_box(statement: Statement, block: Bounds) -> Bounds {
  if statement.word != "protect" {
    fail statement.mistake("expected 'protect X0 Y0 Z0 X1 Y1 Z1'")
  }

  statement.check("X0 Y0 Z0 X1 Y1 Z1", 0, max_length)
  Bounds {
    x: side(statement, 0, block.x),
    y: side(statement, 1, block.y),
    z: side(statement, 2, block.z),
  }
}

fn side(statement: Statement, axis: Int, block_side: Span) -> Span {
  (low, high) = (statement.numbers[axis], statement.numbers[axis + 3])
  if low >= high {
    fail statement.mistake("the box is empty, since {low} isn't below {high}")
  }

  if high > block_side.high { fail statement.mistake("the box reaches outside the block") }
  Span { low, high }
}
