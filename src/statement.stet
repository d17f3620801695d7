// The syntax that stock files and job files share: each line is a word and some whole numbers, and
// a # starts a comment.

// A mistake in a stock file or a job file. Lines count from 1.
pub data BadLine { line: Int, problem: Text }

pub data Statement { line: Int, word: Text, numbers: List<Int> }

const byte_order_mark = "\u{feff}"

// Returns none for a blank line or a comment. `has_end` says whether an LF came after the line.
pub fn Statement.parse(line_text: [u8], line: Int, has_end: Bool) -> Statement? {
  text = if line == 1 { line_text.strip_prefix(byte_order_mark) else line_text } else { line_text }

  // The start of a line can look like a whole one, as `move 20 15 1` does for `move 20 15 11`.
  if not has_end and not text.trim().is_empty() {
    fail BadLine { line, problem: "the last line has no line end, so the file may be cut short" }
  }

  // What follows a CR looks like a line of its own, but a comment would run on over it.
  if text.trim().has('\r') {
    fail BadLine { line, problem: "a line has to end in LF or CR LF, and not in CR alone" }
  }

  words = text.cut('#').0.words().list()
  word = try words.first()
  var numbers = List<Int>()
  for digits in words[1..] {
    number = digits.to_int() else fail BadLine {
      line,
      problem: "expected a whole number, but got '{digits.utf8_lossy()}'",
    }

    numbers.push(number)
  }

  Statement { line, word: word.utf8_lossy(), numbers }
}

pub fn Statement.mistake(self, problem: Str) -> BadLine { BadLine { line: @line, problem } }

// Checks that there's one number for each name, and that they're all in range.
pub fn Statement.check(self, names: Str, least: Int, most: Int) {
  if @numbers.size != names.words().count() { fail @mistake("expected '{@word} {names}'") }
  if @numbers.first_where(number => not (least <= number <= most)) is some(number) {
    fail @mistake("{number} isn't between {least} and {most}")
  }
}
