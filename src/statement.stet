// The syntax that stock files and job files share: each line is a word and some whole numbers, and
// a # starts a comment.

// A mistake in a stock file or a job file. Lines count from 1.
pub data BadLine { line: Int, problem: Text }

pub data Statement { line: Int, word: Text, numbers: List<Int> }

// Returns none for a blank line or a comment.
pub fn Statement.parse(text: [u8], line: Int) -> Statement? {
  // What follows a CR looks like a line of its own, but a comment would run on over it.
  if text.trim().has('\r') {
    fail BadLine { line, problem: "a line has to end in LF or CR LF, and not in CR alone" }
  }

  words = text.cut('#').0.words().list()
  word = try words.first()
  var numbers = List<Int>()
  for digits in words[1..] {
    number = digits.to_int() else fail BadLine {
      line,
      problem: "expected a whole number, but got '{digits.utf8_lossy()}'",
    }

    numbers.push(number)
  }

  Statement { line, word: word.utf8_lossy(), numbers }
}

pub fn Statement.mistake(self, problem: Str) -> BadLine { BadLine { line: @line, problem } }

// Checks that there's one number for each name, and that they're all in range.
pub fn Statement.check(self, names: Str, least: Int, most: Int) {
  if @numbers.size != names.words().count() { fail @mistake("expected '{@word} {names}'") }
  if @numbers.first_where(number => not (least <= number <= most)) is some(number) {
    fail @mistake("{number} isn't between {least} and {most}")
  }
}
