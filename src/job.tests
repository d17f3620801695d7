import system { FakeDisk }

with Fs, Disk, FileInfo, FileControl = FakeDisk.new()

fn moves_in(text: Str) -> List<Move> {
  var parser = Parser {}, moves = List<Move>()
  for line in text.lines() {
    if parser.read(line, has_end: true) is some(move) { moves.push(move) }
  }

  moves
}

fn problem_in(text: Str) -> Text {
  _ = moves_in(text) catch e { return "{e.line}: {e.problem}" }
  "none"
}

test "each move starts where the tool was left or placed" {
  (a, b, c) = (Point { x: -1, y: 2, z: 3 }, Point { x: 4, y: 5, z: 6 }, Point { x: 7, y: 8, z: 9 })
  (first, second) = (Tool { diameter: 2, length: 5 }, Tool { diameter: 3, length: 1 })
  expect moves_in(
    "tool 2 5\nplace -1 2 3\nmove 4 5 6\ntool 3 1\nmove 7 8 9\nplace 4 5 6\nmove 4 5 6"
  )
    == [
      Move { tool: first, from: a, to: b },
      Move { tool: second, from: b, to: c },
      Move { tool: second, from: b, to: b },
    ]
}

test "a holder applies to the moves after it, until the next tool" {
  (shank, chuck) = (Tool { diameter: 4, length: 3 }, Tool { diameter: 12, length: 10 })
  moves = moves_in("""
    tool 2 5
    place 0 0 0
    move 1 1 1
    holder 4 3
    rapid 2 2 2
    holder 12 10
    place 0 0 0
    move 3 3 3
    tool 2 5
    rapid 4 4 4
    """)

  expect moves.map(move => move.is_rapid) == [false, true, false, true]
  expect moves[0].holder == [] and moves[1].holder == [shank]
  expect moves[2].holder == [shank, chuck] and moves[3].holder == []
}

test "a tool takes eight holders, and so does the next" {
  full = "tool 1 1\n{"holder 1 1\n".repeat(8)}"
  expect problem_in(full + full) == "none"
  expect problem_in("{full}holder 1 1") == "10: a tool can't have more than 8 holders"
}

test problem_in {
  "# nothing\n"                => "none"
  "G1 1"                       => "1: expected 'tool', 'holder', 'place', 'move' or 'rapid'"
  "tool 0 1"                   => "1: 0 isn't between 1 and 1000000"
  "place 1 2"                  => "1: expected 'place X Y Z'"
  "place 1 2 -1000001"         => "1: -1000001 isn't between -1000000 and 1000000"
  "place 0 0 0\nmove 1 1 1"    => "2: a 'tool' has to come before the first move"
  "tool 1 1\nmove 1 1 1"       => "2: a 'place' has to come before the first move"
  "tool 1 1\nrapid 1 1 1"      => "2: a 'place' has to come before the first move"
  "rapid 1 1"                  => "1: expected 'rapid X Y Z'"
  "holder 1 1"                 => "1: a 'tool' has to come before the first holder"
  "tool 1 1\nholder 1 1 1"     => "2: expected 'holder DIAMETER LENGTH'"
  "tool 1 1\nholder 1 0"       => "2: 0 isn't between 1 and 1000000"
  "tool 1 1\nholder 1000001 1" => "2: 1000001 isn't between 1 and 1000000"
}

fn hash_in(text: Str) -> u64 {
  io.save("job", text)
  var job = Job.open("job")
  while job.next_move() is not none {}
  job.hash
}

// Two moves that share no line, so that each number belongs to just one of them.
fn two_moves(n: [Int]) -> Text {
  n.chunks(8)
    .map(m => {
      "tool {m[0]} {m[1]}\nplace {m[2]} {m[3]} {m[4]}\nmove {m[5]} {m[6]} {m[7]}\n"
    })
    .join("")
}

test "the hash changes with every number of every move, and with their order" {
  numbers = List.filled_by(16, at => at + 1)
  var changed = copy numbers
  changed[each(0..16)] += each(1, 256, 65_536)
  expect hash_in(two_moves(changed)) != hash_in(two_moves(numbers))
  expect hash_in(two_moves(numbers[8..] + numbers[..8])) != hash_in(two_moves(numbers))
}

fn held_move(n: [Int], word: Str) -> Text {
  holders = n.chunks(2).map(m => "holder {m[0]} {m[1]}\n").join("")
  "tool 4 6\n{holders}place 0 0 0\n{word} 1 2 3\n"
}

test "the hash changes with every number of a holder, with its size, and with a rapid" {
  numbers = List.filled_by(16, at => at + 1)
  var jobs = List<Text>()
  for word in ["move", "rapid"] {
    for size in 0..=8 { jobs.push(held_move(numbers[..2 * size], word)) }
    for at in 0..16 {
      for gain in [1, 256, 65_536] {
        var changed = copy numbers
        changed[at] += gain
        jobs.push(held_move(changed, word))
      }
    }
  }

  expect Set.of(jobs.map(job => hash_in(job))).size == jobs.size
}

test "a holder that no move has used isn't in the hash" {
  expect hash_in("tool 1 1\nholder 2 2\n{held_move([], "move")}holder 3 3\n")
    == hash_in(held_move([], "move"))
}

// Logs hold the hash, so a change to it would stop every unfinished job from being resumed.
test "the hash is the one that earlier builds logged" {
  expect hash_in("tool 4 20\nplace -5 15 6\nmove 45 15 6\nmove 1000000 -1000000 7\n")
    == 17444269245059061054
}
