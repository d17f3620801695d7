import ./model

fn problem_in(text: Str) -> Text {
  _ = Stock.parse(text) catch e { return "{e.line}: {e.problem}" }
  "none"
}

test "a stock file has a block and its protected boxes" {
  stock =
    Stock.parse("\u{feff}# A bracket\r\nblock 10 8 6\r\n\n\tprotect 1 2 0  10 8 3  # its base\n")
  expect stock
    == Stock { block: model.box(0, 0, 0, 10, 8, 6), protected: [model.box(1, 2, 0, 10, 8, 3)] }
  expect stock.cells() == 480
}

expect Stock.parse("block 1000000 1000000 1000000\n").cells() == 1_000_000_000_000_000_000

test problem_in {
  ""                                     => "1: expected 'block WIDTH DEPTH HEIGHT'"
  "protect 0 0 0 1 1 1\n"                => "1: expected 'block WIDTH DEPTH HEIGHT'"
  "block 1 1\n"                          => "1: expected 'block WIDTH DEPTH HEIGHT'"
  "block 1 0 1\n"                        => "1: 0 isn't between 1 and 1000000"
  "block 1 1 1.5\n"                      => "1: expected a whole number, but got '1.5'"
  "block 2 2 2\nblock 2 2 2\n"           => "2: expected 'protect X0 Y0 Z0 X1 Y1 Z1'"
  "block 2 2 2\nprotect 0 1 0 1 1 1\n"   => "2: the box is empty, since 1 isn't below 1"
  "block 2 2 2\n\nprotect 0 0 0 1 1 3\n" => "3: the box reaches outside the block"
  "block 2 9 9\nprotect 0 0 0 3 1 1\n"   => "2: the box reaches outside the block"
  "block 9 2 9\nprotect 0 0 0 1 3 1\n"   => "2: the box reaches outside the block"
  "block 9 9 2\nprotect 0 0 0 1 1 3\n"   => "2: the box reaches outside the block"
}
