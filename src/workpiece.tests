import system { FakeDisk }
import ./model
import ./stock { Stock }

with Fs, Disk, FileInfo, FileControl = FakeDisk.new()

fn setup() -> Setup {
  Setup { stock: Stock { block: model.box(0, 0, 0, 2, 2, 10), protected: [] }, page_size: 256 }
}

test "a job keeps out all but those who read just the log" {
  create("w", setup())
  _job = Cutter.open("w")
  expect Cutter.open("w") fails Refusal.busy
  expect Workpiece.open("w") fails Refusal.busy
  expect create("w", setup()) fails Refusal.busy
  expect protect("w", [0, 0, 0, 1, 1, 1]) fails Refusal.busy
  expect read_history("w").progress.moves == 0
}

test "a reader of pages keeps out a job, but not another reader" {
  create("w", setup())
  _reader = Workpiece.open("w")
  expect Cutter.open("w") fails Refusal.busy
  expect protect("w", [0, 0, 0, 1, 1, 1]) fails Refusal.busy
  expect Workpiece.open("w").verify() succeeds
}

test "a job is logged each time that a batch is full" {
  io.save("job", "tool 4 1\nplace 1 1 9\n{"move 1 1 9\n".repeat(7)}")
  create("whole", setup())
  _ = cut("whole", "job", 3, none)
  create("by_hand", setup())
  for last in [3, 6, 7] { _ = cut("by_hand", "job", 100, last) }
  expect io.read("whole/block.log") == io.read("by_hand/block.log")
}
