import system { FakeDisk }
import ./history { Setup }
import ./model
import ./workpiece { Workpiece }

with Fs, Disk, FileInfo, FileControl = FakeDisk.new()

fn setup() -> Setup {
  Setup { stock: Stock { block: model.box(0, 0, 0, 2, 2, 10), protected: [] }, page_size: 256 }
}

test "a job keeps out all but those who read just the log" {
  workpiece.create("w", setup())
  _job = Writer.open("w")
  expect Writer.open("w") fails Refusal.busy
  expect Workpiece.open("w") fails Refusal.busy
  expect workpiece.create("w", setup()) fails Refusal.busy
  expect protect("w", [0, 0, 0, 1, 1, 1]) fails Refusal.busy
  expect workpiece.read_history("w").progress.moves == 0
}

test "a reader of pages keeps out a job, but not another reader" {
  workpiece.create("w", setup())
  _reader = Workpiece.open("w")
  expect Writer.open("w") fails Refusal.busy
  expect protect("w", [0, 0, 0, 1, 1, 1]) fails Refusal.busy
  expect Workpiece.open("w").verify() succeeds
}

test "a job is logged each time that a batch is full" {
  io.save("job", "tool 4 1\nplace 1 1 9\n{"move 1 1 9\n".repeat(7)}")
  workpiece.create("whole", setup())
  _ = cut("whole", "job", 3, none)
  workpiece.create("by_hand", setup())
  for last in [3, 6, 7] { _ = cut("by_hand", "job", 100, last) }
  expect io.read("whole/block.log") == io.read("by_hand/block.log")
}
