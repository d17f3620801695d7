import system { FakeDisk }

with Fs, Disk, FileInfo, FileControl = FakeDisk.new()

fn open_to_add() -> LogFile {
  var log = LogFile.open("log", _ => {})
  log.recover()
  log
}

fn records() -> List<Text> {
  var seen = List<Text>(), seen_again = List<Text>()
  log = LogFile.open("log", record => seen.push(record.utf8_lossy()))
  log.each_record(record => seen_again.push(record.utf8_lossy()))
  expect seen_again == seen
  seen
}

fn log_of_two() -> LogFile {
  create("log", "one")
  var log = open_to_add()
  log.append("two")
  log
}

test "records come back in order, and seals don't show" {
  var log = log_of_two()
  log.seal()
  log.seal()
  expect io.read("log").size == 2 * frame_size(3) + frame_size(0)
  log.append("three")
  expect records() == ["one", "two", "three"]
}

test "a torn last record is dropped, and the log goes on from there" {
  log_of_two().file.resize(frame_size(3) + each(0..frame_size(3)))
  expect records() == ["one"]
  var log = open_to_add()
  log.append("2")
  expect records() == ["one", "2"]
}

test "a changed byte in any record of a sealed log is damage" {
  var log = log_of_two()
  log.seal()
  at = each(0..2 * frame_size(3))
  log.file.write_at(at, [io.read("log")[at] ^ 1])
  expect records() fails Damaged { .. }
}

test "damage to a long record is found too" {
  var log = log_of_two()
  log.append(List.filled(each((1 << 16) - 30, (1 << 16) - 23, 100_000), u8(7)))
  log.seal()
  log.file.write_at(2 * frame_size(3), [0xff, 0xff, 0xff])
  expect records() fails Damaged { problem: "the log is unreadable at byte 54" }
}
