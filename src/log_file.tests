import system { FakeDisk }

with Fs, Disk, FileInfo, FileControl = FakeDisk.new()

fn here() -> Home { Home.create(".") }

fn open_to_add() -> LogFile {
  var log = LogFile.open(here())
  log.recover()
  log
}

fn records() -> List<Text> {
  var seen = List<Text>()
  LogFile.open(here()).each_record(record => seen.push(record.utf8_lossy()))
  seen
}

fn log_of_two() -> LogFile {
  create(here(), "one")
  var log = open_to_add()
  log.append("two")
  log
}

test "records come back in order" {
  var log = log_of_two()
  log.append("three")
  expect records() == ["one", "two", "three"]
}

test "an unfinished write is dropped, even a whole one, and the log goes on from there" {
  first = log_of_two()
  first.file.add(frame("three", first.end)[..each(0..frame_size(5) + 1)])
  expect records() == ["one", "two"]
  var log = open_to_add()
  log.append("3")
  expect records() == ["one", "two", "3"]
}

fn flip_bit(path: Path, at: Int) { io.open_to_write(path).write_at(at, [io.read(path)[at] ^ 1]) }

test "a changed byte in any record is damage" {
  _ = log_of_two()
  flip_bit("block.log", each(0..2 * frame_size(3)))
  expect records() fails Damaged { .. }
}

test "a record of any size comes back, and a changed byte anywhere in it is damage" {
  size = (1 << each(3..21)) + 1
  var written: List<Text> = ["one", "two", "six"]
  place = each(0..3)
  written[place] = "x".repeat(size)
  create(here(), written[0])
  var log = open_to_add()
  for record in written[1..] { log.append(record) }
  expect records() == written

  // These are in the size, at the start, middle and end of the bytes, and in the checksum.
  start = place * frame_size(3)
  for at in [0, number_size, number_size + size / 2, number_size + size - 1, number_size + size] {
    flip_bit("block.log", start + at)
    expect records() fails Damaged { problem: "the log is unreadable at byte {start}" }
    flip_bit("block.log", start + at)
  }
}

test "a changed byte in the end is damage" {
  _ = log_of_two()
  flip_bit("block.log.end", each(0..frame_size(number_size)))
  expect records() fails Damaged { problem: "the log's end is unreadable" }
}

test "a log that was cut short is damaged, even between records" {
  log_of_two().file.resize(frame_size(3) + each(0..frame_size(3)))
  expect records() fails Damaged { problem: "the log is unreadable at byte 19" }
}

test "wherever the end is, the log has just the records that fill it, or it's damaged" {
  _ = log_of_two()
  end = each(0..3 * frame_size(3) + 1)
  save_end(here(), end)
  written: List<Text> = ["one", "two"]
  if end % frame_size(3) == 0 and end <= 2 * frame_size(3) {
    expect records() == written[..end / frame_size(3)]
  } else {
    expect records() fails Damaged { .. }
  }
}

test "whole records that have changed places are damage" {
  log = log_of_two()
  (bytes, size) = (io.read("block.log"), frame_size(3))
  log.file.write_at(0, concat([bytes[size..], bytes[..size]]))
  expect records() fails Damaged { problem: "the log is unreadable at byte 0" }
}
