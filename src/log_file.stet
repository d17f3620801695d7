// A file of records that only grows. Each is synced before the next is written, so a crash can tear
// only the last, and a bad record anywhere else is damage.
//
// A record's frame is its size, a checksum of that, its bytes and a checksum of those. The numbers
// take 8 bytes each, and the checksums are seeded with the frame's offset. An empty frame is a
// seal, which only shows that the record before it was complete.
import io
import xxh
import ./damage { Damaged }

const header_size = 16
const checksum_size = 8

// `end` is where the last whole frame ends, and `last_start` is where it starts.
pub type LogFile { file: io.File, last_start: Size, end: Size }

fn checksum(bytes: [u8], at: Size) -> u64 { xxh.xxh64(bytes, u64(at)) }

fn frame(record: [u8], at: Size) -> List<u8> {
  size = u64(record.size).le_bytes()
  concat([size, checksum(size, at).le_bytes(), record, checksum(record, at).le_bytes()])
}

fn frame_size(record_size: Int) -> Int { header_size + record_size + checksum_size }

// Returns the record's size, if these bytes start with the header of a frame at this offset.
fn size_in_header(bytes: [u8], at: Size) -> Size? {
  if try bytes.le64(8) != checksum(bytes[..8], at) { return none }
  Size.of(bytes.load_le64(0))
}

fn read_record(file: io.File, at: Size) -> List<u8>? {
  size = try size_in_header(try file.read_exact(at, header_size), at)
  var record = try file.read_exact(at + header_size, size + checksum_size)
  stored = record.load_le64(size)
  record.truncate(size)
  if stored == checksum(record, at) { record } else { none }
}

fn has_frame_after(file: io.File, at: Size) -> Bool {
  window = 1 << 16
  size = file.size()
  for start in at + 1..size by window {
    bytes =
      file.read_exact(start, min(window + header_size, size - start)) else fail file.error(:changed)

    for offset in 0..min(window, bytes.size) {
      if size_in_header(bytes[offset..], start + offset) is not none { return true }
    }
  }

  false
}

// Makes a log that has one record. It appears whole or not at all.
pub fn create(path: Path, record: [u8]) { io.save_new(path, frame(record, 0)) }

// Passes on each record, and finds the log's end. Another run may be adding to it.
pub fn LogFile.open<E>(take file: io.File, visit: fn([u8]) fails E) -> LogFile {
  file.lock(shared: true)
  var last_start = 0, end = 0
  while read_record(file, end) is some(record) {
    if not record.is_empty() { visit(record) }
    (last_start, end) = (end, end + frame_size(record.size))
  }

  if end == 0 or has_frame_after(file, end) { fail unreadable(end) }
  file.unlock()
  LogFile { file, last_start, end }
}

fn unreadable(at: Int) -> Damaged { Damaged { problem: "the log is unreadable at byte {at}" } }

// Goes through the records again. It takes no lock, so a slow reader doesn't hold up a job.
pub fn LogFile.each_record<E>(self, visit: fn([u8]) fails E) {
  var at = 0
  while at < @end {
    record = read_record(@file, at) else fail unreadable(at)
    if not record.is_empty() { visit(record) }
    at += frame_size(record.size)
  }
}

// Drops a torn end, and makes the last frame durable, which a writer has to do before it builds on
// it. The frame is written again because a sync that failed in an earlier run may have left it
// readable but not on the disk, and another sync wouldn't mend that.
pub fn LogFile.recover(self) {
  claim if succeeds { io.File.sync returned _ }

  record = read_record(@file, @last_start) else fail unreadable(@last_start)
  @file.lock()
  @file.resize(@end)
  @file.write_at(@last_start, frame(record, @last_start))
  @file.sync()
  @file.unlock()
}

// The record is durable when this returns.
pub fn LogFile.append(edit self, record: [u8]) {
  claim if succeeds {
    after io.File.write_at(_, _, _) returned _ { io.File.sync returned _ }
  }

  @file.lock()
  @file.write_at(@end, frame(record, @end))
  @file.sync()
  @file.unlock()
  (@last_start, @end) = (@end, @end + frame_size(record.size))
}

// After this, damage to the last record is reported, and doesn't pass for a torn write.
pub fn LogFile.seal(edit self) {
  if @end - @last_start > frame_size(0) { @append([]) }
}
