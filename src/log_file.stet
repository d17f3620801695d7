// A file of records that only grows. Each is synced before the next is written, so a crash can tear
// only the last, and a bad record anywhere else is damage.
//
// A record's frame is its size, a checksum of that, its bytes and a checksum of those. The numbers
// take 8 bytes each, and the checksums are seeded with the frame's offset. An empty frame is a
// seal, which only shows that the record before it was complete.
import io
import xxh
import ./damage { Damaged }

const header_size = 16
const checksum_size = 8

// `end` is where the last whole frame ends.
pub type LogFile { path: Path, file: io.File, end: Size, is_sealed: Bool }

fn checksum(bytes: [u8], at: Size) -> u64 { xxh.xxh64(bytes, u64(at)) }

fn frame(record: [u8], at: Size) -> List<u8> {
  size = u64(record.size).le_bytes()
  concat([size, checksum(size, at).le_bytes(), record, checksum(record, at).le_bytes()])
}

fn frame_size(record_size: Int) -> Int { header_size + record_size + checksum_size }

// Returns the record's size, if these bytes start with the header of a frame at this offset.
fn size_in_header(bytes: [u8], at: Size) -> Size? {
  if try bytes.le64(8) != checksum(bytes[..8], at) { return none }
  Size.of(bytes.load_le64(0))
}

fn read_record(file: io.File, at: Size) -> List<u8>? {
  size = try size_in_header(try file.read_exact(at, header_size), at)
  var record = try file.read_exact(at + header_size, size + checksum_size)
  stored = record.load_le64(size)
  record.truncate(size)
  if stored == checksum(record, at) { record } else { none }
}

// Whether a frame starts after `at`, in the file's first `size` bytes.
fn has_frame_after(file: io.File, at: Size, size: Size) -> Bool {
  window = 1 << 16
  for start in at + 1..size by window {
    bytes =
      file.read_exact(start, min(window + header_size, size - start)) else fail file.error(:changed)

    for offset in 0..min(window, bytes.size) {
      if size_in_header(bytes[offset..], start + offset) is not none { return true }
    }
  }

  false
}

// Makes a log that has one record. It appears whole or not at all.
pub fn create(path: Path, record: [u8]) { io.save_new(path, frame(record, 0)) }

// Passes on each record, and finds the log's end. What another run adds meanwhile is left out.
pub fn LogFile.open<E>(path: Path, visit: fn([u8]) fails E) -> LogFile {
  file = io.open(path)
  size = file.size()
  var end = 0, is_sealed = false
  while end < size and read_record(file, end) is some(record) {
    is_sealed = record.is_empty()
    if not is_sealed { visit(record) }
    end += frame_size(record.size)
  }

  if end == 0 or has_frame_after(file, end, size) { fail unreadable(end) }

  // The writer may not have synced its last record, and what's shown mustn't be undone by a power
  // cut.
  if not is_sealed { file.sync() }
  LogFile { path, file, end, is_sealed }
}

fn unreadable(at: Int) -> Damaged { Damaged { problem: "the log is unreadable at byte {at}" } }

// Goes through the same records again.
pub fn LogFile.each_record<E>(self, visit: fn([u8]) fails E) {
  var at = 0
  while at < @end {
    record = read_record(@file, at) else fail unreadable(at)
    if not record.is_empty() { visit(record) }
    at += frame_size(record.size)
  }
}

// Readies the log for appending, by replacing it with a durable copy that has no torn end. A sync
// that failed in an earlier run may have left a record readable but not on the disk, and neither
// syncing nor writing it again would mend that. Readers keep the old file, so they need no lock.
pub fn LogFile.recover(edit self) {
  claim if succeeds { io.save_with returned _ }

  io.save_with(@path, add => @file.read_with(max_bytes: @end, piece => add(piece)))
  @file = io.open_to_write(@path, create: false)
}

// The record is durable when this returns.
pub fn LogFile.append(edit self, record: [u8]) {
  claim if succeeds {
    io.File.write_at returned _
      and after io.File.write_at(_, _, _) returned _ { io.File.sync returned _ }
  }

  @file.write_at(@end, frame(record, @end))
  @file.sync() catch e {
    // Readers mustn't see a record that may never reach the disk. This handle is of no more use.
    _ = io.open_to_write(@path, create: false).resize(@end) catch _ {}
    fail e
  }

  @end += frame_size(record.size)
  @is_sealed = record.is_empty()
}

// After this, damage to the last record is reported, and doesn't pass for a torn write.
pub fn LogFile.seal(edit self) {
  if not @is_sealed { @append([]) }
}
