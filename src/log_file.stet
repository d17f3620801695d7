// A file of records that only grows, and a small file beside it that says where the records end.
// A record counts once that file has been replaced. So whatever is past the end is an unfinished
// write, anything wrong before it is damage, and readers need no lock.
//
// Both files hold frames. A frame is a size, that many bytes and their checksum. The numbers take
// 8 bytes each, and the checksum is seeded with the frame's offset.
import io
import xxh
import ./damage { Damaged }
import ./home { Home }

const number_size = 8
const records_name = "block.log"
const end_name = "block.log.end"

pub type LogFile { pub readonly home: Home, file: io.File, end: Size }

fn checksum(bytes: [u8], at: Size) -> u64 { xxh.xxh64(bytes, u64(at)) }

fn frame(record: [u8], at: Size) -> List<u8> {
  concat([u64(record.size).le_bytes(), record, checksum(record, at).le_bytes()])
}

fn frame_size(record_size: Int) -> Int { record_size + 2 * number_size }

// Returns none unless there's a whole frame at this offset.
fn read_record(file: io.File, at: Size) -> List<u8>? {
  // Whatever its size, a record is just what the file holds, and all of it matches its checksum.
  claim never uses files except [files.read]
  claim every contents: List<u8> {
    if succeeds and result is some(record) and io.holds(file.name, contents) {
      spec end = at + number_size + record.size
      contents.le64(at) == u64(record.size)
        and contents.slice(at + number_size, end) == record
        and contents.le64(end) == xxh.xxh64(record, u64(at))
    }
  }

  size = try Size.of((try file.read_exact(at, number_size)).load_le64(0))
  if frame_size(size) > file.size() - at { return none }
  var record = try file.read_exact(at + number_size, size + number_size)
  stored = record.load_le64(size)
  record.truncate(size)
  if stored == checksum(record, at) { record } else { none }
}

fn save_end(home: Home, end: Size) { home.save(end_name, frame(u64(end).le_bytes(), 0)) }

fn read_end(home: Home) -> Size? {
  record = try read_record(home.open_file(end_name), 0)
  Size.of(try record.le64(0))
}

pub fn exists(home: Home) -> Bool { home.has(end_name) }

// Whether the file of records has anything but the one record that an unfinished `create` leaves.
pub fn has_contents(home: Home) -> Bool {
  if not home.has(records_name) { return false }
  file = home.open_file(records_name)
  file.size() > (read_record(file, 0).map(first => frame_size(first.size)) else 0)
}

// Makes a log that has one record. It exists only once it's whole.
pub fn create(home: Home, record: [u8]) {
  home.save(records_name, frame(record, 0))
  save_end(home, frame_size(record.size))
}

// What another run adds after this is left out.
pub fn LogFile.open(take home: Home) -> LogFile {
  end = read_end(home) else fail Damaged { problem: "the log's end is unreadable" }

  // The writer may have stopped before it synced the folder, and a power cut mustn't undo what this
  // run shows or builds on.
  home.sync()
  file = home.open_file(records_name)
  LogFile { home, file, end }
}

pub fn LogFile.each_record<E>(self, visit: fn([u8]) fails E) {
  // A record that can't be read is never passed over, or taken for the log's end.
  claim if succeeds {
    every read_record(_, _) returned record { record is not none }
  }

  var at = 0
  while at < @end {
    record = read_record(@file, at)
      else fail Damaged { problem: "the log is unreadable at byte {at}" }
    at += frame_size(record.size)
    if at > @end {
      fail Damaged { problem: "the log's end is in the middle of a record" }
    }

    visit(record)
  }
}

// The end needs no such check, since it's replaced and never changed in place.
pub fn LogFile.has_other_hard_link(self) -> Bool { home.has_other_hard_link(@file) }

// Readies the log for appending. An unfinished write is cut off and not just written over, since if
// its sync failed, the space that it gained may lose whatever is written to it.
pub fn LogFile.recover(edit self) {
  // No record that counts is cut off.
  claim before io.File.resize(_, size) { size == old @end }

  @file = @home.open_file(records_name, to_write: true)
  if @file.size() > @end { @file.resize(@end) }
}

// The record is durable when this returns.
pub fn LogFile.append(edit self, record: [u8]) {
  // The end moves only once the record is on the disk.
  claim before save_end(_, _) {
    io.File.write_at returned _
      and after io.File.write_at(_, _, _) returned _ { io.File.sync(self: old @file) returned _ }
  }

  claim if succeeds { save_end returned _ }

  end = @end + frame_size(record.size)
  @file.write_at(@end, frame(record, @end))
  @file.sync()

  // If the files have been moved out, an end that's saved here is another log's, or nobody's.
  @home.check_has(records_name, @file)
  save_end(@home, end)

  // They may also have gone since that check. Then the log has kept its old end, so the record
  // doesn't count, and the caller mustn't report it or reuse the slots that it would have freed.
  @home.check_has(records_name, @file)
  @end = end
}
