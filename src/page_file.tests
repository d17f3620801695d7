import system { FakeDisk }

with Fs, Disk, FileInfo, FileControl = FakeDisk.new()

fn new_file() -> PageFile { PageFile { file: io.open_to_write("pages"), page_size: 256 } }

test "bytes come back from as many slots as they need" {
  pages = new_file()
  var slots = Slots.new()
  size = each(1, 256, 257, 1000)
  bytes = List.filled_by(size, at => u8(at % 251))
  address = pages.write(bytes, edit slots)
  _ = pages.write("next", edit slots)
  expect address.slots.size == size.ceil_div(256)
  expect pages.read(address) == bytes
}

test "a replaced page stays readable until its slot is recycled" {
  pages = new_file()
  var slots = Slots.new()
  first = pages.write("first", edit slots)
  slots.release(first)
  expect pages.write("second", edit slots).slots == [1]
  expect pages.read(first) == "first".bytes

  slots.recycle()
  expect pages.write("third", edit slots).slots == [0]
  expect pages.write("fourth", edit slots).slots == [2]
  expect pages.read(first) fails Damaged { problem: "the page at slot 0 has the wrong checksum" }
}

test "reserved slots are passed over, and can't be reserved twice" {
  var slots = Slots.new()
  stored = Address { slots: [0, 2], size: 300, checksum: 0 }
  slots.reserve(stored)
  expect [slots.allocate(), slots.allocate()] == [1, 3]
  expect slots.reserve(stored) fails Damaged { problem: "two pages share slot 0" }
}

test "a file that was cut short is damaged" {
  pages = new_file()
  var slots = Slots.new()
  address = pages.write("first", edit slots)
  pages.file.resize(4)
  expect pages.read(address) fails Damaged { .. }
}

test "a changed byte in any slot of a page is damage" {
  pages = new_file()
  var slots = Slots.new()
  address = pages.write([7; 600], edit slots)
  pages.file.write_at(each(0, 255, 256, 512, 599), [6])
  expect pages.read(address) fails Damaged {
    problem: "the page at slot 0+1+2 has the wrong checksum",
  }
}

test "a changed byte is damage, however large the page and its slots are" {
  pages = PageFile { ..new_file(), page_size: each(256, 4096, 65_536) }
  var slots = Slots.new()
  size = (1 << each(8..19)) + 1
  address = pages.write(List.filled(size, u8(7)), edit slots)
  pages.file.write_at(each(0, size / 2, size - 1), [6])
  expect pages.read(address) fails Damaged { .. }
}
