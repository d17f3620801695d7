// The file of pages, which is an array of slots of one size. Nothing that the log refers to is ever
// written over, so the last logged model survives whatever happens to a later write.
import io
import xxh
import ./damage { Damaged }

// A slot has to hold a few entries of the index, and many pages have to fit in memory at once.
pub type PageSize = Int where 256 <= it <= 1 << 16

// Where some bytes are stored. They take one slot, unless they're too large and can't be split.
// The checksum is kept here and not in the slot, so that it also catches a write that was lost.
pub data Address { slots: List<u32>, size: Size, checksum: u64 }

// Which slots may be written.
pub type Slots {
  is_taken: List<Bool> = [],
  released: List<u32> = [],  // These stay taken until the log no longer refers to them.
  search_from: Size = 0,
}
  claim @search_from <= @is_taken.size and every slot in 0..@search_from { @is_taken[slot] }

spec fn Slots.has(self, slot: Int) -> Bool { 0 <= slot < @is_taken.size and @is_taken[slot] }

pub fn Slots.new() -> Slots { Slots {} }

// Marks the slots of a page that's already stored.
pub fn Slots.reserve(edit self, address: Address) {
  claim if succeeds {
    every slot: u32 {
      @has(slot) == ((old self).has(slot) or address.slots.has(slot))
    }
  }

  for slot in address.slots {
    @is_taken.grow_to(Int(slot) + 1, false)
    if @is_taken[slot] { fail Damaged { problem: "two pages share slot {slot}" } }
    @is_taken[slot] = true
  }
}

fn Slots.allocate(edit self) -> u32 {
  // A slot that's taken is never handed out, and the file grows only if none is free.
  claim not (old self).has(result)
  claim every slot in 0..Int(result) { (old self).has(slot) }
  claim every slot: Int { @has(slot) == ((old self).has(slot) or slot == result) }

  var slot = @search_from
  while slot < @is_taken.size and @is_taken[slot] { slot += 1 }
  @is_taken.grow_to(slot + 1, false)
  @is_taken[slot] = true
  @search_from = slot + 1
  u32(slot)
}

// Notes that a page has been replaced.
pub fn Slots.release(edit self, address: Address) {
  claim every slot: Int { @has(slot) == (old self).has(slot) }
  claim @released == old @released + address.slots

  @released.extend(address.slots)
}

// Frees the released slots. Call it only once their replacements are durably logged.
pub fn Slots.recycle(edit self) {
  claim every slot: u32 {
    @has(slot) == ((old self).has(slot) and not (old @released).has(slot))
  }

  claim @released.is_empty()

  for slot in replace(edit @released, []) {
    @is_taken[slot] = false
    @search_from = min(@search_from, Int(slot))
  }
}

pub data PageFile { file: io.File, page_size: PageSize }

pub fn PageFile.read(self, address: Address) -> List<u8> {
  claim if succeeds { xxh.xxh64(result) == address.checksum }

  var bytes = List<u8>()
  for slot in address.slots {
    size = min(@page_size, address.size - bytes.size)
    piece = @file.read_exact(Int(slot) * @page_size, size)
      else fail Damaged { problem: "the file of pages ends before slot {slot} does" }

    bytes.append(piece)
  }

  if xxh.xxh64(bytes) != address.checksum { fail address.damaged("has the wrong checksum") }
  bytes
}

// Fills whole slots, so that the disk needn't read what was there. The bytes aren't durable until
// the file is synced.
pub fn PageFile.write(self, bytes: [u8], edit slots: Slots) -> Address {
  // No byte of a slot that was taken is written over.
  claim before io.File.write_at(_, at, piece) {
    at % @page_size == 0 and piece.size == @page_size and not (old slots).has(at / @page_size)
  }

  var used = List<u32>()
  for piece in bytes.chunks(@page_size) {
    slot = slots.allocate()
    var padded = copy piece
    padded.grow_to(@page_size, 0)
    @file.write_at(Int(slot) * @page_size, padded)
    used.push(slot)
  }

  Address { slots: used, size: bytes.size, checksum: xxh.xxh64(bytes) }
}

// Cuts off the free slots at the end, which a writer has to do before it uses them. If a sync
// failed in an earlier run, space that the file gained then may lose whatever is written to it.
pub fn PageFile.trim(self, slots: Slots) {
  // No slot that's taken is cut off.
  claim before io.File.resize(_, new_size) {
    every slot: Int {
      if slots.has(slot) { (slot + 1) * @page_size <= new_size }
    }
  }

  last = slots.is_taken.find_last_where(is_taken => is_taken) else -1
  size = (last + 1) * @page_size
  if @file.size() > size { @file.resize(size) }
}

pub fn Address.damaged(self, problem: Str) -> Damaged {
  Damaged { problem: "the page at slot {@slots.map(slot => "{slot}").join("+")} {problem}" }
}
