// A page, and its bytes on the card. Each page carries its own number, so there's no table of
// places to keep safe: a page that moves takes all that's known about it along.
import cursor { Cursor }
import xxh

// A place on the card: a group, and an index among that group's pages.
pub data Slot { group: Int, index: Int }

// Counts the journal's rounds in which something was rewritten. Once in each is enough, since a
// page is written home once for the round however often it changed.
pub data WriteCount { rounds: Size = 0, last_round: Int = 0 }

// A free page has no contents.
pub data Page { number: Int, writes: WriteCount = WriteCount {}, contents: List<u8>? = none }

pub fn WriteCount.including(self, round: Int) -> WriteCount {
  if round == @last_round { self } else { WriteCount { rounds: @rounds + 1, last_round: round } }
}

// Filling a free page or freeing one says nothing of future writes, so those start the count again.
pub fn Page.changed_to(self, take contents: List<u8>?, round: Int) -> Page {
  is_rewrite = @contents is not none and contents is not none
  writes = if is_rewrite { @writes.including(round) } else { WriteCount { last_round: round } }
  Page { number: @number, writes, contents }
}

const checksum_size = 8
pub const fields_size = 24

// How many bytes of contents a page holds.
pub fn capacity(page_size: Int) -> Int { page_size - checksum_size - fields_size }

pub fn Page.contents_size(self) -> Int { @contents?.size else 0 }

pub fn WriteCount.encode_to(self, edit out: List<u8>) {
  out.put_le_i64(@rounds)
  out.put_le_i64(@last_round)
}

pub fn Page.encode_to(self, edit out: List<u8>) {
  claim out.size == old out.size + fields_size + @contents_size()

  out.put_le32(u32(@number))
  @writes.encode_to(edit out)
  out.put_le32(if @contents is some(contents) { u32(contents.size + 1) } else { 0 })
  if @contents is some(contents) { out.extend(contents) }
}

pub fn decode_count(edit input: Cursor) -> Size {
  offset = input.position()
  Size.of(input.le64()) else fail cursor.Error { offset, kind: :too_large }
}

pub fn decode_write_count(edit input: Cursor) -> WriteCount {
  WriteCount { rounds: decode_count(edit input), last_round: decode_count(edit input) }
}

pub fn decode(edit input: Cursor) -> Page {
  var page = Page { number: input.le32(), writes: decode_write_count(edit input) }
  size_plus_one = Int(input.le32())
  if size_plus_one > 0 { page.contents = copy input.bytes(size_plus_one - 1) }
  page
}

// It depends on the slot, so that a page that lands in the wrong place doesn't count there.
fn checksum(body: [u8], slot: Slot) -> u64 {
  xxh.xxh64(body, seed: (u64(slot.group) << 32) | u64(slot.index))
}

// The bytes that fill this page's slot.
pub fn Page.image(self, slot: Slot, page_size: Int) -> List<u8> {
  require @contents_size() <= capacity(page_size)

  var image = List.filled(checksum_size, u8(0))
  @encode_to(edit image)
  image.grow_to(page_size, 0)
  image.store_le64(0, checksum(image[checksum_size..], slot))
  image
}

// Returns none if the bytes are scrambled.
pub fn from_image(image: [u8], slot: Slot) -> Page? {
  claim if result is some(found) { found.contents_size() <= capacity(image.size) }

  stored = try image.le64(0)
  body = image[checksum_size..]
  if stored != checksum(body, slot) { return none }
  var input = cursor.new(body)
  decode(edit input) catch _ { return none }
}
