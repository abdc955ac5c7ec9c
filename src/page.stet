// A page, and its bytes on the card. Each page carries its own number, so there's no table of
// places to keep safe: a page that moves takes all that's known about it along.
import cursor { Cursor }
import xxh

// A place on the card: a group, and an index among that group's pages.
pub data Slot { group: Int, index: Int }

// Counts the journal's rounds in which something was rewritten. Once in each is enough, since a
// page is written home once for the round however often it changed.
pub data WriteCount { rounds: Size = 0, last_round: Size = 0 }

// A free page has no contents.
pub data Page { number: Int, writes: WriteCount = WriteCount {}, contents: List<u8>? = none }

pub fn WriteCount.including(self, round: Int) -> WriteCount {
  if round == @last_round { self } else { WriteCount { rounds: @rounds + 1, last_round: round } }
}

// Filling a free page, freeing one or handing it over to another use says nothing of future writes,
// so those start the count again.
pub fn Page.changed_to(self, take contents: List<u8>?, round: Int, is_handed_over: Bool) -> Page {
  is_rewrite = @contents is not none and contents is not none and not is_handed_over
  writes = if is_rewrite { @writes.including(round) } else { WriteCount { last_round: round } }
  Page { number: @number, writes, contents }
}

const checksum_size = 8
pub const fields_size = 24

// How many bytes of contents a page holds.
pub fn capacity(page_size: Int) -> Int { page_size - checksum_size - fields_size }

pub fn Page.contents_size(self) -> Int { @contents?.size else 0 }

// Each part of the format has a spec function that gives its bytes. Its writer claims to append
// those, and its reader claims that if they come next, it returns that value and moves past them.

pub spec fn number_bytes(number: Int) -> List<u8> { u32.wrap(number).le_bytes() }

pub spec fn count_bytes(count: Size) -> List<u8> { u64(count).le_bytes() }

pub spec fn WriteCount.bytes(self) -> List<u8> { count_bytes(@rounds) + count_bytes(@last_round) }

spec fn contents_bytes(contents: List<u8>?) -> List<u8> {
  if contents is some(bytes) { number_bytes(bytes.size + 1) + bytes } else { number_bytes(0) }
}

pub spec fn Page.bytes(self) -> List<u8> {
  number_bytes(@number) + @writes.bytes() + contents_bytes(@contents)
}

pub spec fn is_number(number: Int) -> Bool { 0 <= number < 1 << 32 }

pub spec fn Page.is_encodable(self) -> Bool {
  is_number(@number) and is_number(@contents_size() + 1)
}

pub fn encode_number(number: Int, edit out: List<u8>) {
  claim is_number(number) and out == old out + number_bytes(number)

  out.put_le32(u32(number))
}

pub fn encode_count(count: Size, edit out: List<u8>) {
  claim out == old out + count_bytes(count)

  out.put_le64(u64(count))
}

pub fn WriteCount.encode_to(self, edit out: List<u8>) {
  claim out == old out + @bytes()

  encode_count(@rounds, edit out)
  encode_count(@last_round, edit out)
}

pub fn Page.encode_to(self, edit out: List<u8>) {
  claim out.size == old out.size + fields_size + @contents_size()
  claim @is_encodable() and out == old out + @bytes()

  encode_number(@number, edit out)
  @writes.encode_to(edit out)
  encode_number(if @contents is some(contents) { contents.size + 1 } else { 0 }, edit out)
  if @contents is some(contents) { out.extend(contents) }
}

pub fn decode_number(edit input: Cursor) -> Int {
  claim every number: Int {
    if is_number(number) and (old input.rest).starts_with(number_bytes(number)) {
      succeeds and result == number and old input.rest == number_bytes(number) + input.rest
    }
  }

  input.le32()
}

pub fn decode_count(edit input: Cursor) -> Size {
  claim every count: Size {
    if (old input.rest).starts_with(count_bytes(count)) {
      succeeds and result == count and old input.rest == count_bytes(count) + input.rest
    }
  }

  offset = input.position()
  Size.of(input.le64()) else fail cursor.Error { offset, kind: :too_large }
}

pub fn decode_write_count(edit input: Cursor) -> WriteCount {
  claim every count: WriteCount {
    if (old input.rest).starts_with(count.bytes()) {
      succeeds and result == count and old input.rest == count.bytes() + input.rest
    }
  }

  WriteCount { rounds: decode_count(edit input), last_round: decode_count(edit input) }
}

pub fn decode(edit input: Cursor) -> Page {
  claim every saved: Page {
    if saved.is_encodable() and (old input.rest).starts_with(saved.bytes()) {
      succeeds and result == saved and old input.rest == saved.bytes() + input.rest
    }
  }

  var page = Page { number: decode_number(edit input), writes: decode_write_count(edit input) }
  size_plus_one = decode_number(edit input)
  if size_plus_one > 0 { page.contents = copy input.bytes(size_plus_one - 1) }
  page
}

// It depends on the slot, so that a page that lands in the wrong place doesn't count there.
fn checksum(body: [u8], slot: Slot) -> u64 {
  xxh.xxh64(body, seed: (u64.wrap(slot.group) <<% 32) | u64.wrap(slot.index))
}

// Whether these bytes hold this page, with the right checksum for this slot.
pub spec fn Page.is_in(self, image: List<u8>, slot: Slot) -> Bool {
  opaque
  @is_encodable()
    and image.size >= checksum_size
    and image[checksum_size..].starts_with(@bytes())
    and image.load_le64(0) == checksum(image[checksum_size..], slot)
}

// The bytes that fill this page's slot.
pub fn Page.image(self, slot: Slot, page_size: Int) -> List<u8> {
  require @contents_size() <= capacity(page_size)
  claim result.size == page_size and @is_in(result, slot)

  var image = List.filled(checksum_size, u8(0))
  @encode_to(edit image)
  image.grow_to(page_size, 0)
  image.store_le64(0, checksum(image[checksum_size..], slot))
  image
}

// Returns none if the bytes are scrambled.
pub fn from_image(image: [u8], slot: Slot) -> Page? {
  claim if result is some(found) { found.contents_size() <= capacity(image.size) }
  claim every saved: Page {
    if saved.is_in(image, slot) { result == saved }
  }

  stored = try image.le64(0)
  body = image[checksum_size..]
  if stored != checksum(body, slot) { return none }
  var input = cursor.new(body)
  decode(edit input) catch _ { return none }
}

// A page reads back from its image.
pub proof fn reads_back(saved: Page, slot: Slot, page_size: Size) {
  require saved.contents_size() <= capacity(page_size)
  claim if saved.image(slot, page_size) returns image { from_image(image, slot) == saved }
}
