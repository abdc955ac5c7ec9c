// A page, and its bytes on the card. Each page carries its own number, so there's no table of
// places to keep safe: a page that moves takes all that's known about it along.
import cursor { Cursor }
import xxh

// A place on the card: a group, and an index among that group's pages.
pub data Slot { group: Int, index: Int }

// A free page has no contents.
pub data Page { number: Int, contents: List<u8>? = none }

const checksum_size = 8
pub const fields_size = 8

// How many bytes of contents a page holds.
pub fn capacity(page_size: Int) -> Int { page_size - checksum_size - fields_size }

pub fn Page.contents_size(self) -> Int { @contents?.size else 0 }

pub fn Page.encode_to(self, edit out: List<u8>) {
  out.put_le32(u32(@number))
  out.put_le32(if @contents is some(contents) { u32(contents.size + 1) } else { 0 })
  if @contents is some(contents) { out.extend(contents) }
}

pub fn decode_count(edit input: Cursor) -> Size {
  offset = input.position()
  Size.of(input.le64()) else fail cursor.Error { offset, kind: :too_large }
}

pub fn decode(edit input: Cursor) -> Page {
  var page = Page { number: input.le32() }
  size_plus_one = Int(input.le32())
  if size_plus_one > 0 { page.contents = copy input.bytes(size_plus_one - 1) }
  page
}

// It depends on the slot, so that a page that lands in the wrong place doesn't count there.
fn checksum(body: [u8], slot: Slot) -> u64 {
  xxh.xxh64(body, seed: (u64(slot.group) << 32) | u64(slot.index))
}

// The bytes that fill this page's slot.
pub fn Page.image(self, slot: Slot, page_size: Int) -> List<u8> {
  require @contents_size() <= capacity(page_size)

  var image = List.filled(checksum_size, u8(0))
  @encode_to(edit image)
  image.grow_to(page_size, 0)
  image.store_le64(0, checksum(image[checksum_size..], slot))
  image
}

// Returns none if the bytes are scrambled.
pub fn from_image(image: [u8], slot: Slot) -> Page? {
  stored = try image.le64(0)
  body = image[checksum_size..]
  if stored != checksum(body, slot) { return none }
  var input = cursor.new(body)
  decode(edit input) catch _ { return none }
}
