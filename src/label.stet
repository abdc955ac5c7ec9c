// The start of a card's file, which says how the card is laid out. Its numbers are little-endian.
//
//     preamble:  magic | the body's size (8 bytes) | the body's checksum (8 bytes)
//     body:      how many groups the journal has (4 bytes) | the card's description
import io
import xxh
import ./geometry
import ./layout { Layout }

const magic = "neighbor card 1\n"
const size_offset = magic.size
const checksum_offset = size_offset + 8
const preamble_size = checksum_offset + 8

// Where the description starts in the body.
const description_offset = 4

pub data NotACard {}

// The layout always comes from the description.
pub type Label { pub readonly description: Text, pub readonly layout: Layout }

// Without `journal_groups`, the journal has its default size.
pub fn Label.new(description: Str, journal_groups: Int?) -> Label {
  Label { description, layout: Layout.new(geometry.parse(description), journal_groups) }
}

pub fn Label.size(self) -> Int { preamble_size + description_offset + @description.size }

pub fn Label.encode(self) -> List<u8> {
  var body = List<u8>(), bytes = copy magic.bytes
  body.put_le32(u32(@layout.journal_groups))
  body.extend(@description)
  bytes.put_le64(u64(body.size))
  bytes.put_le64(xxh.xxh64(body))
  bytes + body
}

// `file_size` keeps a damaged label from asking for more memory than the file has bytes.
pub fn read(file: io.File, file_size: Int) -> Label {
  preamble = file.read_exact(0, preamble_size) else fail NotACard {}
  body_size = preamble.load_le64(size_offset)
  if not preamble.starts_with(magic) or body_size < description_offset or body_size > file_size {
    fail NotACard {}
  }

  body = file.read_exact(preamble_size, Int(body_size)) else fail NotACard {}
  if xxh.xxh64(body) != preamble.load_le64(checksum_offset) { fail NotACard {} }
  description = body[description_offset..].utf8() else fail NotACard {}
  Label.new(description, Int(body.load_le32(0))) catch _ { fail NotACard {} }
}
