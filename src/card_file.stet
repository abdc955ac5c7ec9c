// A simulated card in one file: a label that describes it, and then its pages in physical order.
// The label stands for what's printed on a real card, so it's written once and never scrambled.
import io
import xxh
import ./card { Card, Image }
import ./geometry
import ./layout { Layout }

const magic = "neighbor card 1\n"

// After the magic come the label's size and its checksum.
const preamble_size = magic.size + 16

// Pages start at a multiple of this, so that they don't share a block of the disk with the label.
const alignment = 4096

pub data NotACard {}

// Bytes of the file.
data Extent { offset: Int, size: Int }

pub type CardFile {
  pub readonly layout: Layout,
  path: Path,
  file: io.File,
  pages_offset: Int,
  unsynced: List<Extent> = [],
}

fn CardFile.full_size(self) -> Int {
  @pages_offset + @layout.geometry.page_count() * @layout.geometry.page_size
}

// Makes a card of zeros, passes it to `fill`, and removes it again if that fails. The layout has to
// come from this description.
pub fn create<E>(
  path: Path,
  description: Str,
  take layout: Layout,
  fill: fn(edit CardFile) fails E,
) {
  var label = List<u8>(), header = copy magic.bytes
  label.put_le32(u32(layout.journal_groups))
  label.extend(description)
  header.put_le64(u64(label.size))
  header.put_le64(xxh.xxh64(label))
  header.extend(label)

  pages_offset = header.size.round_up(alignment)
  var created = CardFile { layout, path, file: io.create_new(path, replacing: none), pages_offset }
  {
    created.file.lock()
    io.sync_parent(path)
    created.file.write_at(0, header)
    created.file.resize(created.full_size())
    fill(edit created)
  } catch failure {
    io.remove(path)
    fail failure
  }
}

pub type Access = read_only | read_write

// Waits its turn: a card has either one writer or any number of readers.
pub fn open(path: Path, access: Access) -> CardFile {
  file = if access is :read_write { io.open_to_write(path, create: false) } else { io.open(path) }
  file.lock(shared: access is :read_only)
  size = file.size()

  preamble = file.read_exact(0, preamble_size) else fail NotACard {}
  label_size = preamble.load_le64(magic.size)
  if not preamble.starts_with(magic) or label_size < 4 or label_size > size { fail NotACard {} }
  label = file.read_exact(preamble_size, Int(label_size)) else fail NotACard {}
  if xxh.xxh64(label) != preamble.load_le64(magic.size + 8) { fail NotACard {} }
  description = label[4..].utf8() else fail NotACard {}
  described = Layout.new(geometry.parse(description), Int(label.load_le32(0))) catch _ {
    fail NotACard {}
  }

  // A run that was killed may have left writes that aren't durable, and we mustn't build on those.
  if access is :read_write { file.sync() }

  pages_offset = (preamble_size + label.size).round_up(alignment)
  opened = CardFile { layout: described, path, file, pages_offset }
  if size != opened.full_size() { fail NotACard {} }
  opened
}

// Where these pages of a group are in the file. Pages that lie side by side share an extent.
fn CardFile.extents(self, group: Int, indexes: [Int]) -> List<Extent> {
  size = @layout.geometry.page_size
  var extents = List<Extent>()
  for index in indexes {
    offset = @pages_offset + @layout.geometry.groups[group][index] * size
    if edit extents.last() is some(last) and last.offset + last.size == offset {
      last.size += size
    } else {
      extents.push(Extent { offset, size })
    }
  }

  extents
}

// After a failed sync, the system still shows the bytes that it couldn't save, so the next run
// would take them for durable. Spoiling them turns this into a power cut, which the engine
// survives.
fn CardFile.spoil_unsynced(self) {
  if @unsynced.is_empty() { return }
  fresh = io.open_to_write(@path, create: false)  // The old handle refuses all writes by now.
  for extent in @unsynced {
    fresh.write_at(extent.offset, List.filled(extent.size, u8(0)))
  }

  fresh.sync()
}

pub CardFile is Card {
  fn read(self, group: Int, first: Int, count: Int) -> Card.read {
    var bytes = List<u8>()
    for extent in @extents(group, List.filled_by(count, step => first + step)) {
      piece = @file.read_exact(extent.offset, extent.size) catch e {
        return :failed(:broken("{e}"))
      }

      bytes.append(piece else return :failed(:broken("the card's file has shrunk")))
    }

    :done(bytes)
  }

  fn write(edit self, group: Int, images: [Image]) -> Card.write {
    var bytes = List<u8>(), done = 0
    for image in images { bytes.extend(image.bytes) }
    for extent in @extents(group, images.map(image => image.index)) {
      @unsynced.push(extent)
      @file.write_at(extent.offset, bytes[done..done + extent.size]) catch e {
        return :failed(:broken("{e}"))
      }

      done += extent.size
    }

    :done
  }

  fn sync(edit self) -> Card.sync {
    @file.sync() catch e {
      @spoil_unsynced() catch again { return :failed(:broken("{e}, and then {again}")) }
      return :failed(:broken("{e}"))
    }

    @unsynced.clear()
    :done
  }
}
