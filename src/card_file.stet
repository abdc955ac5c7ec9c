// A simulated card in one file: a label that describes it, and then its pages in physical order.
// The label stands for what's printed on a real card, so it's written once and never scrambled.
//
// The file's own disk is taken to be an ordinary one, but that can fail too. After a failed sync,
// the system goes on showing bytes that it will never save. So a byte after the label marks the
// file from each write until its sync, and a writer that finds the mark saves the file's bytes
// again.
//
// A file that's cut short after its label still opens, untouched, and its missing pages read as
// scrambled. That makes the card damaged, so it's for the caller to refuse it or examine it.
import io
import ./card { Card, Image }
import ./label { Label, NotACard }
import ./permissions
import ./wear

// Pages start at a multiple of this, so that they don't share a block of the disk with the label.
const alignment = 4096
const chunk_size = 1 << 20

// Bytes of the file.
data Extent { offset: Int, size: Int }

pub type CardFile {
  pub readonly label: Label,
  file: io.File,
  is_marked: Bool = false,
  // The file's size, if that's less than the card's.
  cut_size: Int? = none,
}

pub fn CardFile.is_cut_short(self) -> Bool { @cut_size is not none }

fn CardFile.page_size(self) -> Int { @label.layout.geometry.page_size }

fn CardFile.mark_offset(self) -> Int { @label.size() }

fn CardFile.pages_offset(self) -> Int { (@mark_offset() + 1).round_up(alignment) }

fn CardFile.full_size(self) -> Int {
  @pages_offset() + @label.layout.geometry.page_count() * @page_size()
}

// Makes a card of zeros, passes it to `fill`, and removes it again if that fails. A copy gets the
// permissions of its `original` before it's written.
pub fn create<E>(
  path: Path,
  take new_label: Label,
  original: read io.File?,
  fill: fn(edit CardFile) fails E,
) {
  claim if fails {
    after io.create_new(_, _) returned _ { io.remove(path) called }
      and after permissions.create_private(_) returned _ { io.remove(path) called }
  }

  file = if original is none {
    io.create_new(path, replacing: none)
  } else {
    permissions.create_private(path)
  }

  var created = CardFile { label: new_label, file }
  {
    created.file.lock()
    if original is some(card) { permissions.pass_on(card, created.file) }
    io.sync_parent(path)
    created.file.write_at(0, created.label.encode())
    created.file.resize(created.full_size())
    fill(edit created)
  } catch failure {
    io.remove(path) catch e {
      io.print_error("neighbors: the new card may be left behind, since removing it failed too")
      fail e
    }

    fail failure
  }
}

pub type Access = read_only | read_write

// Waits its turn: a card has either one writer or any number of readers.
pub fn open(path: Path, access: Access) -> CardFile {
  claim if access is :read_only { io.File.write_at never called }
  claim if succeeds and result.is_cut_short() { io.File.write_at never called }

  file = if access is :read_write { io.open_to_write(path, create: false) } else { io.open(path) }
  file.lock(shared: access is :read_only)
  size = file.size()
  var opened = CardFile { label: label.read(file, size), file }
  if size > opened.full_size() { fail NotACard {} }
  if size < opened.full_size() {
    opened.cut_size = size
    return opened
  }

  opened.is_marked = (opened.file.read_exact(opened.mark_offset(), 1) else fail NotACard {})[0] != 0
  if opened.is_marked and access is :read_write { opened.save_again() }
  opened
}

// Lets other runs have their turns. The file stays open, so it's this card's even if it's renamed.
pub fn CardFile.end_turn(take self) -> io.File {
  @file.unlock()
  take @file
}

// Where these pages of a group are in the file. Pages that lie side by side share an extent.
fn CardFile.extents(self, group: Int, indexes: [Int]) -> List<Extent> {
  size = @page_size()
  var extents = List<Extent>()
  for index in indexes {
    offset = @pages_offset() + @label.layout.geometry.groups[group][index] * size
    if edit extents.last() is some(last) and last.offset + last.size == offset {
      last.size += size
    } else {
      extents.push(Extent { offset, size })
    }
  }

  extents
}

fn CardFile.set_mark(edit self, is_marked: Bool) {
  if is_marked != @is_marked {
    @file.write_at(@mark_offset(), [if is_marked { 1 } else { 0 }])
  }

  @is_marked = is_marked
}

fn CardFile.settle(edit self) {
  @file.sync()
  @set_mark(false)
}

// Makes durable whatever an earlier run left behind, whether it was killed or its sync failed.
fn CardFile.save_again(edit self) {
  end = @full_size()
  for offset in @pages_offset()..end by chunk_size {
    bytes = @file.read_exact(offset, min(chunk_size, end - offset)) else fail NotACard {}
    @file.write_at(offset, bytes)
  }

  @settle()
}

// How many of an extent's bytes are in pages that the file has whole.
fn CardFile.whole_size(self, extent: Extent) -> Int {
  end = @cut_size else return extent.size
  present = (end - extent.offset).clamp(0, extent.size)
  present - present % @page_size()
}

pub CardFile is Card {
  fn read(self, group: Int, first: Int, count: Int) -> Card.read {
    page_size = @page_size()
    var bytes = List<u8>()
    for extent in @extents(group, List.filled_by(count, step => first + step)) {
      size = @whole_size(extent)
      piece = @file.read_exact(extent.offset, size) catch e { return :failed(:broken("{e}")) }
      bytes.append(piece else return :failed(:broken("the card's file has shrunk")))

      // Zeros won't do for a missing page, since they could complete an entry that ends with some.
      for offset in extent.offset + size..extent.offset + extent.size by page_size {
        bytes.append(wear.scrambled_page(seed: offset, page_size: page_size))
      }
    }

    :done(bytes)
  }

  fn write(edit self, group: Int, images: [Image]) -> Card.write {
    @set_mark(true) catch e { return :failed(:broken("{e}")) }
    var bytes = List<u8>(), done = 0
    for image in images { bytes.extend(image.bytes) }
    for extent in @extents(group, images.map(image => image.index)) {
      @file.write_at(extent.offset, bytes[done..done + extent.size]) catch e {
        return :failed(:broken("{e}"))
      }

      done += extent.size
    }

    :done
  }

  fn sync(edit self) -> Card.sync {
    claim if result is :done { io.File.sync returned _ }

    @settle() catch e { return :failed(:broken("{e}")) }
    :done
  }
}
