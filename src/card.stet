// What the engine knows of a memory card: it reads and writes pages within one group at a time.
//
// If the power is cut, every page of every group that was written since the last sync may be left
// old, new or scrambled, including the pages that weren't written. No other group is harmed.

// New bytes for the page at `index` within its group. They fill the page.
pub data Image { index: Int, bytes: List<u8> }

pub type Fault = power_cut(group: Int) | broken(Text)

pub port Card {
  read(group: Int, first: Int, count: Int) within forever -> done(List<u8>) | failed(Fault)
  write(group: Int, images: [Image]) keeps within forever -> done | failed(Fault)
  sync() keeps within forever -> done | failed(Fault)
}

const no_answer = Fault.broken("the card didn't answer")

// Returns `count` of the group's pages, joined together.
pub fn read(group: Int, first: Int, count: Int) -> List<u8> {
  claim if succeeds { Card.read(group, first, count) returned :done(result) }

  match take Card.read(group, first, count) {
    :done(bytes) => bytes
    :failed(fault) => fail fault
    :timed_out | :canceled | :malformed => fail no_answer
  }
}

pub fn write(group: Int, images: [Image]) {
  claim before Card.write(written, sent) { written == group and sent == images }
  claim if succeeds { Card.write returned :done }

  match Card.write(group, images) {
    :done => {}
    :failed(fault) => fail fault
    :timed_out | :canceled | :malformed => fail no_answer
  }
}

pub fn sync() {
  claim if succeeds { Card.sync returned :done }

  match Card.sync() {
    :done => {}
    :failed(fault) => fail fault
    :timed_out | :canceled | :malformed => fail no_answer
  }
}

// All that a card holds at one moment, as the bytes of each group. Only claims use it.
pub data Snapshot { page_size: Size, groups: List<List<u8>> }

pub spec fn Snapshot.group(self, group: Int) -> List<u8> { @groups.get(group) else [] }

pub spec fn Snapshot.bytes(self, group: Int, offset: Int, size: Int) -> List<u8> {
  all = @group(group)
  if 0 <= offset <= offset + size <= all.size { all[offset..offset + size] } else { [] }
}

pub spec fn Snapshot.pages(self, group: Int, first: Int, count: Int) -> List<u8> {
  @bytes(group, first * @page_size, count * @page_size)
}

// Whether each of a function's reads gave what this snapshot has there. That's true of the card as
// it was when the function began, so long as the function doesn't read after it writes.
pub spec fn held(snapshot: Snapshot, page_size: Int) -> Bool {
  snapshot.page_size == page_size and every read(group, first, count) returned bytes {
    bytes == snapshot.pages(group, first, count)
  }
}

pub spec fn was_written(group: Int, index: Int) -> Bool {
  any write(written, images) returned _ {
    written == group and any image in images { image.index == index }
  }
}

// Whether a page is as a function's writes leave it, once they are synced.
pub spec fn left(before: Snapshot, after: Snapshot, group: Int, index: Int) -> Bool {
  bytes = after.pages(group, index, 1)
  if was_written(group, index) {
    any write(written, images) returned _ {
      written == group and any image in images { image.index == index and image.bytes == bytes }
    }
  } else {
    bytes == before.pages(group, index, 1)
  }
}

// Whether a write to this group has begun, so that a power cut could leave anything in it.
pub spec fn was_endangered(group: Int) -> Bool { write(group) called }

pub spec fn Snapshot.shows(self, group: Int, images: [Image]) -> Bool {
  every image in images { @pages(group, image.index, 1) == image.bytes }
}

// Whether this snapshot has a function's last write to each group, as the card does after a sync.
pub spec fn took_writes(snapshot: Snapshot, page_size: Int) -> Bool {
  snapshot.page_size == page_size and after write(group, images) returned _ {
    snapshot.shows(group, images) or write(group) called
  }
}
