// What the pager puts in one journal entry: pages with their slots, and the totals so far.
import cursor
import ./page { Page, Slot, WriteCount }

// Counts over the card's whole life.
pub data Totals {
  commits: Int = 0,
  // The rounds in which any page was rewritten. A page's own count is out of these.
  writes: WriteCount = WriteCount {},
  bystander_copies: Int = 0,
  // What the same checkpoints would have copied if no page had ever moved.
  copies_if_unmoved: Int = 0,
  moved_pages: Int = 0,
}

pub data Entry {
  totals: Totals,
  pages: Map<Slot, Page> = Map(),
  // Whether the pages are bystanders, which means that a checkpoint has begun.
  has_bystanders: Bool = false,
}

const head_size = 49
const slot_size = 8

// The size of an entry with this many pages, whose contents add up to `contents_size`.
pub fn encoded_size(page_count: Int, contents_size: Int) -> Int {
  head_size + page_count * (slot_size + page.fields_size) + contents_size
}

pub spec fn contents_size_of(pages: Map<Slot, Page>) -> Int {
  pages.entry_list().sum(saved => saved.value.contents_size())
}

pub spec fn size_for(page_count: Int, contents_size: Int) -> Int {
  head_size + page_count * (slot_size + page.fields_size) + contents_size
}

pub spec fn Entry.size(self) -> Int { size_for(@pages.size, contents_size_of(@pages)) }

// The size of an entry that holds this many full pages.
pub spec fn full_size(page_count: Int, page_size: Int) -> Int { head_size + page_count * page_size }

pub proof fn full_is_largest(pages: Map<Slot, Page>, page_size: Size) {
  require every _, saved in pages { saved.contents_size() <= page.capacity(page_size) }
  claim size_for(pages.size, contents_size_of(pages)) <= full_size(pages.size, page_size)
}

pub fn Entry.encode(self) -> List<u8> {
  claim result.size == @size()

  var out = List<u8>()
  out.put_le_i64(@totals.commits)
  @totals.writes.encode_to(edit out)
  out.put_le_i64(@totals.bystander_copies)
  out.put_le_i64(@totals.copies_if_unmoved)
  out.put_le_i64(@totals.moved_pages)
  out.push(if @has_bystanders { 1 } else { 0 })
  spec var done = 0
  for slot, saved in @pages {
    invariant 0 <= done <= @pages.size and _rest.entry_list() == @pages.entry_list()[done..]
    invariant out.size
      == head_size
        + done * (slot_size + page.fields_size)
        + @pages.entry_list()[..done].sum(each => each.value.contents_size())

    spec done += 1
    out.put_le32(u32(slot.group))
    out.put_le32(u32(slot.index))
    saved.encode_to(edit out)
  }

  out
}

pub fn decode(bytes: [u8]) -> Entry {
  var input = cursor.new(bytes)
  totals = Totals {
    commits: page.decode_count(edit input),
    writes: page.decode_write_count(edit input),
    bystander_copies: page.decode_count(edit input),
    copies_if_unmoved: page.decode_count(edit input),
    moved_pages: page.decode_count(edit input),
  }

  var entry = Entry { totals, has_bystanders: input.u8() != 0 }
  while not input.is_at_end() {
    slot = Slot { group: input.le32(), index: input.le32() }
    entry.pages[slot] = page.decode(edit input)
  }

  entry
}
