// What the pager puts in one journal entry: pages with their slots, and the totals so far.
import cursor { Cursor }
import ./page { Page, Slot, WriteCount, count_bytes, number_bytes }

// Counts over the card's whole life.
pub data Totals {
  commits: Size = 0,
  // The rounds in which any page was rewritten. A page's own count is out of these.
  writes: WriteCount = WriteCount {},
  bystander_copies: Size = 0,
  // What the same checkpoints would have copied if no page had ever moved.
  copies_if_unmoved: Size = 0,
  moved_pages: Size = 0,
}

pub data Entry {
  totals: Totals,
  pages: Map<Slot, Page> = Map(),
  // Whether the pages are bystanders, which means that a checkpoint has begun.
  has_bystanders: Bool = false,
}

const head_size = 49
const slot_size = 8

// The size of an entry with this many pages, whose contents add up to `contents_size`.
pub fn encoded_size(page_count: Int, contents_size: Int) -> Int {
  head_size + page_count * (slot_size + page.fields_size) + contents_size
}

pub spec fn contents_size_of(pages: Map<Slot, Page>) -> Int {
  pages.entry_list().sum(saved => saved.value.contents_size())
}

pub spec fn size_for(page_count: Int, contents_size: Int) -> Int {
  head_size + page_count * (slot_size + page.fields_size) + contents_size
}

pub spec fn Entry.size(self) -> Int { size_for(@pages.size, contents_size_of(@pages)) }

// The size of an entry that holds this many full pages.
pub spec fn full_size(page_count: Int, page_size: Int) -> Int { head_size + page_count * page_size }

pub proof fn full_is_largest(pages: Map<Slot, Page>, page_size: Size) {
  require every _, saved in pages { saved.contents_size() <= page.capacity(page_size) }
  claim size_for(pages.size, contents_size_of(pages)) <= full_size(pages.size, page_size)
}

spec fn Totals.bytes(self) -> List<u8> {
  count_bytes(@commits)
    + @writes.bytes()
    + count_bytes(@bystander_copies)
    + count_bytes(@copies_if_unmoved)
    + count_bytes(@moved_pages)
}

fn Totals.encode_to(self, edit out: List<u8>) {
  claim out == old out + @bytes() and out.size == old out.size + head_size - 1

  page.encode_count(@commits, edit out)
  @writes.encode_to(edit out)
  page.encode_count(@bystander_copies, edit out)
  page.encode_count(@copies_if_unmoved, edit out)
  page.encode_count(@moved_pages, edit out)
}

fn decode_totals(edit input: Cursor) -> Totals {
  claim every totals: Totals {
    if (old input.rest).starts_with(totals.bytes()) {
      succeeds and result == totals and old input.rest == totals.bytes() + input.rest
    }
  }

  Totals {
    commits: page.decode_count(edit input),
    writes: page.decode_write_count(edit input),
    bystander_copies: page.decode_count(edit input),
    copies_if_unmoved: page.decode_count(edit input),
    moved_pages: page.decode_count(edit input),
  }
}

// A page with its slot.
type Item = MapEntry<Slot, Page>

spec fn item_bytes(item: Item) -> List<u8> {
  claim result.size > 0

  number_bytes(item.key.group) + number_bytes(item.key.index) + item.value.bytes()
}

spec fn is_encodable(item: Item) -> Bool {
  page.is_number(item.key.group) and page.is_number(item.key.index) and item.value.is_encodable()
}

fn encode_item(slot: Slot, saved: Page, edit out: List<u8>) {
  spec item = Item { key: slot, value: saved }
  claim is_encodable(item) and out == old out + item_bytes(item)
  claim out.size == old out.size + slot_size + page.fields_size + saved.contents_size()

  page.encode_number(slot.group, edit out)
  page.encode_number(slot.index, edit out)
  saved.encode_to(edit out)
}

fn decode_item(edit input: Cursor) -> Item {
  claim every item: Item {
    if is_encodable(item) and (old input.rest).starts_with(item_bytes(item)) {
      succeeds and result == item and old input.rest == item_bytes(item) + input.rest
    }
  }

  slot = Slot { group: page.decode_number(edit input), index: page.decode_number(edit input) }
  Item { key: slot, value: page.decode(edit input) }
}

spec fn spells_pages(bytes: [u8], pages: Map<Slot, Page>) -> Bool {
  bytes == pages.entry_list().flat_map(item_bytes)
    and every item in pages.entry_list() { is_encodable(item) }
}

fn decode_pages(bytes: [u8]) -> Map<Slot, Page> {
  claim every saved: Map<Slot, Page> {
    if spells_pages(bytes, saved) { succeeds and identical(result, saved) }
  }

  proof maps_go_by_entries()
  var input = cursor.new(bytes), pages = Map<Slot, Page>()
  while not input.is_at_end() {
    invariant every saved: Map<Slot, Page> {
      if spells_pages(bytes, saved) {
        pages.size <= saved.size
          and pages.entry_list() == saved.entry_list()[..pages.size]
          and input.rest == saved.entry_list()[pages.size..].flat_map(item_bytes)
      }
    }

    item = decode_item(edit input)
    pages[item.key] = item.value
  }

  pages
}

// Whether these bytes are this entry's encoding.
pub spec fn Entry.is_in(self, bytes: [u8]) -> Bool {
  opaque
  flag: u8 = if @has_bystanders { 1 } else { 0 }
  items = @pages.entry_list().flat_map(item_bytes)
  bytes == @totals.bytes() + [flag] + items and spells_pages(items, @pages)
}

pub fn Entry.encode(self) -> List<u8> {
  claim result.size == @size()
  claim @is_in(result)

  var out = List<u8>()
  @totals.encode_to(edit out)
  out.push(if @has_bystanders { 1 } else { 0 })
  spec head = out
  spec items = @pages.entry_list()
  spec var done = 0
  for slot, saved in @pages {
    invariant 0 <= done <= @pages.size and _rest.entry_list() == items[done..]
    invariant out.size == size_for(done, items[..done].sum(item => item.value.contents_size()))
    invariant out == head + items[..done].flat_map(item_bytes)
    invariant every item in items[..done] { is_encodable(item) }

    encode_item(slot, saved, edit out)
    spec done += 1
  }

  out
}

pub fn decode(bytes: [u8]) -> Entry {
  claim every saved: Entry {
    if saved.is_in(bytes) { succeeds and identical(result, saved) }
  }

  var input = cursor.new(bytes)
  totals = decode_totals(edit input)
  has_bystanders = input.u8() != 0
  Entry { totals, has_bystanders, pages: decode_pages(input.rest) }
}

// An entry reads back from its encoding.
pub proof fn reads_back(saved: Entry) {
  claim if saved.encode() returns bytes { decode(bytes) == saved }
}
