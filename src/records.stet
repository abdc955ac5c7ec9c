// Keeps records, each a key and a value, in the pager's pages. A record has whole pages to itself,
// and keeps them when it changes, so a page is written only as often as its own record is.
part examining

import cursor
import ./card
import ./forecast { Forecast, Owner, Plan }
import ./journal
import ./layout { Layout }
import ./pager { Losses, Pager }

pub type Key = Text where is_word(it), "has to be one word, with no control characters"

fn is_word(text: Str) -> Bool {
  not text.is_empty()
    and text.chars.all(char => not char.is_space() and not char.is_unsafe_to_print())
}

// A value of none deletes the record.
pub data Change { key: Key, value: List<u8>? }

pub data Record { key: Text, value: List<u8> }

pub type Refusal = key_too_long(max_size: Int) | value_too_long(max_size: Int) | card_full

pub Refusal is Shown {
  fn text(self) -> LogLine {
    match self {
      :key_too_long(max_size) => "on this card, a key can have at most {max_size} bytes"
      :value_too_long(max_size) =>
        "on this card, that key's value can have at most {max_size} bytes"
      :card_full => "the card is full"
    }
  }
}

// Pages that passed their checksums, but that this module didn't write.
pub data Damage {}

// What one page holds. Each names its record, so the index can be rebuilt from the pages alone.
data Piece { key: Str, position: Int, bytes: [u8] }

const piece_overhead = 6

fn Piece.encode(self) -> List<u8> {
  var out = List<u8>()
  out.put_le16(u16(@key.size))
  out.put_le32(u32(@position))
  out.extend(@key)
  out.extend(@bytes)
  out
}

fn decode_piece(contents: [u8]) -> Piece {
  var input = cursor.new(contents)
  {
    key_size = input.le16()
    position = input.le32()
    key = input.bytes(key_size).utf8() else fail Damage {}
    Piece { key, position, bytes: input.rest }
  } catch cursor.Error(_) {
    fail Damage {}
  }
}

pub type Records {
  pub readonly pager: Pager,
  // The numbers of each record's pages, in order.
  index: Map<Text, List<Int>>,
  // The numbers of the free pages. The lowest is used first.
  free: Heap<Int>,
}

fn is_lower(first: Int, second: Int) -> Bool { first < second }

pub fn open(take layout: Layout) -> Records {
  var pieces = Map<Text, List<(Int, Int)>>(), free = List<Int>()
  opened = pager.open(layout, page => {
    if page.contents is some(contents) {
      piece = decode_piece(contents)
      pieces.get_or_insert(piece.key, []).push((piece.position, page.number))
    } else {
      free.push(page.number)
    }
  })

  var index = Map<Text, List<Int>>()
  for (key, found) in pieces.into_list() {
    in_order = found.sorted()
    if any position in 0..in_order.size { in_order[position].0 != position } { fail Damage {} }
    index[key] = in_order.map(((_, number)) => number)
  }

  Records { pager: opened, index, free: Heap.of(free, is_lower) }
}

pub fn Records.keys(self) -> List<Text> { @index.keys().sorted() }

pub fn Records.count(self) -> Int { @index.size }

pub fn Records.has(self, key: Str) -> Bool { @index.has(key) }

pub fn Records.free_page_count(self) -> Int { @free.size }

pub fn Records.get(self, key: Str) -> List<u8>? {
  var value = List<u8>()
  for number in try @index.get(key) {
    page = @pager.read(number)
    value.extend(decode_piece(page.contents else fail Damage {}).bytes)
  }

  value
}

// How much of a value fits in one page, beside this key.
fn piece_size_for(layout: Layout, key: Str) -> Int {
  layout.page_capacity() - piece_overhead - key.size
}

// Returns the contents of a record's pages. A record may have only as many as the journal is sure
// to take, so that it can still be replaced or deleted however its pages come to be scattered.
fn split(layout: Layout, key: Str, value: [u8]) -> List<List<u8>> {
  piece_size = piece_size_for(layout, key)
  if piece_size < 1 { fail Refusal.key_too_long(piece_size_for(layout, "") - 1) }
  max_size = piece_size * layout.sure_pages
  if value.size > max_size { fail Refusal.value_too_long(max_size) }
  List.filled_by(max(value.size.ceil_div(piece_size), 1), position => {
    Piece { key, position, bytes: value.chunk_up_to(position, piece_size) }.encode()
  })
}

pub data Unfit { key: Text, refusal: Refusal }

// Returns the contents of the first pages of a new card that has these records, in this order.
pub fn pack(layout: Layout, records: [Record]) -> List<List<u8>> {
  var pages = List<List<u8>>()
  for record in records {
    pieces = split(layout, record.key, record.value) catch refusal {
      fail Unfit { key: record.key, refusal }
    }

    pages.append(pieces)
    if pages.size > layout.home_page_count() { fail Unfit { key: record.key, refusal: :card_full } }
  }

  pages
}

// Returns the lowest free pages, in order.
fn Records.take_free(edit self, count: Int) -> List<Int> {
  if count > @free.size { fail Refusal.card_full }
  List.filled_by(count, _ => @free.pop(is_lower) else panic("there are enough"))
}

fn Records.add_free(edit self, numbers: [Int]) {
  for number in numbers { @free.push(number, is_lower) }
}

// Makes all of the changes or none. Where several have the same key, the last one counts.
pub fn Records.commit(edit self, changes: [Change]) {
  var wanted = Map<Text, List<List<u8>>>()
  for change in changes {
    wanted[change.key] = if change.value is some(value) {
      split(@pager.layout, change.key, value)
    } else {
      []
    }
  }

  // Records that shrink give up their pages first, so that the others can have them.
  var kept = Map<Text, List<Int>>(), released = List<Int>()
  for key, pieces in wanted {
    var numbers = copy @index.get(key) else []
    released.append(numbers.split_off(min(pieces.size, numbers.size)))
    kept[key] = numbers
  }

  growth = wanted.map((key, pieces) => pieces.size - kept[key].size).sum()
  taken = @take_free(max(growth - released.size, 0))
  var pages = Map<Int, List<u8>?>(), spare = taken.reversed() + released
  for (key, pieces) in wanted.into_list() {
    edit numbers = kept[key]
    while numbers.size < pieces.size { numbers.push(spare.pop() else panic("enough were taken")) }
    for position, piece in pieces { pages[numbers[position]] = piece }
  }

  for number in spare { pages[number] = none }
  @pager.commit(pages, handed_over: Set.of(released)) catch failure {
    @add_free(taken)
    fail failure
  }

  @add_free(spare)
  for (key, numbers) in kept.into_list() {
    if numbers.is_empty() { @index.swap_remove(key) } else { @index[key] = numbers }
  }
}

pub fn Records.checkpoint(edit self) { @pager.checkpoint() }

pub fn Records.wipe(edit self) { @pager.wipe() }

// By page number. A record of several pages goes by the number of its first.
fn Records.owners(self) -> List<Owner> {
  var owners = List<Owner>.filled(@pager.places.size, none)
  for _, numbers in @index {
    if numbers.size == 1 { continue }
    for number in numbers { owners[number] = u32(numbers[0]) }
  }

  owners
}

pub fn Records.forecast(self) -> Forecast { @pager.forecast(@owners()) }

pub fn Records.plan_regrouping(self) -> Plan { @pager.plan_regrouping(@owners()) }

pub fn Records.regroup(edit self) -> Plan { @pager.regroup(@owners()) }
