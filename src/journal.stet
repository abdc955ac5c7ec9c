// A journal in a card's first groups, laid out so that a later entry can't destroy an earlier one.
//
//     group:  0        1        2         3         4         5
//             anchor   anchor | entry a | entry b   entry b | free ...
//
// Every entry starts in a group of its own, and the rest of its last group is left empty. The
// entries since the latest restart are a *round*. A round begins with a short entry, its *anchor*,
// and rounds take turns with groups 0 and 1, so that a restart can't harm the round that it ends.
//
// Each group begins with a header. In an entry's first group, that has its checksum, its round and
// its size. In the others it's zero, so that an entry's own bytes can never pass for a header.
part proofs/journal

import xxh
import ./card { Image }
import ./geometry { Geometry, PageSize }

const anchor_groups = 2
const header_size = 24

// An anchor has to fit in one group, which may be a single page of the smallest size.
pub const max_anchor_size = 128 - header_size

// A journal that no power cut could have left.
pub type Damage = no_anchor | entry_lost(group: Int)

pub Damage is Shown {
  fn text(self) -> LogLine {
    match self {
      :no_anchor => "it has no journal, so perhaps its format didn't finish"
      :entry_lost(group) => "the journal is unreadable from group {group}, but goes on after that"
    }
  }
}

pub type Journal {
  page_size: PageSize,
  // How many pages each of the journal's groups has.
  pub readonly group_sizes: List<Int>,
  pub readonly round: Int = 0,
  // The first group after the round's entries.
  pub readonly end: Int = anchor_groups,
  // Whether that group has the header of an entry that was cut short.
  has_torn_entry: Bool = false,
}
  claim anchor_groups <= @end <= @group_sizes.size and @round >= 0
  claim every size in @group_sizes { size > 0 }

// Whether `recover` would have to read this group.
pub spec fn Journal.needs(self, group: Int) -> Bool { group == @round % 2 or 2 <= group < @end }

// A journal that hasn't been read from the card or started on it yet.
pub fn Journal.new(geometry: Geometry, group_count: Int) -> Journal {
  require anchor_groups <= group_count <= geometry.groups.size

  group_sizes = geometry.groups[..group_count].map(group => group.size)
  Journal { page_size: geometry.page_size, group_sizes }
}

// How many of an entry's bytes a group holds.
fn Journal.capacity(self, group: Int) -> Int { @group_sizes[group] * @page_size - header_size }

// The same, for each group.
pub spec fn Journal.capacities(self) -> [Int] {
  @group_sizes.map(size => size * @page_size - header_size)
}

// Where an entry ends if it starts at group `start`. That's past the last group if it doesn't fit.
pub spec fn end_in(capacities: [Int], start: Int, size: Int) -> Int {
  decreases max(capacities.size - start, 0)
  claim min(start, capacities.size) < result <= capacities.size + 1

  if not (0 <= start < capacities.size) { return capacities.size + 1 }
  if size <= capacities[start] { return start + 1 }
  end_in(capacities, start + 1, size - capacities[start])
}

// Where the round would end with another entry of this size.
pub spec fn Journal.end_with(self, size: Int) -> Int { end_in(@capacities(), @end, size) }

pub spec fn Journal.can_take(self, size: Int) -> Bool { @end_with(size) <= @group_sizes.size }

pub spec fn Journal.can_take_both(self, first: Int, second: Int) -> Bool {
  end_in(@capacities(), @end_with(first), second) <= @group_sizes.size
}

// Where an entry would end if it started at group `start`, or none if it wouldn't fit.
fn Journal.end_of(self, start: Int, size: Int) -> Int? {
  claim if result is some(end) { start < end <= @group_sizes.size }
  claim (result else @group_sizes.size + 1) == end_in(@capacities(), start, size)

  var left = size
  for group in start..@group_sizes.size {
    invariant end_in(@capacities(), group, left) == end_in(@capacities(), start, size)

    left -= @capacity(group)
    if left <= 0 { return group + 1 }
  }

  none
}

// Whether entries of these sizes could be appended now, one after another.
pub fn Journal.has_room(self, sizes: [Int]) -> Bool {
  claim if sizes is [only] { result == @can_take(only) }
  claim if sizes is [first, second] { result == @can_take_both(first, second) }

  var end = @end
  for done, size in sizes {
    invariant if done == 0 { end == @end }
    invariant if done == 1 { end == @end_with(sizes[0]) }
    invariant if done == 2 { @can_take_both(sizes[0], sizes[1]) }
    invariant end <= @group_sizes.size

    end = @end_of(end, size) else return false
  }

  true
}

// It depends on the round and the place, so that an entry doesn't count anywhere else.
fn checksum(entry: [u8], round: u64, start: Int) -> u64 {
  xxh.xxh64(entry, seed: xxh.xxh64(round.le_bytes(), seed: u64(start)))
}

// Writes an entry in the groups `start..end`, each of them once, and waits until it's durable.
fn Journal.write_entry(self, round: Int, start: Int, end: Int, entry: [u8]) {
  claim before card.write(group, _) { start <= group < end }
  claim if succeeds {
    after card.write(_, _) returned _ { card.sync returned _ }
  }

  var rest = entry
  for group in start..end {
    var bytes = List<u8>()
    if group == start {
      bytes.put_le64(checksum(entry, u64(round), start))
      bytes.put_le64(u64(round))
      bytes.put_le64(u64(entry.size))
    }

    bytes.grow_to(header_size, 0)
    piece = rest.first_items(@capacity(group))
    rest = rest[piece.size..]
    bytes.extend(piece)
    page_count = bytes.size.ceil_div(@page_size)
    bytes.grow_to(page_count * @page_size, 0)
    images = List.filled_by(page_count, index => {
      Image { index, bytes: copy bytes.chunk(index, @page_size) }
    })

    card.write(group, images)
  }

  card.sync()
}

// It's proved that this is never called.
fn out_of_room() -> never {
  proved require false

  panic("room was kept for the entry")
}

// Adds an entry durably.
pub fn Journal.append(edit self, entry: [u8]) {
  proved require @can_take(entry.size)
  claim @end == if succeeds { (old self).end_with(entry.size) } else { old @end }
  claim @capacities() == (old self).capacities()

  // It writes only in the journal, and never in a group that's still needed.
  claim before card.write(group, _) {
    0 <= group < old @group_sizes.size and not (old self).needs(group)
  }

  claim every group: Int {
    if group >= old @group_sizes.size { not card.was_endangered(group) }
  }

  // What it wrote is needed from now on, along with all that was needed before.
  claim if succeeds {
    every card.write(group, _) returned _ { @needs(group) }
  }

  claim every group: Int {
    if (old self).needs(group) { @needs(group) }
  }

  claim if succeeds {
    after card.write(_, _) returned _ { card.sync returned _ }
  }

  end = @end_of(@end, entry.size) else out_of_room()

  // Otherwise, if this entry were cut short too, its pages could happen to complete the torn one.
  if @has_torn_entry {
    card.write(@end, [Image { index: 0, bytes: List.filled(@page_size, u8(0)) }])
    card.sync()
    @has_torn_entry = false
  }

  @write_entry(@round, @end, end, entry)
  @end = end
}

// Drops every entry, and begins the next round with this anchor.
pub fn Journal.restart(edit self, anchor: [u8]) {
  require anchor.size <= max_anchor_size
  claim before card.write(group, _) {
    0 <= group < old @group_sizes.size and not (old self).needs(group)
  }

  claim every group: Int {
    if group >= old @group_sizes.size { not card.was_endangered(group) }
  }

  claim if succeeds {
    every card.write(group, _) returned _ { @needs(group) }
  }

  // The old round stays needed until the new anchor is durable.
  claim if fails { identical(self, old self) }
  claim if succeeds {
    after card.write(_, _) returned _ { card.sync returned _ }
  }

  round = @round + 1
  group = round % anchor_groups
  @write_entry(round, group, group + 1, anchor)
  @round = round
  @has_torn_entry = false
  @end = anchor_groups
}

data Found { round: Int, end: Int, entry: List<u8> }

// Returns the entry that starts at this group, if it's whole and its round is `min_round` or later.
fn Journal.read_entry(self, start: Int, min_round: Int) -> Found? {
  claim if succeeds and result is some(found) {
    start < found.end <= @group_sizes.size and found.round >= min_round
  }

  header = card.read(start, 0, 1)
  round = try Size.of(header.load_le64(8))
  size = try Size.of(header.load_le64(16))
  if round < min_round { return none }
  end = try @end_of(start, size)
  var entry = List<u8>()
  for group in start..end {
    entry.extend(card.read(group, 0, @group_sizes[group])[header_size..])
  }

  entry.truncate(size)
  if checksum(entry, u64(round), start) != header.load_le64(0) { return none }
  Found { round, end, entry }
}

// Reads the latest round from the card, and returns its entries in order, with the anchor first.
pub fn Journal.recover(edit self) -> List<List<u8>> {
  claim card.write never called

  anchors = [0, 1].filter_map(group => @read_entry(group, 1))
  anchor = anchors.max_by(found => found.round) else fail Damage.no_anchor
  var entries: List<List<u8>> = [anchor.entry], end = anchor_groups
  while end < @group_sizes.size {
    found = @read_entry(end, anchor.round) else break
    if found.round != anchor.round { break }
    entries.push(found.entry)
    end = found.end
  }

  // A power cut can only spoil the last entry, so a whole one after the gap means other damage.
  for group in end..@group_sizes.size {
    if @read_entry(group, anchor.round) is not none { fail Damage.entry_lost(end) }
  }

  @has_torn_entry = end < @group_sizes.size and card.read(end, 0, 1).load_le64(8) == anchor.round
  @round = anchor.round
  @end = end
  entries
}
