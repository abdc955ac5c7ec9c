// A journal in a card's first groups, laid out so that a later entry can't destroy an earlier one.
//
//     group:  0        1        2         3         4         5
//             anchor   anchor | entry a | entry b   entry b | free ...
//
// Every entry starts in a group of its own, and the rest of its last group is left empty. The
// entries since the latest restart are a *round*. A round begins with a short entry, its *anchor*,
// and rounds take turns with groups 0 and 1, so that a restart can't harm the round that it ends.
//
// Each group begins with a header. In an entry's first group, that has its checksum, its round and
// its size. In the others it's zero, so that an entry's own bytes can never pass for a header.
part journal_wiping, journal_reading, journal_on_card, proofs/journal

import xxh
import ./card { Image, Snapshot }
import ./geometry { Geometry, PageSize }

const anchor_groups = 2
const header_size = 24

// An anchor has to fit in one group, which may be a single page of the smallest size.
pub const max_anchor_size = 128 - header_size

// A journal that no power cut could have left.
pub type Damage = no_anchor | entry_lost(group: Int)

pub Damage is Shown {
  fn text(self) -> LogLine {
    match self {
      :no_anchor => "it has no journal, so perhaps its format didn't finish"
      :entry_lost(group) => "the journal is unreadable from group {group}, but goes on after that"
    }
  }
}

pub type Journal {
  page_size: PageSize,
  // How many pages each of the journal's groups has.
  pub readonly group_sizes: List<Int>,
  pub readonly round: Size = 0,
  // The first group after the round's entries.
  pub readonly end: Int = anchor_groups,
  // Whether that group has the header of an entry that was cut short.
  has_torn_entry: Bool = false,
}
  claim anchor_groups <= @end <= @group_sizes.size
  claim every size in @group_sizes { size > 0 }

// Whether `recover` depends on this group, as `needed_groups_are_enough` proves.
pub spec fn Journal.needs(self, group: Int) -> Bool { group == @round % 2 or 2 <= group < @end }

pub spec fn Journal.is_for(self, geometry: Geometry) -> Bool {
  @page_size == geometry.page_size
    and @group_sizes.size <= geometry.groups.size
    and @group_sizes == geometry.groups[..@group_sizes.size].map(group => group.size)
}

// A journal that hasn't been read from the card or started on it yet.
pub fn Journal.new(geometry: Geometry, group_count: Int) -> Journal {
  require anchor_groups <= group_count <= geometry.groups.size

  group_sizes = geometry.groups[..group_count].map(group => group.size)
  Journal { page_size: geometry.page_size, group_sizes }
}

// Whether the round has only its anchor.
pub fn Journal.is_empty(self) -> Bool { @end == anchor_groups }

// How many of an entry's bytes a group holds.
fn Journal.capacity(self, group: Int) -> Int { @group_sizes[group] * @page_size - header_size }

// The same, for each group.
pub spec fn Journal.capacities(self) -> [Int] {
  @group_sizes.map(size => size * @page_size - header_size)
}

// Where an entry ends if it starts at group `start`. That's past the last group if it doesn't fit.
pub spec fn end_in(capacities: [Int], start: Int, size: Int) -> Int {
  decreases max(capacities.size - start, 0)
  claim min(start, capacities.size) < result <= capacities.size + 1

  if not (0 <= start < capacities.size) { return capacities.size + 1 }
  if size <= capacities[start] { return start + 1 }
  end_in(capacities, start + 1, size - capacities[start])
}

// Where the round would end with another entry of this size.
pub spec fn Journal.end_with(self, size: Int) -> Int { end_in(@capacities(), @end, size) }

pub spec fn Journal.can_take(self, size: Int) -> Bool { @end_with(size) <= @group_sizes.size }

pub spec fn Journal.can_take_both(self, first: Int, second: Int) -> Bool {
  end_in(@capacities(), @end_with(first), second) <= @group_sizes.size
}

// Where an entry would end if it started at group `start`, or none if it wouldn't fit.
fn Journal.end_of(self, start: Int, size: Int) -> Int? {
  claim if result is some(end) { start < end <= @group_sizes.size }
  claim (result else @group_sizes.size + 1) == end_in(@capacities(), start, size)

  var left = size
  for group in start..@group_sizes.size {
    left -= @capacity(group)
    if left <= 0 { return group + 1 }
  }

  none
}

// Whether entries of these sizes could be appended now, one after another.
pub fn Journal.has_room(self, sizes: [Int]) -> Bool {
  claim if sizes is [only] { result == @can_take(only) }
  claim if sizes is [first, second] { result == @can_take_both(first, second) }

  var end = @end
  for done, size in sizes {
    invariant if done == 0 { end == @end }
    invariant if done == 1 { end == @end_with(sizes[0]) }
    invariant if done == 2 { @can_take_both(sizes[0], sizes[1]) }
    invariant end <= @group_sizes.size

    end = @end_of(end, size) else return false
  }

  true
}

// It depends on the round and the place, so that an entry doesn't count anywhere else.
fn checksum(entry: [u8], round: u64, start: Int) -> u64 {
  xxh.xxh64(entry, seed: xxh.xxh64(round.le_bytes(), seed: u64(start)))
}

// Divides these bytes among a group's first pages.
fn images_of(take bytes: List<u8>, page_size: PageSize) -> List<Image> {
  require bytes.size > 0
  claim every snapshot: Snapshot {
    every group: Int {
      if snapshot.page_size == page_size and snapshot.shows(group, result) {
        snapshot.group(group).starts_with(bytes)
      }
    }
  }

  page_count = bytes.size.ceil_div(page_size)
  bytes.grow_to(page_count * page_size, 0)
  images =
    List.filled_by(page_count, index => Image { index, bytes: copy bytes.chunk(index, page_size) })
  prove every snapshot: Snapshot {
    every group: Int {
      if snapshot.page_size == page_size and snapshot.shows(group, images) {
        snapshot.group(group).starts_with(bytes)
      }
    }
  } by {
    pages_join_up(snapshot, group, bytes, page_count)
  }

  images
}

fn header_for(round: Size, start: Int, entry: [u8]) -> List<u8> {
  claim result.size == header_size
  claim if start <= Size.max_items() { is_header(result, round, start, entry) }

  var header = List<u8>()
  header.put_le64(checksum(entry, u64(round), start))
  header.put_le64(u64(round))
  header.put_le64(u64(entry.size))
  header
}

// Writes an entry in the groups `start..end`, each of them once, and waits until it's durable.
fn Journal.write_entry(self, round: Size, start: Int, end: Int, entry: [u8]) {
  proved require 0 <= start < end <= @group_sizes.size
    and end == end_in(@capacities(), start, entry.size)
  claim before card.write(group, _) { start <= group < end }
  claim if succeeds {
    after card.write(_, _) returned _ { card.sync returned _ }
  }

  claim every snapshot: Snapshot {
    if succeeds and card.took_writes(snapshot, @page_size) {
      has_entry(snapshot, @capacities(), round, start, entry)
    }
  }

  // So that an entry's own bytes can never pass for a header, its later groups begin with zeros.
  claim before Journal.write_group(_, group, header, _) {
    group == start or every byte in header { byte == 0 }
  }

  var rest = entry
  for group in start..end {
    invariant every card.write(written, _) returned _ { written < group }
    invariant group == end or end == end_in(@capacities(), group, rest.size)

    // What's left to write is always the end of the entry.
    invariant rest.size <= entry.size and rest == entry[entry.size - rest.size..]
    invariant every snapshot: Snapshot {
      if card.took_writes(snapshot, @page_size) {
        whole = bytes_at(snapshot, @capacities(), start, entry.size)
        (group == start or is_header(snapshot.bytes(start, 0, header_size), round, start, entry))
          and if group == end {
            whole == entry
          } else {
            whole
              == entry[..entry.size - rest.size]
                + bytes_at(snapshot, @capacities(), group, rest.size)
          }
      }
    }

    header = if group == start {
      header_for(round, start, entry)
    } else {
      List.filled(header_size, u8(0))
    }

    piece = rest.first_items(@capacity(group))
    rest = rest[piece.size..]
    @write_group(group, header, piece)
  }

  card.sync()
}

fn Journal.write_group(self, group: Int, header: [u8], piece: [u8]) {
  require header.size == header_size
  claim every card.write(written, _) returned _ { written == group }
  claim every other: Int { other == group or not card.was_endangered(other) }
  claim every snapshot: Snapshot {
    if succeeds and card.took_writes(snapshot, @page_size) {
      snapshot.bytes(group, 0, header_size) == header
        and snapshot.bytes(group, header_size, piece.size) == piece
    }
  }

  card.write(group, images_of(header + piece, @page_size))
}

// It's proved that this is never called.
fn out_of_room() -> never {
  proved require false

  panic("room was kept for the entry")
}

// Adds an entry durably.
pub fn Journal.append(edit self, entry: [u8]) {
  proved require @can_take(entry.size)
  claim @end == if succeeds { (old self).end_with(entry.size) } else { old @end }
  claim @capacities() == (old self).capacities()

  // It writes only in the journal, and never in a group that's still needed.
  claim before card.write(group, _) {
    0 <= group < old @group_sizes.size and not (old self).needs(group)
  }

  claim every group: Int {
    if group >= old @group_sizes.size { not card.was_endangered(group) }
  }

  // What it wrote is needed from now on, along with all that was needed before.
  claim if succeeds {
    every card.write(group, _) returned _ { @needs(group) }
  }

  claim every group: Int {
    if (old self).needs(group) { @needs(group) }
  }

  claim if succeeds {
    after card.write(_, _) returned _ { card.sync returned _ }
  }

  // The entry is on the card, just after the round's others.
  claim @round == old @round
  claim every snapshot: Snapshot {
    if succeeds and card.took_writes(snapshot, @page_size) {
      (old self).is_followed_by(snapshot, entry)
    }
  }

  end = @end_of(@end, entry.size) else out_of_room()

  // Otherwise, if this entry were cut short too, its pages could happen to complete the torn one.
  if @has_torn_entry {
    card.write(@end, [Image { index: 0, bytes: List.filled(@page_size, u8(0)) }])
    card.sync()
    @has_torn_entry = false
  }

  @write_entry(@round, @end, end, entry)
  @end = end
}

// Where the next round's anchor goes. This round doesn't need that group.
fn Journal.spare_anchor_group(self) -> Int { (@round + 1) % anchor_groups }

// Call this only once the next round's anchor is durable.
fn Journal.enter_next_round(edit self) {
  @round += 1
  @end = anchor_groups
  @has_torn_entry = false
}

// Drops every entry, and begins the next round with this anchor.
pub fn Journal.restart(edit self, anchor: [u8]) {
  require anchor.size <= max_anchor_size
  claim before card.write(group, _) {
    0 <= group < old @group_sizes.size and not (old self).needs(group)
  }

  claim every group: Int {
    if group >= old @group_sizes.size { not card.was_endangered(group) }
  }

  claim if succeeds {
    every card.write(group, _) returned _ { @needs(group) }
  }

  // The old round stays needed until the new anchor is durable.
  claim if fails { identical(self, old self) }
  claim if succeeds {
    after card.write(_, _) returned _ { card.sync returned _ }
  }

  claim if succeeds { @round == old @round + 1 and @end == 2 }
  claim @capacities() == (old self).capacities()
  claim every snapshot: Snapshot {
    if succeeds and card.took_writes(snapshot, @page_size) { @is_on(snapshot, [anchor]) }
  }

  group = @spare_anchor_group()
  @write_entry(@round + 1, group, group + 1, anchor)
  @enter_next_round()
}
