// A journal in a card's first groups, laid out so that a later entry can't destroy an earlier one.
//
//     group:  0        1        2         3         4         5
//             anchor   anchor | entry a | entry b   entry b | free ...
//
// Every entry starts in a group of its own, and the rest of its last group is left empty. The
// entries since the latest restart are a *round*. A round begins with a short entry, its *anchor*,
// and rounds take turns with groups 0 and 1, so that a restart can't harm the round that it ends.
//
// Each group begins with a header. In an entry's first group, that has its checksum, its round and
// its size. In the others it's zero, so that an entry's own bytes can never pass for a header.
part journal_writing, journal_wiping, journal_reading, journal_on_card, proofs/journal

import xxh
import ./card { Image, Snapshot }
import ./geometry { Geometry, PageSize }

pub const anchor_groups = 2
const header_size = 24

// An anchor has to fit in one group, which may be a single page of the smallest size.
pub const max_anchor_size = geometry.min_page_size - header_size

// A journal that no power cut could have left.
pub type Damage = no_anchor | entry_lost(group: Int)

pub Damage is Shown {
  fn text(self) -> LogLine {
    match self {
      :no_anchor => "it has no journal, so perhaps its format didn't finish"
      :entry_lost(group) => "the journal is unreadable from group {group}, but goes on after that"
    }
  }
}

pub type Journal {
  page_size: PageSize,
  // How many pages each of the journal's groups has.
  pub readonly group_sizes: List<Int>,
  pub readonly round: Size = 0,
  // The first group after the round's entries.
  pub readonly end: Int = anchor_groups,
  // Whether that group has the header of an entry that was cut short.
  has_torn_entry: Bool = false,
}
  claim anchor_groups <= @end <= @group_sizes.size
  claim every size in @group_sizes { size > 0 }

// Whether `recover` depends on this group, as `needed_groups_are_enough` proves.
pub spec fn Journal.needs(self, group: Int) -> Bool { group == @round % 2 or 2 <= group < @end }

pub spec fn Journal.is_for(self, geometry: Geometry) -> Bool {
  @page_size == geometry.page_size
    and @group_sizes.size <= geometry.groups.size
    and @group_sizes == geometry.groups[..@group_sizes.size].map(group => group.size)
}

// A journal that hasn't been read from the card or started on it yet.
pub fn Journal.new(geometry: Geometry, group_count: Int) -> Journal {
  require anchor_groups <= group_count <= geometry.groups.size

  group_sizes = geometry.groups[..group_count].map(group => group.size)
  Journal { page_size: geometry.page_size, group_sizes }
}

// Whether the round has only its anchor.
pub fn Journal.is_empty(self) -> Bool { @end == anchor_groups }

// How many of an entry's bytes a group holds.
fn Journal.capacity(self, group: Int) -> Int { @group_sizes[group] * @page_size - header_size }

// The same, for each group.
pub spec fn Journal.capacities(self) -> [Int] {
  @group_sizes.map(size => size * @page_size - header_size)
}

// Where an entry ends if it starts at group `start`. That's past the last group if it doesn't fit.
pub spec fn end_in(capacities: [Int], start: Int, size: Int) -> Int {
  decreases max(capacities.size - start, 0)
  claim min(start, capacities.size) < result <= capacities.size + 1

  if not (0 <= start < capacities.size) { return capacities.size + 1 }
  if size <= capacities[start] { return start + 1 }
  end_in(capacities, start + 1, size - capacities[start])
}

// Where the round would end with another entry of this size.
pub spec fn Journal.end_with(self, size: Int) -> Int { end_in(@capacities(), @end, size) }

pub spec fn Journal.can_take(self, size: Int) -> Bool { @end_with(size) <= @group_sizes.size }

pub spec fn Journal.can_take_both(self, first: Int, second: Int) -> Bool {
  end_in(@capacities(), @end_with(first), second) <= @group_sizes.size
}

// Where an entry would end if it started at group `start`, or none if it wouldn't fit.
fn Journal.end_of(self, start: Int, size: Int) -> Int? {
  claim if result is some(end) { start < end <= @group_sizes.size }
  claim (result else @group_sizes.size + 1) == end_in(@capacities(), start, size)

  var left = size
  for group in start..@group_sizes.size {
    left -= @capacity(group)
    if left <= 0 { return group + 1 }
  }

  none
}

// Whether entries of these sizes could be appended now, one after another.
pub fn Journal.has_room(self, sizes: [Int]) -> Bool {
  claim if sizes is [only] { result == @can_take(only) }
  claim if sizes is [first, second] { result == @can_take_both(first, second) }

  var end = @end
  for done, size in sizes {
    invariant if done == 0 { end == @end }
    invariant if done == 1 { end == @end_with(sizes[0]) }
    invariant if done == 2 { @can_take_both(sizes[0], sizes[1]) }
    invariant end <= @group_sizes.size

    end = @end_of(end, size) else return false
  }

  true
}

// It depends on the round and the place, so that an entry doesn't count anywhere else.
fn checksum(entry: [u8], round: u64, start: Int) -> u64 {
  xxh.xxh64(entry, seed: xxh.xxh64(round.le_bytes(), seed: u64(start)))
}
