// What it means for a journal to be on the card, and why recovery finds it. Nothing here runs.
part of journal

spec fn is_header(header: [u8], round: Size, start: Int, entry: [u8]) -> Bool {
  0 <= start <= Size.max_items()
    and entry.size <= Size.max_items()
    and header.size == header_size
    and header.load_le64(0) == checksum(entry, u64(round), start)
    and header.load_le64(8) == round
    and header.load_le64(16) == entry.size
}

// The bytes of an entry of this size that starts at group `start`, without the groups' headers.
spec fn bytes_at(snapshot: Snapshot, capacities: [Int], start: Int, size: Int) -> List<u8> {
  decreases max(capacities.size - start, 0)

  capacity = capacities.get(start) else return []
  piece = snapshot.bytes(start, header_size, min(size, capacity))
  if size <= capacity { return piece }
  piece + bytes_at(snapshot, capacities, start + 1, size - capacity)
}

// Whether the card has this entry whole, starting at this group.
spec fn has_entry(
  snapshot: Snapshot,
  capacities: [Int],
  round: Size,
  start: Int,
  entry: [u8],
) -> Bool {
  opaque
  is_header(snapshot.bytes(start, 0, header_size), round, start, entry)
    and end_in(capacities, start, entry.size) <= capacities.size
    and bytes_at(snapshot, capacities, start, entry.size) == entry
}

spec fn has_anchor(snapshot: Snapshot, capacities: [Int], round: Size, anchor: [u8]) -> Bool {
  anchor.size <= max_anchor_size and has_entry(snapshot, capacities, round, round % 2, anchor)
}

// The first group after these entries, if they're the first of a round after its anchor.
spec fn end_of_entries(capacities: [Int], entries: [List<u8>]) -> Int {
  claim if capacities.size >= 2 { result >= 2 }

  last = entries.last() else return 2
  end_in(capacities, end_of_entries(capacities, entries[..entries.size - 1]), last.size)
}

// Whether a round begins with these entries, whether or not it still has its anchor.
spec fn has_entries(
  snapshot: Snapshot,
  capacities: [Int],
  round: Size,
  entries: [List<u8>],
) -> Bool {
  last = entries.last() else return true
  earlier = entries[..entries.size - 1]
  has_entries(snapshot, capacities, round, earlier)
    and has_entry(snapshot, capacities, round, end_of_entries(capacities, earlier), last)
}

// Whether these are all of a round's entries, up to the first gap.
spec fn has_just_entries(
  snapshot: Snapshot,
  capacities: [Int],
  round: Size,
  entries: [List<u8>],
) -> Bool {
  has_entries(snapshot, capacities, round, entries) and every entry: List<u8> {
    not has_entry(snapshot, capacities, round, end_of_entries(capacities, entries), entry)
  }
}

// Whether this journal's round is on the card, and is made of these entries, its anchor first.
pub spec fn Journal.is_on(self, snapshot: Snapshot, entries: [List<u8>]) -> Bool {
  entries.size > 0
    and has_anchor(snapshot, @capacities(), @round, entries[0])
    and has_entries(snapshot, @capacities(), @round, entries[1..])
    and end_of_entries(@capacities(), entries[1..]) == @end
}

// Whether the card has this entry just after the journal's end.
pub spec fn Journal.is_followed_by(self, snapshot: Snapshot, entry: [u8]) -> Bool {
  has_entry(snapshot, @capacities(), @round, @end, entry)
}

// Whether the card has no later round than this one, and no more of this one.
pub spec fn Journal.is_latest(self, snapshot: Snapshot) -> Bool {
  every entry: List<u8> {
    not @is_followed_by(snapshot, entry) and every round: Size {
      round <= @round or not has_anchor(snapshot, @capacities(), round, entry)
    }
  }
}

// Whether this group has nothing but this entry, with its header before it and zeros after it.
spec fn has_only(
  snapshot: Snapshot,
  capacities: [Int],
  round: Size,
  group: Int,
  entry: [u8],
) -> Bool {
  opaque
  rest = snapshot.bytes(group, header_size, capacities.get(group) else 0)
  has_entry(snapshot, capacities, round, group, entry)
    and rest.size == capacities.get(group)
    and rest.starts_with(entry)
    and every at in entry.size..rest.size { rest[at] == 0 }
}

// Whether the anchors' groups have only this anchor, one for this round and one for the round
// before.
spec fn Journal.has_wiped_anchors(self, snapshot: Snapshot, anchor: [u8]) -> Bool {
  @round >= 1
    and has_only(snapshot, @capacities(), @round - 1, (@round - 1) % 2, anchor)
    and has_only(snapshot, @capacities(), @round, @round % 2, anchor)
}

// Whether every one of the journal's groups has only this entry, from this round or the one before.
pub spec fn Journal.is_wiped(self, snapshot: Snapshot, entry: [u8]) -> Bool {
  @round >= 1 and every group in 0..@group_sizes.size {
    round = if group == @round % 2 { @round } else { @round - 1 }
    has_only(snapshot, @capacities(), round, group, entry)
  }
}

// Whether no whole entry or anchor is from a later round than this.
spec fn has_no_later_round(snapshot: Snapshot, capacities: [Int], round: Size) -> Bool {
  every start in 0..capacities.size {
    every later: Size {
      every entry: List<u8> {
        later <= round or not has_entry(snapshot, capacities, later, start, entry)
      }
    }
  }
}

// Whether these are the card's latest round, and all of its entries up to the first gap.
spec fn Remains.are_all_on(self, snapshot: Snapshot, capacities: [Int]) -> Bool {
  has_no_later_round(snapshot, capacities, @round)
    and has_just_entries(snapshot, capacities, @round, @entries)
}

// A round stays on the card, whatever happens to the groups that it doesn't need.
pub proof fn needed_groups_are_enough(
  journal: Journal,
  entries: [List<u8>],
  before: Snapshot,
  after: Snapshot,
) {
  require journal.is_on(before, entries)
  require every group: Int {
    if journal.needs(group) { after.group(group) == before.group(group) }
  }

  claim journal.is_on(after, entries)

  entries_are_kept(before, after, journal.capacities(), journal.round, entries[1..])
  entry_is_kept(before, after, journal.capacities(), journal.round, journal.round % 2, entries[0])
}

// Recovery finds every entry of a round that's on the card, unless a later round has begun.
pub proof fn recovery_misses_nothing(
  written: Journal,
  entries: [List<u8>],
  snapshot: Snapshot,
  recovered: Journal,
  found: [List<u8>],
) {
  require written.is_on(snapshot, entries), recovered.capacities() == written.capacities()
  require recovered.is_on(snapshot, found), recovered.is_latest(snapshot)
  claim recovered.round >= written.round
  claim if recovered.round == written.round { entries.is_prefix_of(found) }
  claim if written.is_latest(snapshot) { recovered.round == written.round and found == entries }

  latest_has_the_rest(written, entries, snapshot, recovered, found)
  if written.is_latest(snapshot) {
    latest_has_the_rest(recovered, found, snapshot, written, entries)
  }
}
