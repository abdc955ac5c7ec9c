// How a journal is read back: by `recover` when a card opens, and by `salvage` if it's damaged.
part of journal

data Found { round: Size, end: Int, entry: List<u8> }

fn Journal.read_bytes(self, start: Int, end: Int, size: Size) -> List<u8> {
  proved require 0 <= start < end <= @group_sizes.size and end == end_in(@capacities(), start, size)
  claim every snapshot: Snapshot {
    if succeeds and card.held(snapshot, @page_size) {
      result.size == size and result == bytes_at(snapshot, @capacities(), start, size)
    }
  }

  var entry = List<u8>()
  for group in start..end {
    invariant every snapshot: Snapshot {
      if card.held(snapshot, @page_size) {
        whole = bytes_at(snapshot, @capacities(), start, size)
        if group == end {
          entry.size == size and entry == whole
        } else {
          end == end_in(@capacities(), group, size - entry.size)
            and entry + bytes_at(snapshot, @capacities(), group, size - entry.size) == whole
        }
      }
    }

    bytes = card.read(group, 0, @group_sizes[group])
    entry.extend(bytes[header_size..].first_items(size - entry.size))
  }

  entry
}

// Returns the entry that starts at this group, if it's whole and its round is `min_round` or later.
fn Journal.read_entry(self, start: Int, min_round: Int) -> Found? {
  claim if succeeds and result is some(found) {
    start < found.end <= @group_sizes.size and found.round >= min_round
  }

  claim every snapshot: Snapshot {
    if succeeds and card.held(snapshot, @page_size) and result is some(found) {
      has_entry(snapshot, @capacities(), found.round, start, found.entry)
        and found.end == end_in(@capacities(), start, found.entry.size)
    }
  }

  claim every snapshot: Snapshot {
    if succeeds and card.held(snapshot, @page_size) {
      every round: Size {
        every entry: List<u8> {
          if round >= min_round and has_entry(snapshot, @capacities(), round, start, entry) {
            result is some(found) and found.round == round
          }
        }
      }
    }
  }

  header = card.read(start, 0, 1)
  round = try Size.of(header.load_le64(8))
  size = try Size.of(header.load_le64(16))
  if round < min_round { return none }
  end = try @end_of(start, size)
  entry = @read_bytes(start, end, size)
  if checksum(entry, u64(round), start) != header.load_le64(0) { return none }
  Found { round, end, entry }
}

fn Journal.read_anchor(self, group: Int) -> Found? {
  found = try @read_entry(group, 1)
  if found.round % anchor_groups == group and found.entry.size <= max_anchor_size {
    found
  } else {
    none
  }
}

fn Journal.read_latest_anchor(self) -> Found {
  claim every snapshot: Snapshot {
    if succeeds and card.held(snapshot, @page_size) {
      has_anchor(snapshot, @capacities(), result.round, result.entry)
    }
  }

  claim every snapshot: Snapshot {
    every round: Size {
      every anchor: List<u8> {
        if card.held(snapshot, @page_size)
            and round >= 1
            and has_anchor(snapshot, @capacities(), round, anchor) {
          fails card.Fault or (succeeds and result.round >= round)
        }
      }
    }
  }

  match (@read_anchor(0), @read_anchor(1)) {
    (some(even), some(odd)) => if even.round > odd.round { even } else { odd }
    (some(only), none) | (none, some(only)) => only
    (none, none) => fail Damage.no_anchor
  }
}

// Returns a round's entries after its anchor, up to the first that's unreadable, and the group
// where they end.
fn Journal.read_entries(self, round: Size) -> (List<List<u8>>, Int) {
  claim if succeeds { anchor_groups <= result.1 <= @group_sizes.size }
  claim every snapshot: Snapshot {
    if succeeds and card.held(snapshot, @page_size) {
      has_just_entries(snapshot, @capacities(), round, result.0)
        and result.1 == end_of_entries(@capacities(), result.0)
    }
  }

  var entries = List<List<u8>>(), end = anchor_groups
  while end < @group_sizes.size {
    invariant every snapshot: Snapshot {
      if card.held(snapshot, @page_size) {
        has_entries(snapshot, @capacities(), round, entries)
          and end == end_of_entries(@capacities(), entries)
      }
    }

    found = @read_entry(end, round) else break
    if found.round != round { break }
    entries.push(found.entry)
    end = found.end
  }

  (entries, end)
}

// Reads the latest round from the card, and returns its entries in order, with the anchor first.
pub fn Journal.recover(edit self) -> List<List<u8>> {
  claim card.write never called
  claim @capacities() == (old self).capacities()
  claim every snapshot: Snapshot {
    if succeeds and card.held(snapshot, @page_size) {
      @is_on(snapshot, result) and @is_latest(snapshot)
    }
  }

  Found { round, entry: anchor, .. } = @read_latest_anchor()
  var (entries, end) = @read_entries(round)

  // A power cut can only spoil the last entry, so a whole one after the gap means other damage.
  for group in end..@group_sizes.size {
    if @read_entry(group, round) is not none { fail Damage.entry_lost(end) }
  }

  @has_torn_entry = end < @group_sizes.size and card.read(end, 0, 1).load_le64(8) == round
  @round = round
  @end = end
  entries.insert(0, anchor)
  entries
}

// What's left of a damaged journal: a round, and its entries without the anchor.
pub data Remains { round: Size, entries: List<List<u8>> }

// The latest round that has a whole entry or anchor anywhere, or else the first.
fn Journal.read_latest_round(self) -> Size {
  claim every snapshot: Snapshot {
    if succeeds and card.held(snapshot, @page_size) {
      has_no_later_round(snapshot, @capacities(), result)
    }
  }

  var round: Size = 1
  for group in 0..@group_sizes.size {
    if @read_entry(group, round + 1) is some(found) { round = found.round }
  }

  round
}

// Reads the latest round's entries, up to the first that's unreadable. Unlike `recover`, it needs
// no anchor, and doesn't mind whole entries after a gap.
pub fn Journal.salvage(self) -> Remains {
  claim every snapshot: Snapshot {
    if succeeds and card.held(snapshot, @page_size) { result.are_all_on(snapshot, @capacities()) }
  }

  round = @read_latest_round()
  (entries, _) = @read_entries(round)
  Remains { round, entries }
}
