// Lemmas for the journal's claims.
part of journal

// An entry that's no larger, and starts no later, ends no later.
pub proof fn ends_no_later(capacities: [Int], start: Int, size: Int, later: Int, larger: Int) {
  require every capacity in capacities { capacity >= 0 }
  require 0 <= start <= later, size <= larger
  decreases max(capacities.size - start, 0)
  claim end_in(capacities, start, size) <= end_in(capacities, later, larger)

  if later < capacities.size and size > capacities[start] {
    if start < later {
      ends_no_later(capacities, start + 1, size - capacities[start], later, larger)
    } else {
      ends_no_later(
        capacities,
        start + 1,
        size - capacities[start],
        later + 1,
        larger - capacities[start],
      )
    }
  }
}

// Room for two entries is room for two smaller ones.
pub proof fn smaller_entries_fit(
  journal: Journal,
  first: Int,
  second: Int,
  most_first: Int,
  most_second: Int,
) {
  require first <= most_first, second <= most_second, journal.can_take_both(most_first, most_second)
  claim journal.can_take(first) and journal.can_take_both(first, second)

  capacities = journal.capacities()
  ends_no_later(capacities, journal.end, first, journal.end, most_first)
  ends_no_later(
    capacities,
    journal.end_with(first),
    second,
    journal.end_with(most_first),
    most_second,
  )
}

spec fn agree_on(before: Snapshot, after: Snapshot, start: Int, end: Int) -> Bool {
  every group in start..end { after.group(group) == before.group(group) }
}

proof fn bytes_are_kept(
  before: Snapshot,
  after: Snapshot,
  capacities: [Int],
  start: Int,
  size: Int,
) {
  require agree_on(before, after, start, end_in(capacities, start, size))
  decreases max(capacities.size - start, 0)
  claim bytes_at(after, capacities, start, size) == bytes_at(before, capacities, start, size)

  if capacities.get(start) is some(capacity) and size > capacity {
    bytes_are_kept(before, after, capacities, start + 1, size - capacity)
  }
}

proof fn entry_is_kept(
  before: Snapshot,
  after: Snapshot,
  capacities: [Int],
  round: Size,
  start: Int,
  entry: [u8],
) {
  require has_entry(before, capacities, round, start, entry)
  require agree_on(before, after, start, end_in(capacities, start, entry.size))
  claim has_entry(after, capacities, round, start, entry)

  bytes_are_kept(before, after, capacities, start, entry.size)
}

proof fn entries_are_kept(
  before: Snapshot,
  after: Snapshot,
  capacities: [Int],
  round: Size,
  entries: [List<u8>],
) {
  require capacities.size >= 2, has_entries(before, capacities, round, entries)
  require agree_on(before, after, 2, end_of_entries(capacities, entries))
  decreases entries.size
  claim has_entries(after, capacities, round, entries)

  if entries.size > 0 {
    earlier = entries[..entries.size - 1]
    start = end_of_entries(capacities, earlier)
    entries_are_kept(before, after, capacities, round, earlier)
    entry_is_kept(before, after, capacities, round, start, entries[entries.size - 1])
  }
}

proof fn round_has_each_entry(
  snapshot: Snapshot,
  capacities: [Int],
  round: Size,
  entries: [List<u8>],
  at: Int,
) {
  require has_entries(snapshot, capacities, round, entries), 0 <= at < entries.size
  decreases entries.size
  claim has_entry(
    snapshot,
    capacities,
    round,
    end_of_entries(capacities, entries[..at]),
    entries[at],
  )

  if at < entries.size - 1 {
    round_has_each_entry(snapshot, capacities, round, entries[..entries.size - 1], at)
  }
}

proof fn rounds_agree(
  snapshot: Snapshot,
  capacities: [Int],
  round: Size,
  a: [List<u8>],
  b: [List<u8>],
  count: Int,
) {
  require has_entries(snapshot, capacities, round, a), has_entries(snapshot, capacities, round, b)
  require 0 <= count <= min(a.size, b.size)
  decreases count
  claim a[..count] == b[..count]

  if count > 0 {
    rounds_agree(snapshot, capacities, round, a, b, count - 1)
    round_has_each_entry(snapshot, capacities, round, a, count - 1)
    round_has_each_entry(snapshot, capacities, round, b, count - 1)
  }
}

proof fn latest_has_the_rest(
  other: Journal,
  entries: [List<u8>],
  snapshot: Snapshot,
  latest: Journal,
  found: [List<u8>],
) {
  require other.is_on(snapshot, entries), latest.capacities() == other.capacities()
  require latest.is_on(snapshot, found), latest.is_latest(snapshot)
  claim latest.round >= other.round
  claim if latest.round == other.round { entries.is_prefix_of(found) }

  capacities = latest.capacities()
  if latest.round == other.round {
    (ours, theirs) = (entries[1..], found[1..])
    rounds_agree(snapshot, capacities, other.round, ours, theirs, min(ours.size, theirs.size))
    if theirs.size < ours.size {
      round_has_each_entry(snapshot, capacities, other.round, ours, theirs.size)
    }
  }
}

proof fn pages_join_up(snapshot: Snapshot, group: Int, bytes: [u8], count: Int) {
  spec size = snapshot.page_size

  require size > 0, count >= 0, count * size <= bytes.size
  require every index in 0..count {
    snapshot.pages(group, index, 1) == bytes[index * size..index * size + size]
  }

  decreases count

  claim snapshot.group(group).starts_with(bytes[..count * size])

  if count > 0 { pages_join_up(snapshot, group, bytes, count - 1) }
}
