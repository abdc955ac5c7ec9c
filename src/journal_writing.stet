// How a journal is written: `append` adds an entry, and `restart` begins the next round.
part of journal

// Divides these bytes among a group's first pages.
fn images_of(take bytes: List<u8>, page_size: PageSize) -> List<Image> {
  require bytes.size > 0
  claim every snapshot: Snapshot {
    every group: Int {
      if snapshot.page_size == page_size and snapshot.shows(group, result) {
        snapshot.group(group).starts_with(bytes)
      }
    }
  }

  page_count = bytes.size.ceil_div(page_size)
  bytes.grow_to(page_count * page_size, 0)
  images =
    List.filled_by(page_count, index => Image { index, bytes: copy bytes.chunk(index, page_size) })
  prove every snapshot: Snapshot {
    every group: Int {
      if snapshot.page_size == page_size and snapshot.shows(group, images) {
        snapshot.group(group).starts_with(bytes)
      }
    }
  } by {
    pages_join_up(snapshot, group, bytes, page_count)
  }

  images
}

fn header_for(round: Size, start: Int, entry: [u8]) -> List<u8> {
  claim result.size == header_size
  claim if start <= Size.max_items() { is_header(result, round, start, entry) }

  var header = List<u8>()
  header.put_le64(checksum(entry, u64(round), start))
  header.put_le64(u64(round))
  header.put_le64(u64(entry.size))
  header
}

// Writes an entry in the groups `start..end`, each of them once, and waits until it's durable.
fn Journal.write_entry(self, round: Size, start: Int, end: Int, entry: [u8]) {
  proved require 0 <= start < end <= @group_sizes.size
    and end == end_in(@capacities(), start, entry.size)
  claim before card.write(group, _) { start <= group < end }
  claim if succeeds {
    after card.write(_, _) returned _ { card.sync returned _ }
  }

  claim every snapshot: Snapshot {
    if succeeds and card.took_writes(snapshot, @page_size) {
      has_entry(snapshot, @capacities(), round, start, entry)
    }
  }

  // So that an entry's own bytes can never pass for a header, its later groups begin with zeros.
  claim before Journal.write_group(_, group, header, _) {
    group == start or every byte in header { byte == 0 }
  }

  var rest = entry
  for group in start..end {
    invariant every card.write(written, _) returned _ { written < group }
    invariant group == end or end == end_in(@capacities(), group, rest.size)

    // What's left to write is always the end of the entry.
    invariant rest.size <= entry.size and rest == entry[entry.size - rest.size..]
    invariant every snapshot: Snapshot {
      if card.took_writes(snapshot, @page_size) {
        whole = bytes_at(snapshot, @capacities(), start, entry.size)
        (group == start or is_header(snapshot.bytes(start, 0, header_size), round, start, entry))
          and if group == end {
            whole == entry
          } else {
            whole
              == entry[..entry.size - rest.size]
                + bytes_at(snapshot, @capacities(), group, rest.size)
          }
      }
    }

    header = if group == start {
      header_for(round, start, entry)
    } else {
      List.filled(header_size, u8(0))
    }

    piece = rest.first_items(@capacity(group))
    rest = rest[piece.size..]
    @write_group(group, header, piece)
  }

  card.sync()
}

fn Journal.write_group(self, group: Int, header: [u8], piece: [u8]) {
  require header.size == header_size
  claim every card.write(written, _) returned _ { written == group }
  claim every other: Int { other == group or not card.was_endangered(other) }
  claim every snapshot: Snapshot {
    if succeeds and card.took_writes(snapshot, @page_size) {
      snapshot.bytes(group, 0, header_size) == header
        and snapshot.bytes(group, header_size, piece.size) == piece
    }
  }

  card.write(group, images_of(header + piece, @page_size))
}

// It's proved that this is never called.
fn out_of_room() -> never {
  proved require false

  panic("room was kept for the entry")
}

// Adds an entry durably.
pub fn Journal.append(edit self, entry: [u8]) {
  proved require @can_take(entry.size)
  claim @end == if succeeds { (old self).end_with(entry.size) } else { old @end }
  claim @capacities() == (old self).capacities()

  // It writes only in the journal, and never in a group that's still needed.
  claim before card.write(group, _) {
    0 <= group < old @group_sizes.size and not (old self).needs(group)
  }

  claim every group: Int {
    if group >= old @group_sizes.size { not card.was_endangered(group) }
  }

  // What it wrote is needed from now on, along with all that was needed before.
  claim if succeeds {
    every card.write(group, _) returned _ { @needs(group) }
  }

  claim every group: Int {
    if (old self).needs(group) { @needs(group) }
  }

  claim if succeeds {
    after card.write(_, _) returned _ { card.sync returned _ }
  }

  // The entry is on the card, just after the round's others.
  claim @round == old @round
  claim every snapshot: Snapshot {
    if succeeds and card.took_writes(snapshot, @page_size) {
      (old self).is_followed_by(snapshot, entry)
    }
  }

  end = @end_of(@end, entry.size) else out_of_room()

  // Otherwise, if this entry were cut short too, its pages could happen to complete the torn one.
  if @has_torn_entry {
    card.write(@end, [Image { index: 0, bytes: List.filled(@page_size, u8(0)) }])
    card.sync()
    @has_torn_entry = false
  }

  @write_entry(@round, @end, end, entry)
  @end = end
}

// Where the next round's anchor goes. This round doesn't need that group.
fn Journal.spare_anchor_group(self) -> Int { (@round + 1) % anchor_groups }

// Call this only once the next round's anchor is durable.
fn Journal.enter_next_round(edit self) {
  @round += 1
  @end = anchor_groups
  @has_torn_entry = false
}

// Drops every entry, and begins the next round with this anchor.
pub fn Journal.restart(edit self, anchor: [u8]) {
  require anchor.size <= max_anchor_size
  claim before card.write(group, _) {
    0 <= group < old @group_sizes.size and not (old self).needs(group)
  }

  claim every group: Int {
    if group >= old @group_sizes.size { not card.was_endangered(group) }
  }

  claim if succeeds {
    every card.write(group, _) returned _ { @needs(group) }
  }

  // The old round stays needed until the new anchor is durable.
  claim if fails { identical(self, old self) }
  claim if succeeds {
    after card.write(_, _) returned _ { card.sync returned _ }
  }

  claim if succeeds { @round == old @round + 1 and @end == 2 }
  claim @capacities() == (old self).capacities()
  claim every snapshot: Snapshot {
    if succeeds and card.took_writes(snapshot, @page_size) { @is_on(snapshot, [anchor]) }
  }

  group = @spare_anchor_group()
  @write_entry(@round + 1, group, group + 1, anchor)
  @enter_next_round()
}
