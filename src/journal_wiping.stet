// How an empty journal is overwritten, so that nothing is left of its old entries.
part of journal

// Writes a whole group, with this short entry and then zeros.
fn Journal.fill_group(self, round: Size, group: Int, entry: [u8]) {
  proved require 0 <= group < @group_sizes.size and not @needs(group)
  proved require entry.size <= max_anchor_size
  claim every card.write(written, _) returned _ { written == group }
  claim every other: Int { other == group or not card.was_endangered(other) }
  claim every snapshot: Snapshot {
    if succeeds and card.took_writes(snapshot, @page_size) {
      has_only(snapshot, @capacities(), round, group, entry)
    }
  }

  padding = List.filled(@capacity(group) - entry.size, u8(0))
  @write_group(group, header_for(round, group, entry), entry + padding)
}

// Fills both of the anchors' groups. Only the spare one may be written, so this begins two rounds:
// once the first one's anchor is durable, the other group is the spare one.
fn Journal.wipe_anchors(edit self, anchor: [u8]) {
  proved require @is_empty() and anchor.size <= max_anchor_size
  claim @is_empty() and @capacities() == (old self).capacities()
  claim if succeeds { @round == old @round + 2 } else { old @round <= @round <= old @round + 1 }
  claim if succeeds {
    after card.write(_, _) returned _ { card.sync returned _ }
  }

  claim every snapshot: Snapshot {
    if succeeds and card.took_writes(snapshot, @page_size) { @has_wiped_anchors(snapshot, anchor) }
  }

  for done in 0..anchor_groups {
    invariant @round == old @round + done and @is_empty()
    invariant done != 1 or every card.write(written, _) returned _ { written == @round % 2 }
    invariant every snapshot: Snapshot {
      if card.took_writes(snapshot, @page_size) {
        (done < 1 or has_only(snapshot, @capacities(), @round, @round % 2, anchor))
          and (done < 2 or has_only(snapshot, @capacities(), @round - 1, (@round - 1) % 2, anchor))
      }
    }

    @fill_group(@round + 1, @spare_anchor_group(), anchor)
    card.sync()
    @enter_next_round()
  }
}

// Fills every group after the anchors. The group `first` is durable before any other is written.
fn Journal.wipe_entries(self, round: Size, first: Int, entry: [u8]) {
  proved require @is_empty() and anchor_groups <= first < @group_sizes.size
  proved require entry.size <= max_anchor_size
  claim every card.write(group, _) returned _ { anchor_groups <= group < @group_sizes.size }
  claim every group: Int {
    anchor_groups <= group < @group_sizes.size or not card.was_endangered(group)
  }

  claim every snapshot: Snapshot {
    if succeeds and card.took_writes(snapshot, @page_size) {
      every group in anchor_groups..@group_sizes.size {
        has_only(snapshot, @capacities(), round, group, entry)
      }
    }
  }

  @fill_group(round, first, entry)
  card.sync()
  for group in anchor_groups..@group_sizes.size {
    invariant every card.write(written, _) returned _ { written == first or written < group }
    invariant every snapshot: Snapshot {
      if card.took_writes(snapshot, @page_size) {
        has_only(snapshot, @capacities(), round, first, entry)
          and every done in anchor_groups..group {
            has_only(snapshot, @capacities(), round, done, entry)
          }
      }
    }

    if group != first { @fill_group(round, group, entry) }
  }

  card.sync()
}

// Overwrites every byte of an empty journal, so that it holds nothing but copies of this anchor.
//
// Zeros alone won't do. If the latest anchor is damaged, `recover` goes back to the round before,
// and if both are, `salvage` needs some entry to show that the last round with changes is over. So
// this leaves the journal as if a round had been filled with entries that change nothing.
pub fn Journal.wipe(edit self, anchor: [u8]) {
  require anchor.size <= max_anchor_size and anchor_groups < @group_sizes.size
  proved require @is_empty()

  // It writes only in the journal, and `fill_group` can't be given a group that's still needed.
  claim never uses card.write except [Journal.fill_group]
  claim before card.write(group, _) { 0 <= group < old @group_sizes.size }
  claim every group: Int {
    if group >= old @group_sizes.size { not card.was_endangered(group) }
  }

  claim @is_empty() and @capacities() == (old self).capacities()
  claim if succeeds {
    after card.write(_, _) returned _ { card.sync returned _ }
  }

  claim every snapshot: Snapshot {
    if succeeds and card.took_writes(snapshot, @page_size) {
      @is_on(snapshot, [anchor]) and @is_wiped(snapshot, anchor)
    }
  }

  // A cut mustn't spoil the entries that `salvage` goes by before a new one is durable. The last
  // group never has a commit, as the pager keeps it for bystanders, so it's safe to begin there,
  // unless it has an earlier wipe's entry, which may be the only one.
  last = @group_sizes.size - 1
  first = if @read_entry(last, 1)?.entry == anchor { anchor_groups } else { last }

  @wipe_anchors(anchor)
  @wipe_entries(@round - 1, first, anchor)
  prove every snapshot: Snapshot {
    if card.took_writes(snapshot, @page_size) { @has_wiped_anchors(snapshot, anchor) }
  }
}
