// How the pager empties its journal: it saves the bystanders, writes home, and begins a new round.
part of pager

// The pages that aren't in the journal, but share a group with one that is.
fn Pager.read_bystanders(self) -> Map<Slot, Page> {
  claim if succeeds {
    every slot: Slot {
      if @backlog.is_bystander(@layout, slot) { result.has(slot) }
    }
  }

  claim if succeeds {
    every slot, found in result {
      @backlog.is_bystander(@layout, slot)
        and @layout.can_hold(slot, found)
        and is_at(@places, found, slot)
    }
  }

  claim every snapshot: Snapshot {
    if succeeds and @has_read(snapshot) {
      every slot, found in result { @page_in(snapshot, slot) == found }
    }
  }

  var bystanders = Map<Slot, Page>()
  for group in @backlog.groups {
    invariant every slot: Slot {
      if @backlog.is_bystander(@layout, slot) and not _rest.has(slot.group) { bystanders.has(slot) }
    }

    spec earlier = bystanders
    for index, current in @read_group(group) {
      invariant every slot: Slot {
        if earlier.has(slot)
            or (@backlog.is_bystander(@layout, slot)
              and slot.group == group
              and slot.index < index) {
          bystanders.has(slot)
        }
      }

      slot = Slot { group, index }
      if @backlog.pages.has(slot) { continue }
      if not is_at(@places, current, slot) { fail Damage.misnumbered_page(slot) }
      bystanders[slot] = current
    }
  }

  bystanders
}

fn Pager.save_bystanders(edit self) {
  claim if succeeds {
    every group in @backlog.groups { @can_lose(group) }
  }

  claim every slot, saved in old @backlog.pages { @backlog.pages.get(slot) == saved }

  claim stays_in_journal(@layout)
  claim identical(@layout, old @layout) and @places == old @places

  claim every snapshot: Snapshot {
    if succeeds and @has_written(snapshot) and (old self).is_on(snapshot) { @is_on(snapshot) }
  }

  // Each bystander is saved as it was.
  claim every snapshot: Snapshot {
    if @has_read(snapshot) {
      every slot: Slot {
        @page_in(snapshot, slot) == (old self).page_in(snapshot, slot)
      }
    }
  }

  pages = @read_bystanders()
  if pages.is_empty() { return }
  proof bystanders_fit(self, pages)
  proof placement.staying_keeps_every_page(@places, pages)
  bystander_copies = @totals.bystander_copies + count_in_use(pages)
  @save(Entry { totals: Totals { ..@totals, bystander_copies }, pages, has_bystanders: true })
}

// How many bystanders this round would have if every page were still in its original group.
fn Pager.bystanders_if_unmoved(self) -> Int {
  changed = Set.of(@backlog.pages.filter_map((_, saved) => {
    if saved.writes.last_round == @journal.round { saved.number } else { none }
  }))

  var copies = 0
  for group in Set.of(changed.map(number => @layout.original_group(number))) {
    for number in @layout.first_number(group)..@layout.first_number(group + 1) {
      if @places[number].writes is not none and not changed.has(number) { copies += 1 }
    }
  }

  copies
}

// What this card's checkpoints would have copied if no page had ever moved. One that was cut short
// is included if its bystanders were saved, since those are already in `totals.bystander_copies`.
pub fn Pager.copies_if_unmoved(self) -> Int {
  @totals.copies_if_unmoved + if @is_mid_checkpoint { @bystanders_if_unmoved() } else { 0 }
}

// Whether each of these images is for one of these slots, and has the journal's copy of it.
spec fn are_latest(waiting: Backlog, slots: [Slot], group: Int, images: [Image]) -> Bool {
  every image in images {
    slot = Slot { group, index: image.index }
    slots.has(slot) and waiting.pages.get(slot) is some(saved) and saved.is_in(image.bytes, slot)
  }
}

// Writes these pages of a group from the journal to their slots.
fn Pager.write_home(self, group: Int, slots: [Slot]) {
  require @layout.is_home(group)
  proved require @can_lose(group)
  proved require every slot in slots { slot.group == group }
  claim before card.write(written, images) {
    written == group and are_latest(@backlog, slots, group, images)
  }

  claim if succeeds {
    every slot in slots { card.was_written(group, slot.index) }
  }

  images = slots.map(slot => {
    Image { index: slot.index, bytes: @backlog.pages[slot].image(slot, @layout.geometry.page_size) }
  })

  card.write(group, images)
}

fn Pager.write_all_home(self, outdated: [Slot]) {
  proved require every group in @backlog.groups { @can_lose(group) }
  proved require every slot in outdated { @backlog.pages.has(slot) }
  claim before card.write(group, images) {
    @can_lose(group) and are_latest(@backlog, outdated, group, images)
  }

  claim every card.write(group, images) returned _ { are_latest(@backlog, outdated, group, images) }
  claim every group: Int { @can_lose(group) or not card.was_endangered(group) }
  claim if succeeds {
    every slot in outdated { card.was_written(slot.group, slot.index) }
  }

  claim if succeeds {
    after card.write(_, _) returned _ { card.sync returned _ }
  }

  by_group = outdated.group_by(slot => slot.group)
  for group, slots in by_group {
    invariant every slot in outdated {
      _rest.has(slot.group) or card.was_written(slot.group, slot.index)
    }

    @write_home(group, slots)
  }

  card.sync()
}

// Writes the journal's pages home, and empties it.
pub fn Pager.checkpoint(edit self) {
  // It writes nothing home but the latest contents of changed slots.
  claim before card.write(group, images) {
    if (old @layout).is_home(group) {
      are_latest(old @backlog, (old @backlog.pages).keys(), group, images)
    }
  }

  // The journal is dropped only once every changed slot is durable at home.
  claim before Journal.restart(_, _) {
    every slot, _ in old @backlog.pages { card.was_written(slot.group, slot.index) }
      and after card.write(_, _) returned _ { card.sync returned _ }
  }

  // By then, every page can be read from its home just as it was read before.
  claim before Journal.restart(_, _) { (old self).pages_are_home() }

  // If it's cut short, no page changes, even if every group that it wrote is scrambled.
  claim if fails { (old self).pages_survive_cut(self) }

  // Once it's done, no page counts as journaled.
  claim if succeeds { @backlog.pages.is_empty() and @journal.is_empty() }
  claim if succeeds {
    after card.write(_, _) returned _ { card.sync returned _ }
  }

  claim if succeeds { (old self).pages_are_kept(self) }
  claim @places == old @places

  if @is_settled() { return }

  // If an earlier checkpoint was cut short, its bystanders are among these, and so get repaired.
  outdated = @backlog.pages.keys()
  @save_bystanders()
  @write_all_home(outdated)
  prove every card.write(group, images) returned _ {
    if @layout.is_home(group) {
      are_latest(old @backlog, (old @backlog.pages).keys(), group, images)
    }
  }

  prove every slot, _ in old @backlog.pages { card.was_written(slot.group, slot.index) }
  prove every slot, saved in old @backlog.pages {
    every image: List<u8> {
      if saved.is_in(image, slot) { page.from_image(image, slot) == saved }
    }
  }

  prove (old self).pages_are_home()
  @drop_journal()
}

fn Pager.drop_journal(edit self) {
  claim if succeeds { @is_settled() } else { identical(self, old self) }
  claim stays_in_journal(@layout)
  claim every snapshot: Snapshot {
    if succeeds and @has_written(snapshot) { @is_on(snapshot) }
  }

  copies_if_unmoved = @totals.copies_if_unmoved + @bystanders_if_unmoved()
  anchor = Entry { totals: Totals { ..@totals, copies_if_unmoved } }
  encoded = anchor.encode()
  @journal.restart(encoded)
  @totals = anchor.totals
  @backlog = Backlog.new()
  @is_mid_checkpoint = false
  prove every snapshot: Snapshot {
    if @has_written(snapshot) { @is_on(snapshot) }
  } by {
    empty_is_on(self, snapshot, anchor, encoded)
  }
}

// Leaves nothing on the card but its current pages and its totals. A page fills its slot, so once a
// checkpoint has written the changed ones home, only the journal has anything older.
pub fn Pager.wipe(edit self) {
  // No page changes, and so no write count does.
  claim if succeeds { (old self).pages_are_kept(self) }
  claim @places == old @places
  claim if succeeds {
    after card.write(_, _) returned _ { card.sync returned _ }
  }

  // The journal is overwritten only once every page can be read from its home.
  claim before Journal.wipe(_, _) { (old self).pages_are_home() }

  // Then every byte of it is a header, a zero, or part of an entry that has no pages.
  claim every snapshot: Snapshot {
    if succeeds and @has_written(snapshot) {
      @is_on(snapshot) and any bytes: List<u8> {
        Entry { totals: @totals }.is_in(bytes) and @journal.is_wiped(snapshot, bytes)
      }
    }
  }

  @checkpoint()
  anchor = Entry { totals: @totals }
  encoded = anchor.encode()
  @journal.wipe(encoded)
  prove every snapshot: Snapshot {
    if @has_written(snapshot) { @is_on(snapshot) and @journal.is_wiped(snapshot, encoded) }
  } by {
    empty_is_on(self, snapshot, anchor, encoded)
  }
}
