// How the pager journals a change, while keeping room for the next checkpoint.
part of pager

// Whether the journal can take an entry of this size for these slots, and then their bystanders.
spec fn Pager.can_save(self, slots: [Slot], size: Int) -> Bool {
  opaque
  @journal.can_take(size) and every later: Backlog {
    if later.extends(@backlog, slots) {
      later.has_no_bystanders(@layout) or @journal.can_take_both(size, reserve_for(later, @layout))
    }
  }
}

fn Pager.save(edit self, saved: Entry) {
  proved require every slot, held in saved.pages { @layout.can_hold(slot, held) }
  proved require @can_save(saved.pages.keys(), saved.size())
  proved require keeps_every_page(@places, saved.pages)
  claim if succeeds {
    are_placed(old @places, saved.pages, @places)
  } else {
    @places == old @places
  }

  // A page counts as journaled only once its entry is durable.
  claim if fails { identical(@backlog.pages, old @backlog.pages) }
  claim if succeeds { Journal.append returned _ and card.sync returned _ }
  claim if succeeds {
    after card.write(_, _) returned _ { card.sync returned _ }
  }

  claim if succeeds {
    every slot: Slot {
      @backlog.pages.get(slot) == (saved.pages.get(slot) else (old @backlog.pages).get(slot))
    }
  }

  claim if succeeds { @backlog.extends(old @backlog, saved.pages.keys()) }
  claim before Journal.append(_, bytes) { bytes == saved.encode() }

  claim stays_in_journal(@layout)
  claim every snapshot: Snapshot {
    if succeeds and @has_written(snapshot) and (old self).is_on(snapshot) { @is_on(snapshot) }
  }

  encoded = saved.encode()
  @journal.append(encoded)
  placement.update(edit @places, saved.pages)
  @backlog.add(saved.pages)
  prove @backlog.extends(old @backlog, saved.pages.keys())
  @totals = saved.totals
  @is_mid_checkpoint = saved.has_bystanders
  prove every snapshot: Snapshot {
    if @has_written(snapshot) and (old self).is_on(snapshot) { @is_on(snapshot) }
  } by {
    saving_stays_on(old self, self, snapshot, saved, encoded)
  }
}

// Whether there's nothing for a checkpoint to do.
fn Pager.is_settled(self) -> Bool { @backlog.pages.is_empty() and @journal.is_empty() }

spec fn Pager.is_sure_to_fit(self, slots: [Slot], contents_size: Int) -> Bool {
  slots.size <= @layout.sure_pages
    and contents_size <= slots.size * @layout.page_capacity()
    and every slot in slots { @layout.has_slot(slot) }
}

// Whether the journal can take an entry for these slots, and after it one with all the bystanders
// of the next checkpoint, even if they are full.
fn Pager.has_room(self, slots: [Slot], contents_size: Int) -> Bool {
  proved require slots.all_distinct(slot => slot)
  claim if result { @can_save(slots, entry.size_for(slots.size, contents_size)) }
  claim if @is_settled() and @is_sure_to_fit(slots, contents_size) { result }

  size = entry.encoded_size(slots.size, contents_size)
  bystanders = @backlog.bystanders_with(@layout, slots)
  reserve = @layout.full_entry_size(bystanders)
  proof if @is_settled() and @is_sure_to_fit(slots, contents_size) {
    sure_pages_fit(self, slots.size, contents_size, bystanders)
  }

  prove every later: Backlog {
    if later.extends(@backlog, slots) and @journal.can_take_both(size, reserve) {
      @journal.can_take_both(size, reserve_for(later, @layout))
    }
  } by {
    journal.smaller_entries_fit(@journal, size, reserve_for(later, @layout), size, reserve)
  }

  @journal.has_room([size, reserve])
}

// This also finishes a checkpoint that was cut short, which repairs the group that was scrambled.
fn Pager.make_room(edit self, slots: [Slot], contents_size: Int) {
  proved require slots.all_distinct(slot => slot)
  claim if succeeds { @can_save(slots, entry.size_for(slots.size, contents_size)) }
  claim @places == old @places
  claim if succeeds { (old self).pages_are_kept(self) }
  claim (old self).has_nothing_new(self)
  claim if succeeds {
    after card.write(_, _) returned _ { card.sync returned _ }
  }

  claim if (old self).is_sure_to_fit(slots, contents_size) { never fails TooLarge }

  if not @is_mid_checkpoint and @has_room(slots, contents_size) { return }
  @checkpoint()
  if not @has_room(slots, contents_size) { fail TooLarge {} }
}

// A page as it is now, and the contents that a commit gives it.
data Rewrite { current: Page, contents: List<u8>? }

// Whether this page is among the outdated ones, or else has these contents already.
spec fn Pager.is_listed_or_has(
  self,
  snapshot: Snapshot,
  outdated: Map<Slot, Rewrite>,
  number: Int,
  contents: List<u8>?,
) -> Bool {
  @places.get(number) is some(place)
    and (outdated.has(place.slot) or is_page(@page_in(snapshot, place.slot), number, contents))
}

// Leaves out the pages that already have those contents.
fn Pager.read_outdated(self, changes: Map<Int, List<u8>?>) -> Map<Slot, Rewrite> {
  require changes.all((_, contents) => (contents?.size else 0) <= @layout.page_capacity())
  claim if succeeds {
    every slot, rewrite in result {
      is_at(@places, rewrite.current, slot)
        and @layout.has_slot(slot)
        and (rewrite.contents?.size else 0) <= @layout.page_capacity()
    }
  }

  claim if succeeds {
    every _, rewrite in result {
      changes.get(rewrite.current.number) == some(rewrite.contents)
    }
  }

  claim if succeeds {
    every snapshot: Snapshot {
      if @has_read(snapshot) {
        every number, contents in changes { @is_listed_or_has(snapshot, result, number, contents) }
      }
    }
  }

  claim if succeeds { result.size <= changes.size }

  var outdated = Map<Slot, Rewrite>()
  for number, contents in changes {
    invariant every snapshot: Snapshot {
      if @has_read(snapshot) {
        every done, wanted in changes {
          _rest.has(done) or @is_listed_or_has(snapshot, outdated, done, wanted)
        }
      }
    }

    current = @read(number)
    if current.contents != contents {
      outdated[@places[number].slot] = Rewrite { current, contents }
    }
  }

  outdated
}

fn Pager.entry_for(self, outdated: Map<Slot, Rewrite>, handed_over: Set<Int>) -> Entry {
  claim result.pages.keys() == outdated.keys()
  claim every slot, changed in result.pages {
    outdated.get(slot) is some(rewrite)
      and changed.number == rewrite.current.number
      and changed.contents == rewrite.contents
  }

  claim entry.contents_size_of(result.pages)
    == outdated.entry_list().sum(each => each.value.contents?.size else 0)

  var saved = Entry { totals: Totals { ..@totals, commits: @totals.commits + 1 } }
  for slot, rewrite in outdated {
    spec done = outdated.entry_list()[..saved.pages.size]

    invariant saved.pages.size <= outdated.size
      and _rest.entry_list() == outdated.entry_list()[saved.pages.size..]
    invariant saved.pages.keys() == outdated.keys()[..saved.pages.size]
    invariant entry.contents_size_of(saved.pages)
      == done.sum(each => each.value.contents?.size else 0)

    is_handed_over = handed_over.has(rewrite.current.number)
    changed = rewrite.current.changed_to(rewrite.contents, @journal.round, is_handed_over)
    if changed.writes.rounds > rewrite.current.writes.rounds {
      saved.totals.writes = saved.totals.writes.including(@journal.round)
    }

    saved.pages[slot] = changed
  }

  saved
}

// Gives these pages new contents, or frees those with none. It's all or nothing, and durable.
// The pages in `handed_over` have lost their old use, so their write counts start again.
pub fn Pager.commit(edit self, changes: Map<Int, List<u8>?>, handed_over: Set<Int> = Set()) {
  claim if succeeds { (old self).pages_are_changed(changes, self) }
  claim if fails { (old self).has_nothing_new(self) }
  claim every number, place in old @places { @places.get(number)?.slot == place.slot }

  claim if succeeds {
    after card.write(_, _) returned _ { card.sync returned _ }
  }

  // A record has no more pages than this, so the journal can always take a change to one.
  claim if changes.size <= old @layout.sure_pages { never fails TooLarge }

  outdated = @read_outdated(changes)
  if outdated.is_empty() { return }
  @make_room(outdated.keys(), outdated.map((_, rewrite) => rewrite.contents?.size else 0).sum())

  // Only now is the round known, since making room may have begun a new one.
  saved = @entry_for(outdated, handed_over)
  proof placement.staying_keeps_every_page(@places, saved.pages)
  @save(saved)
  prove (old self).pages_are_replaced(saved.pages, self)
  prove every probe: Probe {
    if probe.is_real(old @layout) and (old self).has_read(probe.before) {
      (old self).page_is_changed(changes, self, probe)
    }
  } by {
    rewrites_make_the_changes(old self, changes, outdated, saved.pages, self, probe)
  }
}
