// The words in which the pager claims that no page is lost. Nothing here runs.
part of pager

spec fn Pager.page_in(self, snapshot: Snapshot, slot: Slot) -> Page? {
  @backlog.page_in(snapshot, slot)
}

spec fn Pager.has_read(self, snapshot: Snapshot) -> Bool {
  card.held(snapshot, @layout.geometry.page_size)
}

spec fn Pager.has_written(self, snapshot: Snapshot) -> Bool {
  card.took_writes(snapshot, @layout.geometry.page_size)
}

// Whether recovery could do without this group, because the journal has every one of its pages.
spec fn Pager.can_lose(self, group: Int) -> Bool { @backlog.covers(@layout, group) }

// A round's entries, and the bytes of each.
spec data Round { entries: List<Entry>, encoded: List<List<u8>> }

spec fn latest_in(entries: [Entry], slot: Slot) -> Page? {
  last = entries.last() else return none
  last.pages.get(slot) else latest_in(entries[..entries.size - 1], slot)
}

spec fn Round.is_encoded(self) -> Bool {
  @entries.size == @encoded.size and every at, saved in @entries { saved.is_in(@encoded[at]) }
}

spec fn Round.adds_up_to(self, waiting: Backlog) -> Bool {
  @is_encoded() and every slot: Slot { waiting.pages.get(slot) == latest_in(@entries, slot) }
}

// Whether the card's journal has just the pages that this pager counts on it for.
spec fn Pager.is_on(self, snapshot: Snapshot) -> Bool {
  opaque
  any round: Round {
    @journal.is_on(snapshot, round.encoded) and round.adds_up_to(@backlog)
  }
}

// Whether this pager has the same pages as any earlier one whose entries are the card's latest.
spec fn Pager.takes_over(self, snapshot: Snapshot) -> Bool {
  every earlier: Pager {
    if identical(earlier.layout, @layout)
        and earlier.is_on(snapshot)
        and earlier.journal.is_latest(snapshot) {
      @is_on(snapshot)
        and every slot: Slot { @page_in(snapshot, slot) == earlier.page_in(snapshot, slot) }
    }
  }
}

// Scrambling any groups that the journal doesn't need, or that can be lost, changes no page.
pub proof fn scrambling_loses_nothing(pager: Pager, before: Snapshot, after: Snapshot) {
  require before.page_size == after.page_size
  require every group: Int {
    if pager.journal.needs(group) or (pager.layout.is_home(group) and not pager.can_lose(group)) {
      after.group(group) == before.group(group)
    }
  }

  claim if pager.is_on(before) { pager.is_on(after) }
  claim every slot: Slot {
    if pager.layout.has_slot(slot) { pager.page_in(after, slot) == pager.page_in(before, slot) }
  }

  prove every round: Round {
    if pager.journal.is_on(before, round.encoded) { pager.journal.is_on(after, round.encoded) }
  } by {
    journal.needed_groups_are_enough(pager.journal, round.encoded, before, after)
  }
}

// Whether no write to a home group has begun.
spec fn stays_in_journal(layout: Layout) -> Bool {
  every group: Int {
    if layout.is_home(group) { not card.was_endangered(group) }
  }
}

// A slot, with the card as it was before a call and as it is afterward.
spec data Probe { slot: Slot, before: Snapshot, after: Snapshot }

// Whether the call's writes really take that slot from the one to the other.
spec fn Probe.is_real(self, layout: Layout) -> Bool {
  layout.has_slot(@slot) and card.left(@before, @after, @slot.group, @slot.index)
}

// Whether the writes so far leave each slot's home with the page that this pager had there.
spec fn Pager.pages_are_home(self) -> Bool {
  every probe: Probe {
    Probe { slot, before, after } = probe
    if probe.is_real(@layout) {
      page.from_image(after.pages(slot.group, slot.index, 1), slot) == @page_in(before, slot)
    }
  }
}

// Whether `later` has this pager's page in every slot.
spec fn Pager.pages_are_kept(self, later: Pager) -> Bool {
  every probe: Probe {
    Probe { slot, before, after } = probe
    if probe.is_real(@layout) { later.page_in(after, slot) == @page_in(before, slot) }
  }
}

// Whether `later` has this pager's pages, but for the new ones in these slots.
spec fn Pager.pages_are_replaced(self, pages: Map<Slot, Page>, later: Pager) -> Bool {
  every probe: Probe {
    Probe { slot, before, after } = probe
    if probe.is_real(@layout) {
      later.page_in(after, slot) == (pages.get(slot) else @page_in(before, slot))
    }
  }
}

// Whether `later` has this pager's pages, each where these swaps take it.
spec fn Pager.pages_are_moved(self, step: Step, later: Pager) -> Bool {
  every probe: Probe {
    Probe { slot, before, after } = probe
    if probe.is_real(@layout) and @has_read(before) {
      later.page_in(after, slot) == @page_in(before, source_of(step, slot))
    }
  }
}

spec fn is_page(found: Page?, number: Int, contents: List<u8>?) -> Bool {
  found is some(held) and held.number == number and held.contents == contents
}

// Whether the probe's slot has its page's new contents, if it has any, and is otherwise as it was.
spec fn Pager.page_is_changed(
  self,
  changes: Map<Int, List<u8>?>,
  later: Pager,
  probe: Probe,
) -> Bool {
  opaque
  now = later.page_in(probe.after, probe.slot)
  every number, place in @places {
    if place.slot == probe.slot {
      if changes.get(number) is some(contents) {
        is_page(now, number, contents)
      } else {
        now == @page_in(probe.before, probe.slot)
      }
    }
  }
}

// Whether `later` has this pager's pages, with these changes and no others.
spec fn Pager.pages_are_changed(self, changes: Map<Int, List<u8>?>, later: Pager) -> Bool {
  every probe: Probe {
    if probe.is_real(@layout) and @has_read(probe.before) {
      @page_is_changed(changes, later, probe)
    }
  }
}

// Whether `later` has journaled only pages that this pager already had.
spec fn Pager.has_nothing_new(self, later: Pager) -> Bool {
  every before: Snapshot {
    if @has_read(before) {
      every slot, saved in later.backlog.pages { @page_in(before, slot) == saved }
    }
  }
}

// Whether `later` has this pager's pages, whatever is now in the groups that were written.
spec fn Pager.pages_survive_cut(self, later: Pager) -> Bool {
  every before: Snapshot {
    every slot: Slot {
      if @layout.has_slot(slot) and @has_read(before) {
        later.page_in(before, slot) == @page_in(before, slot)
          and (later.can_lose(slot.group) or not card.was_endangered(slot.group))
      }
    }
  }
}
