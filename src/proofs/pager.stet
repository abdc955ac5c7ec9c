// Lemmas for the pager's claims.
part of pager

proof fn bystanders_fit(pager: Pager, found: Map<Slot, Page>) {
  require not found.is_empty()
  require every slot, held in found {
    pager.backlog.is_bystander(pager.layout, slot) and pager.layout.can_hold(slot, held)
  }

  require every slot: Slot {
    if pager.backlog.is_bystander(pager.layout, slot) { found.has(slot) }
  }

  claim pager.can_save(found.keys(), entry.size_for(found.size, entry.contents_size_of(found)))
  claim every later: Backlog {
    if later.extends(pager.backlog, found.keys()) { later.has_no_bystanders(pager.layout) }
  }

  prove pager.backlog.is_bystander(pager.layout, found.keys()[0])
  prove not pager.backlog.has_no_bystanders(pager.layout)

  backlog.bystanders_are_counted(pager.backlog, pager.layout, found.keys())
  entry.full_is_largest(found, pager.layout.geometry.page_size)
  size = entry.size_for(found.size, entry.contents_size_of(found))
  reserve = reserve_for(pager.backlog, pager.layout)
  journal.ends_no_later(
    pager.journal.capacities(),
    pager.journal.end,
    size,
    pager.journal.end,
    reserve,
  )
  prove every later: Backlog {
    if later.extends(pager.backlog, found.keys()) { later.has_no_bystanders(pager.layout) }
  } by {
    prove every group in later.groups { pager.backlog.groups.has(group) }
  }
}

proof fn replaying_takes_over(pager: Pager, snapshot: Snapshot, found: [List<u8>]) {
  require pager.journal.is_on(snapshot, found), pager.journal.is_latest(snapshot)
  require every round: Round {
    if round.encoded == found and round.is_encoded() { round.adds_up_to(pager.backlog) }
  }

  claim pager.takes_over(snapshot)

  prove every earlier: Pager {
    every round: Round {
      if identical(earlier.layout, pager.layout)
          and earlier.journal.is_on(snapshot, round.encoded)
          and earlier.journal.is_latest(snapshot) {
        round.encoded == found
      }
    }
  } by {
    journal.recovery_misses_nothing(earlier.journal, round.encoded, snapshot, pager.journal, found)
  }
}

proof fn saving_stays_on(
  earlier: Pager,
  later: Pager,
  snapshot: Snapshot,
  saved: Entry,
  bytes: List<u8>,
) {
  require earlier.is_on(snapshot),
    saved.is_in(bytes),
    earlier.journal.is_followed_by(snapshot, bytes)
  require later.journal.capacities() == earlier.journal.capacities()
  require later.journal.round == earlier.journal.round
  require later.journal.end == earlier.journal.end_with(bytes.size)
  require every slot: Slot {
    later.backlog.pages.get(slot) == (saved.pages.get(slot) else earlier.backlog.pages.get(slot))
  }

  claim later.is_on(snapshot)

  prove every round: Round {
    if earlier.journal.is_on(snapshot, round.encoded) and round.adds_up_to(earlier.backlog) {
      later.is_on(snapshot)
    }
  } by {
    longer = Round { entries: round.entries + [saved], encoded: round.encoded + [bytes] }
    prove later.journal.is_on(snapshot, longer.encoded)
    prove longer.adds_up_to(later.backlog)
  }
}

proof fn empty_is_on(pager: Pager, snapshot: Snapshot, anchor: Entry, bytes: List<u8>) {
  require pager.backlog.pages.is_empty(), anchor.pages.is_empty(), anchor.is_in(bytes)
  require pager.journal.is_on(snapshot, [bytes])
  claim pager.is_on(snapshot)

  round = Round { entries: [anchor], encoded: [bytes] }
  prove pager.journal.is_on(snapshot, round.encoded) and round.adds_up_to(pager.backlog)
}

proof fn counts_follow_move(
  earlier: Pager,
  owners: [Owner],
  counts: Counts,
  step: [Swap],
  later: Pager,
) {
  require earlier.has_counts(owners, counts), identical(later.layout, earlier.layout)
  require placement.are_moved(earlier.places, step, later.places)
  require every swap in step {
    later.layout.has_slot(swap.first) and later.layout.has_slot(swap.second)
  }

  claim later.has_counts(owners, forecast.after_step(counts, step))

  forecast.counts_follow_pages(counts, step)
  placement.moved_pages_are_counted(earlier.places, owners, counts, step, later.places)
}

proof fn sure_pages_fit(pager: Pager, count: Int, contents_size: Int, bystanders: Int) {
  spec page_size = pager.layout.geometry.page_size

  require pager.journal.is_empty(), 0 <= count <= pager.layout.sure_pages
  require contents_size <= count * pager.layout.page_capacity()
  require bystanders <= count * (pager.layout.largest_group - 1)

  claim pager.journal.can_take_both(
    entry.size_for(count, contents_size),
    entry.full_size(bystanders, page_size),
  )

  most_bystanders = pager.layout.sure_pages * (pager.layout.largest_group - 1)
  journal.smaller_entries_fit(
    pager.journal,
    entry.size_for(count, contents_size),
    entry.full_size(bystanders, page_size),
    entry.full_size(pager.layout.sure_pages, page_size),
    entry.full_size(most_bystanders, page_size),
  )
}

proof fn rewrites_make_the_changes(
  earlier: Pager,
  changes: Map<Int, List<u8>?>,
  outdated: Map<Slot, Rewrite>,
  pages: Map<Slot, Page>,
  later: Pager,
  probe: Probe,
) {
  require pages.keys() == outdated.keys()
  require every slot, changed in pages {
    outdated.get(slot) is some(rewrite)
      and is_page(changed, rewrite.current.number, rewrite.contents)
  }

  require every slot, rewrite in outdated {
    is_at(earlier.places, rewrite.current, slot)
      and changes.get(rewrite.current.number) == some(rewrite.contents)
  }

  require every number, contents in changes {
    earlier.is_listed_or_has(probe.before, outdated, number, contents)
  }

  require later.page_in(probe.after, probe.slot)
    == (pages.get(probe.slot) else earlier.page_in(probe.before, probe.slot))
  claim earlier.page_is_changed(changes, later, probe)

  prove pages.has(probe.slot) == outdated.has(probe.slot)
}
