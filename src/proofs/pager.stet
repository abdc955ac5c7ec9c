// Lemmas for the pager's claims.
part of pager

proof fn bystanders_fit(pager: Pager, found: Map<Slot, Page>) {
  require not found.is_empty()
  require every slot, held in found {
    pager.backlog.is_bystander(pager.layout, slot) and pager.layout.can_hold(slot, held)
  }

  require every slot: Slot {
    if pager.backlog.is_bystander(pager.layout, slot) { found.has(slot) }
  }

  claim pager.can_save(found.keys(), entry.size_for(found.size, entry.contents_size_of(found)))
  claim every later: Backlog {
    if later.extends(pager.backlog, found.keys()) { later.has_no_bystanders(pager.layout) }
  }

  prove pager.backlog.is_bystander(pager.layout, found.keys()[0])
  prove not pager.backlog.has_no_bystanders(pager.layout)

  backlog.bystanders_are_counted(pager.backlog, pager.layout, found.keys())
  entry.full_is_largest(found, pager.layout.geometry.page_size)
  size = entry.size_for(found.size, entry.contents_size_of(found))
  reserve = reserve_for(pager.backlog, pager.layout)
  journal.ends_no_later(
    pager.journal.capacities(),
    pager.journal.end,
    size,
    pager.journal.end,
    reserve,
  )
  prove every later: Backlog {
    if later.extends(pager.backlog, found.keys()) { later.has_no_bystanders(pager.layout) }
  } by {
    prove every group in later.groups { pager.backlog.groups.has(group) }
  }
}
