// Lemmas for the backlog's claims.
part of backlog

proof fn fewer_groups_are_smaller(layout: Layout, few: [Int], many: [Int]) {
  require few.all_distinct(group => group), every group in few { many.has(group) }
  decreases few.size
  claim few.sum(group => size_of(layout, group)) <= many.sum(group => size_of(layout, group))

  if few.last() is some(last) and many.find(last) is some(at) {
    fewer_groups_are_smaller(layout, few[..few.size - 1], many.without(at))
  }
}

proof fn slots_fit_their_groups(layout: Layout, slots: [Slot], groups: [Int]) {
  require slots.all_distinct(slot => slot)
  require every slot in slots { layout.has_slot(slot) and groups.has(slot.group) }
  decreases groups.size
  claim slots.size <= groups.sum(group => size_of(layout, group))

  if groups.last() is some(last) {
    pigeonhole_in_range(
      slots.filter(slot => slot.group == last),
      slot => slot.index,
      0,
      size_of(layout, last),
    )
    slots_fit_their_groups(
      layout,
      slots.filter(slot => slot.group != last),
      groups[..groups.size - 1],
    )
  }
}

// No more bystanders can be found than were counted.
pub proof fn bystanders_are_counted(backlog: Backlog, layout: Layout, found: [Slot]) {
  require every slot, _ in backlog.pages { layout.has_slot(slot) }
  require found.all_distinct(slot => slot),
    every slot in found { backlog.is_bystander(layout, slot) }
  claim found.size <= backlog.bystander_count(layout)

  slots_fit_their_groups(layout, backlog.pages.keys() + found, backlog.groups.keys())
}

pub proof fn none_counted_means_none(backlog: Backlog, layout: Layout) {
  require every slot, _ in backlog.pages { layout.has_slot(slot) }
  claim backlog.has_no_bystanders(layout) or backlog.bystander_count(layout) > 0

  prove every slot: Slot {
    if backlog.is_bystander(layout, slot) { backlog.bystander_count(layout) > 0 }
  } by {
    bystanders_are_counted(backlog, layout, [slot])
  }
}
