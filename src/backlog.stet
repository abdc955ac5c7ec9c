// The pages that wait in the journal for a checkpoint to write them home.
part proofs/backlog

import ./card { Snapshot }
import ./layout { Layout }
import ./page { Page, Slot }

pub type Backlog {
  // The latest copy of each slot that's in the journal, and the groups of those slots.
  pub readonly pages: Map<Slot, Page>,
  pub readonly groups: Set<Int>,
}
  claim every slot, _ in @pages { @groups.has(slot.group) }
  claim every group in @groups {
    any slot, _ in @pages { slot.group == group }
  }

pub fn Backlog.new() -> Backlog { Backlog { pages: Map(), groups: Set() } }

// Takes note of an entry's pages, once it's durable in the journal.
pub fn Backlog.add(edit self, saved: Map<Slot, Page>) {
  claim every slot: Slot {
    @pages.get(slot) == (saved.get(slot) else (old @pages).get(slot))
  }

  claim every group in @groups {
    (old @groups).has(group) or any slot, _ in saved { slot.group == group }
  }

  for slot, latest in saved {
    @groups.add(slot.group)
    @pages[slot] = latest
  }
}

// The page in a slot: its copy in the journal, or else what's at home, unless that's scrambled.
pub spec fn Backlog.page_in(self, snapshot: Snapshot, slot: Slot) -> Page? {
  @pages.get(slot) else page.from_image(snapshot.pages(slot.group, slot.index, 1), slot)
}

// Whether every one of this group's pages is here.
pub spec fn Backlog.covers(self, layout: Layout, group: Int) -> Bool {
  layout.is_home(group)
    and every index in 0..layout.group_size(group) { @pages.has(Slot { group, index }) }
}

pub spec fn Backlog.has_no_bystanders(self, layout: Layout) -> Bool {
  every group in @groups { @covers(layout, group) }
}

spec fn size_of(layout: Layout, group: Int) -> Int {
  layout.geometry.groups.get(group)?.size else 0
}

pub spec fn Backlog.bystander_count(self, layout: Layout) -> Int {
  @groups.keys().sum(group => size_of(layout, group)) - @pages.size
}

// Whether this has the slots of an earlier backlog and these others, and no more.
pub spec fn Backlog.extends(self, earlier: Backlog, slots: [Slot]) -> Bool {
  every slot: Slot {
    @pages.has(slot) == (earlier.pages.has(slot) or slots.has(slot))
  }
}

// How many bystanders a checkpoint would have if these slots were added.
pub fn Backlog.bystanders_with(self, layout: Layout, slots: [Slot]) -> Int {
  proved require slots.all_distinct(slot => slot)
  claim every later: Backlog {
    if later.extends(self, slots) { later.bystander_count(layout) <= result }
  }

  claim if @pages.is_empty() and every slot in slots { layout.has_slot(slot) } {
    result <= slots.size * (layout.largest_group - 1)
  }

  groups = @groups.union(Set.of(slots.map(slot => slot.group)))
  endangered = groups.keys().sum(group => layout.group_size(group))
  prove endangered == groups.keys().sum(group => size_of(layout, group))
  prove if @pages.is_empty() and every slot in slots { layout.has_slot(slot) } {
    endangered <= slots.size * layout.largest_group
  } by {
    prove @groups.is_empty()
    prove every group in groups { size_of(layout, group) <= layout.largest_group }
    prove endangered <= groups.size * layout.largest_group
  }

  prove every slot in slots { groups.has(slot.group) }
  prove every later: Backlog {
    if later.extends(self, slots) {
      later.bystander_count(layout)
        <= endangered - @pages.size - slots.count(slot => not @pages.has(slot))
    }
  } by {
    prove every group in later.groups { groups.has(group) }
    fewer_groups_are_smaller(layout, later.groups.keys(), groups.keys())
    pigeonhole(
      @pages.keys() + slots.filter(slot => not @pages.has(slot)),
      slot => slot,
      later.pages.keys(),
    )
  }

  endangered - @pages.size - slots.count(slot => not @pages.has(slot))
}

pub spec fn Backlog.is_bystander(self, layout: Layout, slot: Slot) -> Bool {
  layout.has_slot(slot) and @groups.has(slot.group) and not @pages.has(slot)
}
