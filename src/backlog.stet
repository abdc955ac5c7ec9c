// The pages that wait in the journal for a checkpoint to write them home.
import ./layout { Layout }
import ./page { Page, Slot }

pub type Backlog {
  // The latest copy of each slot that's in the journal, and the groups of those slots.
  pub readonly pages: Map<Slot, Page>,
  pub readonly groups: Set<Int>,
}
  claim every slot, _ in @pages { @groups.has(slot.group) }
  claim every group in @groups {
    any slot, _ in @pages { slot.group == group }
  }

pub fn Backlog.new() -> Backlog { Backlog { pages: Map(), groups: Set() } }

// Takes note of an entry's pages, once it's durable in the journal.
pub fn Backlog.add(edit self, saved: Map<Slot, Page>) {
  claim every slot: Slot {
    @pages.get(slot) == (saved.get(slot) else (old @pages).get(slot))
  }

  claim every group in @groups {
    (old @groups).has(group) or any slot, _ in saved { slot.group == group }
  }

  for slot, latest in saved {
    @groups.add(slot.group)
    @pages[slot] = latest
  }
}

// How many bystanders a checkpoint would have if these slots were added.
pub fn Backlog.bystanders_with(self, layout: Layout, slots: [Slot]) -> Int {
  groups = @groups.union(Set.of(slots.map(slot => slot.group)))
  endangered = groups.keys().sum(group => layout.group_size(group))
  endangered - @pages.size - slots.count(slot => not @pages.has(slot))
}
