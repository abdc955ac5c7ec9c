// What the pager remembers of every page, in a list by page number.
part proofs/placement

import ./forecast { Count, Counts, Owner, Swap, count_in, source_of, target_of }
import ./page { Page, Slot }

// Where a page lives, and its write count, which is none if it's free.
pub data Place { slot: Slot, writes: Size? }

pub fn place_of(current: Page, slot: Slot) -> Place {
  Place { slot, writes: current.contents.map(_ => current.writes.rounds) }
}

pub fn Place.count(self, owner: Owner) -> Count? { @writes.map(writes => Count { writes, owner }) }

// Whether no two pages share a slot.
pub spec fn are_apart(places: [Place]) -> Bool {
  opaque
  every a in 0..places.size {
    every b in 0..places.size { a == b or places[a].slot != places[b].slot }
  }
}

// Whether each of these pages is here once, and any whose slot is taken is here too.
pub spec fn keeps_every_page(places: [Place], pages: Map<Slot, Page>) -> Bool {
  every slot, saved in pages {
    every other_slot, other in pages { other_slot == slot or other.number != saved.number }
  }
    and every number, place in places {
      if pages.has(place.slot) { has_number(pages, number) }
    }
}

pub spec fn has_number(pages: Map<Slot, Page>, number: Int) -> Bool {
  any _, saved in pages { saved.number == number }
}

// Whether `after` has these pages' places, and is otherwise the same as `before`.
pub spec fn are_placed(before: [Place], pages: Map<Slot, Page>, after: [Place]) -> Bool {
  after.size == before.size
    and every slot, saved in pages { after.get(saved.number) == place_of(saved, slot) }
    and every number in 0..after.size {
      has_number(pages, number) or after[number] == before[number]
    }
}

pub fn update(edit places: List<Place>, pages: Map<Slot, Page>) {
  proved require are_apart(places) and keeps_every_page(places, pages)
  claim are_placed(old places, pages, places)
  claim are_apart(places)

  for slot, latest in pages {
    invariant places.size == old places.size

    places[latest.number] = place_of(latest, slot)
  }
}

// Whether this is the page that's remembered for this slot, with the same write count.
pub fn is_at(places: [Place], found: Page, slot: Slot) -> Bool {
  places.get(found.number) == place_of(found, slot)
}

// Whether every page has gone where these swaps take it, with its write count.
pub spec fn are_moved(before: [Place], step: [Swap], after: [Place]) -> Bool {
  after.size == before.size and every number, place in before {
    after[number].slot == target_of(step, place.slot) and after[number].writes == place.writes
  }
}

// Whether these are the pages' write counts and records, with every other slot free.
pub spec fn are_counted(places: [Place], owners: [Owner], counts: Counts) -> Bool {
  places.size <= owners.size
    and every number, place in places {
      count_in(counts, place.slot) == place.count(owners[number])
    }
    and every slot: Slot {
      count_in(counts, slot) is none or any place in places { place.slot == slot }
    }
}
