// Lemmas about where pages go.
part of placement

pub proof fn staying_keeps_every_page(places: List<Place>, pages: Map<Slot, Page>) {
  require are_apart(places), every slot, saved in pages { places.get(saved.number)?.slot == slot }
  claim keeps_every_page(places, pages)
}

pub proof fn swapping_keeps_every_page(places: List<Place>, step: [Swap], pages: Map<Slot, Page>) {
  require are_apart(places),
    every slot, saved in pages { is_at(places, saved, source_of(step, slot)) }
  require every slot: Slot { pages.has(slot) or source_of(step, slot) == slot }
  claim every number, place in places {
    target = target_of(step, place.slot)
    if pages.has(place.slot) { pages.get(target)?.number == number } else { target == place.slot }
  }

  claim keeps_every_page(places, pages)
  claim every after: List<Place> {
    if are_placed(places, pages, after) { are_moved(places, step, after) }
  }

  prove every slot: Slot {
    source_of(step, target_of(step, slot)) == slot
      and target_of(step, source_of(step, slot)) == slot
  } by {
    forecast.swaps_lose_no_slot(step, slot)
  }
}

pub proof fn moved_pages_are_counted(
  before: List<Place>,
  owners: [Owner],
  counts: Counts,
  step: [Swap],
  after: List<Place>,
) {
  require are_counted(before, owners, counts), are_moved(before, step, after)
  require every slot: Slot {
    count_in(forecast.after_step(counts, step), slot) == count_in(counts, source_of(step, slot))
  }

  claim are_counted(after, owners, forecast.after_step(counts, step))

  prove every slot: Slot {
    source_of(step, target_of(step, slot)) == slot
      and target_of(step, source_of(step, slot)) == slot
  } by {
    forecast.swaps_lose_no_slot(step, slot)
  }
}
