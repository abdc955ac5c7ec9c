// How the pager moves pages, following a plan that was approved for their write counts.
part of pager

// Whether these are the recorded write counts of the card's slots.
spec fn Pager.has_counts(self, owners: [Owner], counts: Counts) -> Bool {
  opaque
  placement.are_counted(@places, owners, counts)
    and every slot: Slot { forecast.has_slot(counts, slot) == @layout.has_slot(slot) }
}

// The prediction for the pages where they are now. The pager knows nothing of records, so `owners`
// says which pages belong together, by page number.
pub fn Pager.forecast(self, owners: [Owner]) -> Forecast {
  require owners.size == @places.size
  claim @has_counts(owners, result.counts) and result.rounds == @totals.writes.rounds

  var counts = List.filled_by(@layout.group_count(), group => {
    List<Count?>.filled(if @layout.is_home(group) { @layout.group_size(group) } else { 0 }, none)
  })

  for done, place in @places {
    invariant placement.are_counted(@places[..done], owners, counts)
    invariant every slot: Slot { forecast.has_slot(counts, slot) == @layout.has_slot(slot) }

    counts[place.slot.group][place.slot.index] = place.count(owners[done])
  }

  Forecast.new(counts, @totals.writes.rounds)
}

// Whether an empty journal can take this step and its bystanders, even if all of them are full.
fn fits_journal(layout: Layout, step: Step) -> Bool {
  slots = Set.of(step.flat_map(swap => [swap.first, swap.second])).keys()
  bystanders = Backlog.new().bystanders_with(layout, slots)
  sizes = [layout.full_entry_size(slots.size), layout.full_entry_size(bystanders)]
  Journal.new(layout.geometry, layout.journal_groups).has_room(sizes)
}

fn Pager.plan_for(self, start: Forecast) -> Plan {
  proposed = gather.propose(start, @layout.sure_pages / 2, step => fits_journal(@layout, step))
  forecast.approve(start, proposed)
}

pub fn Pager.plan_regrouping(self, owners: [Owner]) -> Plan { @plan_for(@forecast(owners)) }

// Returns the page that these swaps leave in each of their slots.
fn Pager.read_swapped(self, step: Step) -> Map<Slot, Page> {
  claim if succeeds { @are_swapped(step, result) }
  claim if succeeds {
    every swap in step {
      @layout.has_slot(swap.first) and @layout.has_slot(swap.second)
    }
  }

  var pages = Map<Slot, Page>()
  for done, swap in step {
    invariant @are_swapped(step[..done], pages)

    first = copy pages.get(swap.first) else @read_placed(swap.first)
    second = copy pages.get(swap.second) else @read_placed(swap.second)
    pages[swap.first] = second
    pages[swap.second] = first
  }

  pages
}

spec fn Pager.are_swapped(self, step: [Swap], pages: Map<Slot, Page>) -> Bool {
  every slot, moved in pages {
    @layout.can_hold(slot, moved) and is_at(@places, moved, source_of(step, slot))
  }
    and every slot: Slot { pages.has(slot) or source_of(step, slot) == slot }
    and every snapshot: Snapshot {
      if @has_read(snapshot) {
        every slot, moved in pages { @page_in(snapshot, source_of(step, slot)) == moved }
      }
    }
}

// A move goes through the journal like any other change, so it's as safe as one.
fn Pager.move_pages(edit self, step: Step) {
  claim if succeeds {
    placement.are_moved(old @places, step, @places)
  } else {
    @places == old @places
  }

  claim if succeeds {
    every swap in step {
      @layout.has_slot(swap.first) and @layout.has_slot(swap.second)
    }
  }

  claim identical(@layout, old @layout)

  claim if succeeds { (old self).pages_are_moved(step, self) }
  claim if fails { (old self).has_nothing_new(self) }

  pages = @read_swapped(step)
  proof placement.swapping_keeps_every_page(@places, step, pages)
  @make_room(pages.keys(), pages.map((_, moved) => moved.contents_size()).sum())
  moved_pages = @totals.moved_pages + count_in_use(pages)
  saved = Entry { totals: Totals { ..@totals, moved_pages }, pages }
  @save(saved)
  prove (old self).pages_are_replaced(saved.pages, self)
}

// Moves often-written pages together, if their counts predict a saving. Pages keep their numbers.
pub fn Pager.regroup(edit self, owners: [Owner]) -> Plan {
  // The plan is approved for the card's recorded write counts.
  claim before forecast.approve(start, _) {
    (old self).has_counts(owners, start.counts) and start.rounds == old @totals.writes.rounds
  }

  // It takes that plan's steps in order, and none after one has failed.
  claim before Pager.move_pages(_, step) {
    last forecast.approve returned plan
      and plan.steps.get(Pager.move_pages.calls.size) == step
      and Pager.move_pages never failed
  }

  // It reports that plan, and leaves the counts where the plan's prediction has them.
  claim if succeeds {
    any forecast.approve(start, _) returned plan {
      plan == result and @has_counts(owners, forecast.after_steps(start.counts, plan.steps))
    }
  }

  start = @forecast(owners)
  plan = @plan_for(start)
  for done, step in plan.steps {
    invariant @has_counts(owners, forecast.after_steps(start.counts, plan.steps[..done]))

    spec earlier = self
    @move_pages(step)
    proof counts_follow_move(
      earlier,
      owners,
      forecast.after_steps(start.counts, plan.steps[..done]),
      step,
      self,
    )
  }

  if not plan.steps.is_empty() { @checkpoint() }
  plan
}
