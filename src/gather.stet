// Proposes moves that bring often-written pages together. This is only a search for good moves:
// `forecast.approve` decides which are made.
import ./draft { Draft }
import ./forecast { Count, Forecast, Owner, Step, Swap }
import ./page { Slot }

data HotPage { slot: Slot, writes: Size, owner: Owner }

// A step, and the copies that it saves beyond its own cost.
data Offer { target: Int, step: Step, gain: Int }

// A group is written about as often until all of a record's busy pages have left it. So each page
// comes right after the hotter ones of its record, unless the first is written twice as often.
fn with_records_together(hottest_first: [HotPage]) -> List<HotPage> {
  var leads = Map<u32, Int>(), turns = List<(Int, HotPage)>()
  for at, hot in hottest_first {
    if hot.owner is some(record) {
      edit lead = leads.get_or_insert(record, at)
      if hottest_first[lead].writes >= 2 * hot.writes { lead = at }
      turns.push((lead, hot))
    } else {
      turns.push((at, hot))
    }
  }

  turns.sort_by_int(((turn, _)) => turn)
  turns.map(((_, hot)) => hot)
}

// The pages that are written at least twice as often as some neighbor, with the hottest last.
// Any other page is already among its like, and stays unless a hotter one needs its slot.
fn misplaced_pages(now: Draft) -> List<HotPage> {
  var pages = List<HotPage>()
  for group, counts in now.counts {
    coldest = counts.filter_map(count => count?.writes).min() else continue
    for index, count in counts {
      if count is some(Count { writes, owner }) and writes > 0 and writes >= 2 * coldest {
        pages.push(HotPage { slot: Slot { group, index }, writes, owner })
      }
    }
  }

  pages.sort_by_int(hot => -hot.writes)
  with_records_together(pages).reversed()
}

fn saving_if(edit now: Draft, swap: Swap) -> Int {
  now.swap(swap)
  saving = now.saving
  now.swap(swap)
  saving
}

// A group that hot pages are brought into.
type Target {
  group: Int,
  // The count and the index of each page in use.
  coldest_first: Heap<(Size, Int)>,
  // The indexes of the free pages, with the first last.
  free: List<Int>,
}

fn is_colder(first: (Size, Int), second: (Size, Int)) -> Bool { first < second }

fn Target.new(now: Draft, group: Int) -> Target {
  var in_use = List<(Size, Int)>(), free = List<Int>()
  for index, count in reverse now.counts[group] {
    if count?.writes is some(writes) { in_use.push((writes, index)) } else { free.push(index) }
  }

  Target { group, coldest_first: Heap.of(in_use, is_colder), free }
}

fn Target.swap_for(self, hot: HotPage, index: Int) -> Swap {
  Swap { first: hot.slot, second: Slot { group: @group, index } }
}

// Brings a page in, in place of a free page or of the coldest one, whichever saves more.
fn Target.bring_in(edit self, edit now: Draft, hot: HotPage) -> Swap? {
  var swaps = List<Swap>()
  if @coldest_first.peek() is some((writes, index)) and writes < hot.writes {
    swaps.push(@swap_for(hot, index))
  }

  if @free.last() is some(index) { swaps.push(@swap_for(hot, index)) }
  best = swaps[try swaps.map(swap => saving_if(edit now, swap)).find_min_by(saving => -saving)]
  if now.count_at(best.second) is none { @free.pop() } else { @coldest_first.pop(is_colder) }
  @coldest_first.push((hot.writes, best.second.index), is_colder)
  now.swap(best)
  best
}

// How many of these pages, from the first, belong to one record.
fn first_record_size(pages: [HotPage]) -> Int {
  owner = pages.first()?.owner else return min(pages.size, 1)
  pages.find_where(hot => hot.owner != owner) else pages.size
}

// Tries the candidates in the target one after another, and offers as many as gain the most. One
// alone may not pay for the move where several do. It leaves `now` as it was.
fn best_offer(
  edit now: Draft,
  candidates: [HotPage],
  target: Int,
  max_swaps: Int,
  fits: fn(Step) -> Bool,
) -> Offer {
  before = now.saving
  var filling = Target.new(now, target)
  var tried = List<Swap>(), sources = Set<Int>(), cost = now.pages_in(target)
  var best_size = 0, best_gain = 0
  outside = candidates.filter(hot => hot.slot.group != target)
  for hot in outside.first_items(max(max_swaps, first_record_size(outside))) {
    if not sources.has(hot.slot.group) { cost += now.pages_in(hot.slot.group) }
    sources.add(hot.slot.group)
    tried.push(filling.bring_in(edit now, hot) else break)
    gain = now.saving - before - cost
    if gain > best_gain and (tried.size <= max_swaps or fits(tried)) {
      (best_size, best_gain) = (tried.size, gain)
    }
  }

  now.undo(tried)
  tried.truncate(best_size)
  Offer { target, step: tried, gain: best_gain }
}

// One pass over the card, in which each group is filled at most once.
type Pass {
  waiting: List<HotPage>,
  // The groups by how many pages they have in use, with the emptiest last.
  roomy: List<Int>,
  is_settled: List<Bool>,
}

fn Pass.new(now: Draft) -> Pass {
  var roomy = List.filled_by(now.counts.size, group => group)
  roomy.retain(group => not now.counts[group].is_empty())
  roomy.sort_by_int(group => now.pages_in(group))
  roomy.reverse()
  Pass { waiting: misplaced_pages(now), roomy, is_settled: List.filled(now.counts.size, false) }
}

// Returns up to `count` of the hottest pages that are still waiting where they were.
fn Pass.hottest(edit self, now: Draft, count: Int) -> List<HotPage> {
  var found = List<HotPage>()
  while found.size < count {
    hot = @waiting.pop() else break
    if not @is_settled[hot.slot.group] and now.count_at(hot.slot)?.writes == hot.writes {
      found.push(hot)
    }
  }

  @waiting.append(found.reversed())
  found
}

// The hottest page may gather others in its own group, or with them in the emptiest one.
fn Pass.targets(edit self, lead: HotPage) -> List<Int> {
  while @roomy.last() is some(group) and @is_settled[group] { @roomy.pop() }
  [lead.slot.group, @roomy.last() else panic("the lead's own group isn't settled")]
}

fn Pass.run(
  edit self,
  edit now: Draft,
  max_swaps: Int,
  fits: fn(Step) -> Bool,
  edit steps: List<Step>,
) {
  while @hottest(now, 1) is [lead] {
    offers = @targets(lead).map(target => {
      candidates = @hottest(now, now.counts[target].size)
      best_offer(edit now, candidates, target, max_swaps, fits)
    })

    // A step has to fit in the journal, so a large group may take several to fill.
    var offer = copy if offers[1].gain > offers[0].gain { offers[1] } else { offers[0] }
    while offer.gain > 0 and now.take_if_it_pays(offer.step) {
      steps.push(offer.step)
      candidates = @hottest(now, now.counts[offer.target].size)
      offer = best_offer(edit now, candidates, offer.target, max_swaps, fits)
    }

    @is_settled[offer.target] = true
  }
}

// Returns steps of at most `max_swaps` each. Moving only part of a record seldom pays, so a step
// for one record may have more, if it `fits`. This ends because every step lowers the prediction.
pub fn propose(start: Forecast, max_swaps: Int, fits: fn(Step) -> Bool) -> List<Step> {
  var now = Draft.new(start), steps = List<Step>()
  loop {
    earlier = steps.size
    var pass = Pass.new(now)
    pass.run(edit now, max_swaps, fits, edit steps)
    if steps.size == earlier { return steps }
  }
}
