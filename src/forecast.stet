// Predicts bystander copies from write counts, and lets through only the moves that save some.
import ./page { Slot }

// The number that a record's pages share. A page that's a whole record has none, which spares most
// predictions the work of matching pages up.
pub type Owner = u32?

pub data Count { writes: Size, owner: Owner = none }

// The count of each slot's page, by group and then by index. A free page has none.
pub type Counts = List<List<Count?>>

// The share of the rounds in which something isn't written.
fn rest_rate(writes: Size, rounds: Size) -> F64 {
  if writes == 0 { 1.0 } else { 1.0 - F64(writes) / F64(rounds) }
}

// How many bystander copies one group would cost over as many rounds again, if each page is
// rewritten as often as it has been. The pages of one record are taken to be written together, and
// different records independently.
pub fn group_copies(counts: [Count?], rounds: Size) -> Int {
  // A page is a bystander in every round that it rests, unless the whole group rests.
  var pages = 0.0, resting = 0.0, all_rest = 1.0, highest_by_record = Map<u32, Size>()
  for count in counts {
    Count { writes, owner } = count else continue
    rests = rest_rate(writes, rounds)
    pages += 1.0
    resting += rests
    if owner is some(record) and writes > 0 {
      edit highest = highest_by_record.get_or_insert(record, 0)
      highest = max(highest, writes)
    } else {
      all_rest *= rests
    }
  }

  // A record writes the group as often as its busiest page there is written.
  for _, highest in highest_by_record { all_rest *= rest_rate(highest, rounds) }
  ((resting - pages * all_rest) * F64(rounds)).round().to_int()
    else panic("a count is out of range")
}

pub spec fn card_copies(counts: Counts, rounds: Size) -> Int {
  // Every list in a running program is within this size, but a proof's lists needn't be.
  counts.sum(group => if group.size <= Size.max_items() { group_copies(group, rounds) } else { 0 })
}

// The pages in these two slots trade places.
pub data Swap { first: Slot, second: Slot }

// Swaps that are committed together.
pub type Step = List<Swap>

spec fn Swap.partner_of(self, slot: Slot) -> Slot {
  if slot == @first { @second } else if slot == @second { @first } else { slot }
}

// Where the page comes from that these swaps leave in a slot.
pub spec fn source_of(step: [Swap], slot: Slot) -> Slot {
  last = step.last() else return slot
  source_of(step[..step.size - 1], last.partner_of(slot))
}

// Where these swaps take the page that's in a slot.
pub spec fn target_of(step: [Swap], slot: Slot) -> Slot {
  last = step.last() else return slot
  last.partner_of(target_of(step[..step.size - 1], slot))
}

pub proof fn swaps_lose_no_slot(step: [Swap], slot: Slot) {
  decreases step.size
  claim source_of(step, target_of(step, slot)) == slot
  claim target_of(step, source_of(step, slot)) == slot

  if step.last() is some(last) {
    swaps_lose_no_slot(step[..step.size - 1], slot)
    swaps_lose_no_slot(step[..step.size - 1], last.partner_of(slot))
  }
}

pub spec fn has_slot(counts: Counts, slot: Slot) -> Bool {
  0 <= slot.group < counts.size and 0 <= slot.index < counts[slot.group].size
}

spec fn after_swap(counts: Counts, swap: Swap) -> Counts {
  Swap { first, second } = swap
  if not has_slot(counts, first) or not has_slot(counts, second) { return counts }
  var after = counts
  after[first.group][first.index] = counts[second.group][second.index]
  after[second.group][second.index] = counts[first.group][first.index]
  after
}

pub spec fn after_step(counts: Counts, step: [Swap]) -> Counts {
  last = step.last() else return counts
  after_swap(after_step(counts, step[..step.size - 1]), last)
}

pub spec fn count_in(counts: Counts, slot: Slot) -> Count? {
  if has_slot(counts, slot) { counts[slot.group][slot.index] } else { none }
}

// The prediction moves each count just where the swaps take its page.
pub proof fn counts_follow_pages(counts: Counts, step: [Swap]) {
  require every swap in step {
    has_slot(counts, swap.first) and has_slot(counts, swap.second)
  }

  decreases step.size
  claim every slot: Slot {
    has_slot(after_step(counts, step), slot) == has_slot(counts, slot)
      and count_in(after_step(counts, step), slot) == count_in(counts, source_of(step, slot))
  }

  if step.size > 0 { counts_follow_pages(counts, step[..step.size - 1]) }
}

pub spec fn after_steps(counts: Counts, steps: [Step]) -> Counts {
  last = steps.last() else return counts
  after_step(after_steps(counts, steps[..steps.size - 1]), last)
}

// The copies that are predicted once these steps have been taken.
pub spec fn copies_after(start: Forecast, steps: [Step]) -> Int {
  card_copies(after_steps(start.counts, steps), start.rounds)
}

pub type Forecast {
  pub readonly counts: Counts,
  pub readonly rounds: Size,
  // The bystander copies that are predicted for the whole card.
  pub readonly copies: Int,
}
  claim @copies == card_copies(@counts, @rounds)

pub fn Forecast.new(take counts: Counts, rounds: Size) -> Forecast {
  Forecast { copies: counts.sum(group => group_copies(group, rounds)), counts, rounds }
}

pub fn Forecast.count_at(self, slot: Slot) -> Count? { @counts[slot.group][slot.index] }

fn Forecast.set(edit self, slot: Slot, count: Count?) {
  before = group_copies(@counts[slot.group], @rounds)
  @counts[slot.group][slot.index] = count
  @copies += group_copies(@counts[slot.group], @rounds) - before
}

pub fn Forecast.swap(edit self, swap: Swap) {
  claim @counts == after_swap(old @counts, swap) and @rounds == old @rounds

  (first, second) = (@count_at(swap.first), @count_at(swap.second))
  @set(swap.first, second)
  @set(swap.second, first)
}

pub fn Forecast.take_step(edit self, step: Step) {
  claim @counts == after_step(old @counts, step) and @rounds == old @rounds

  for swap in step { @swap(swap) }
}

pub fn Forecast.pages_in(self, group: Int) -> Int {
  @counts[group].count(count => count is not none)
}

// The most copies that a step can itself cost: each page of its groups either moves or stands by.
pub fn Forecast.cost_of(self, step: Step) -> Int {
  claim result >= 0

  groups = Set.of(step.flat_map(swap => [swap.first.group, swap.second.group]))
  groups.keys().sum(group => @pages_in(group))
}

pub type Plan {
  pub readonly steps: List<Step>,
  pub readonly copies_before: Int,
  pub readonly copies_after: Int,
  // The most copies that the steps themselves can cost.
  pub readonly cost: Int,
}

// Accepts the proposed steps up to the first that doesn't save more than it costs. Since each pays
// for itself, a plan that's cut short by a power failure is still a gain.
pub fn approve(start: Forecast, proposed: [Step]) -> Plan {
  // Every step lowers the prediction.
  claim every done in 0..result.steps.size {
    copies_after(start, result.steps[..done + 1]) < copies_after(start, result.steps[..done])
  }

  // The plan's numbers are the predictions, and the saving is more than the cost.
  claim result.copies_before == card_copies(start.counts, start.rounds)
  claim result.copies_after == copies_after(start, result.steps)
  claim result.steps.is_empty() or result.copies_after + result.cost < result.copies_before

  var plan = Plan { steps: [], copies_before: start.copies, copies_after: start.copies, cost: 0 }
  var now = copy start
  for step in proposed {
    invariant now.counts == after_steps(start.counts, plan.steps) and now.rounds == start.rounds
    invariant plan.copies_after == now.copies

    cost = now.cost_of(step)
    now.take_step(step)
    if now.copies + cost >= plan.copies_after { break }
    plan.steps.push(step)
    plan.copies_after = now.copies
    plan.cost += cost
  }

  plan
}
