// Predicts bystander copies from write counts, and lets through only the moves that save some.
import ./page { Slot }

// The number that a record's pages share. A page that's a whole record has none, which spares most
// predictions the work of matching pages up.
pub type Owner = u32?

pub data Count { writes: Size, owner: Owner = none }

// The count of each slot's page, by group and then by index. A free page has none.
pub type Counts = List<List<Count?>>

// The share of the rounds in which something isn't written.
fn rest_rate(writes: Size, rounds: Size) -> F64 {
  if writes == 0 { 1.0 } else { 1.0 - F64(writes) / F64(rounds) }
}

// How many bystander copies one group would cost over as many rounds again, if each page is
// rewritten as often as it has been. The pages of one record are taken to be written together, and
// different records independently.
pub fn group_copies(counts: [Count?], rounds: Size) -> Int {
  // A page is a bystander in every round that it rests, unless the whole group rests.
  var pages = 0.0, resting = 0.0, all_rest = 1.0, highest_by_record = Map<u32, Size>()
  for count in counts {
    Count { writes, owner } = count else continue
    rests = rest_rate(writes, rounds)
    pages += 1.0
    resting += rests
    if owner is some(record) and writes > 0 {
      edit highest = highest_by_record.get_or_insert(record, 0)
      highest = max(highest, writes)
    } else {
      all_rest *= rests
    }
  }

  // A record writes the group as often as its busiest page there is written.
  for _, highest in highest_by_record { all_rest *= rest_rate(highest, rounds) }
  ((resting - pages * all_rest) * F64(rounds)).round().to_int()
    else panic("a count is out of range")
}

pub spec fn card_copies(counts: Counts, rounds: Size) -> Int {
  // Every list in a running program is within this size, but a proof's lists needn't be.
  counts.sum(group => if group.size <= Size.max_items() { group_copies(group, rounds) } else { 0 })
}

// The pages in these two slots trade places.
pub data Swap { first: Slot, second: Slot }

// Swaps that are committed together.
pub type Step = List<Swap>

spec fn Swap.partner_of(self, slot: Slot) -> Slot {
  if slot == @first { @second } else if slot == @second { @first } else { slot }
}

// Where the page comes from that these swaps leave in a slot.
pub spec fn source_of(step: [Swap], slot: Slot) -> Slot {
  last = step.last() else return slot
  source_of(step[..step.size - 1], last.partner_of(slot))
}

// Where these swaps take the page that's in a slot.
pub spec fn target_of(step: [Swap], slot: Slot) -> Slot {
  last = step.last() else return slot
  last.partner_of(target_of(step[..step.size - 1], slot))
}

pub proof fn swaps_lose_no_slot(step: [Swap], slot: Slot) {
  decreases step.size
  claim source_of(step, target_of(step, slot)) == slot
  claim target_of(step, source_of(step, slot)) == slot

  if step.last() is some(last) {
    swaps_lose_no_slot(step[..step.size - 1], slot)
    swaps_lose_no_slot(step[..step.size - 1], last.partner_of(slot))
  }
}

pub spec fn has_slot(counts: Counts, slot: Slot) -> Bool {
  0 <= slot.group < counts.size and 0 <= slot.index < counts[slot.group].size
}

spec fn after_swap(counts: Counts, swap: Swap) -> Counts {
  Swap { first, second } = swap
  if not has_slot(counts, first) or not has_slot(counts, second) { return counts }
  var after = counts
  after[first.group][first.index] = counts[second.group][second.index]
  after[second.group][second.index] = counts[first.group][first.index]
  after
}

pub spec fn after_step(counts: Counts, step: [Swap]) -> Counts {
  last = step.last() else return counts
  after_swap(after_step(counts, step[..step.size - 1]), last)
}

pub spec fn count_in(counts: Counts, slot: Slot) -> Count? {
  if has_slot(counts, slot) { counts[slot.group][slot.index] } else { none }
}

// The prediction moves each count just where the swaps take its page.
pub proof fn counts_follow_pages(counts: Counts, step: [Swap]) {
  require every swap in step {
    has_slot(counts, swap.first) and has_slot(counts, swap.second)
  }

  decreases step.size
  claim every slot: Slot {
    has_slot(after_step(counts, step), slot) == has_slot(counts, slot)
      and count_in(after_step(counts, step), slot) == count_in(counts, source_of(step, slot))
  }

  if step.size > 0 { counts_follow_pages(counts, step[..step.size - 1]) }
}

pub spec fn after_steps(counts: Counts, steps: [Step]) -> Counts {
  last = steps.last() else return counts
  after_step(after_steps(counts, steps[..steps.size - 1]), last)
}

// The copies that are predicted once these steps have been taken.
pub spec fn copies_after(start: Forecast, steps: [Step]) -> Int {
  card_copies(after_steps(start.counts, steps), start.rounds)
}

pub type Forecast {
  pub readonly counts: Counts,
  pub readonly rounds: Size,
  // The bystander copies that are predicted for the whole card.
  pub readonly copies: Int,
}
  claim @copies == card_copies(@counts, @rounds)

pub fn Forecast.new(take counts: Counts, rounds: Size) -> Forecast {
  Forecast { copies: counts.sum(group => group_copies(group, rounds)), counts, rounds }
}

spec fn are_distinct(groups: [Int]) -> Bool {
  every at, group in groups { not groups[..at].has(group) }
}

// The groups that a step changes, each of them once.
pub fn groups_of(step: Step) -> List<Int> {
  claim are_distinct(result)
  claim every swap in step {
    result.has(swap.first.group) and result.has(swap.second.group)
  }

  Set.of(step.flat_map(swap => [swap.first.group, swap.second.group])).keys()
}

pub fn copies_in(counts: Counts, groups: [Int], rounds: Size) -> Int {
  claim result == copies_of_groups(counts, groups, rounds)

  groups.sum(group => group_copies(counts[group], rounds))
}

spec fn copies_of_groups(counts: Counts, groups: [Int], rounds: Size) -> Int {
  groups.sum(group => if counts.get(group) is some(held) { card_copies([held], rounds) } else { 0 })
}

spec fn differ_only_in(before: Counts, after: Counts, groups: [Int]) -> Bool {
  before.size == after.size
    and every group in 0..before.size { groups.has(group) or before[group] == after[group] }
}

// The card's prediction changes by as much as that of the groups that changed.
proof fn other_groups_cancel(before: Counts, after: Counts, groups: [Int], rounds: Size) {
  require are_distinct(groups) and differ_only_in(before, after, groups)
  decreases groups.size
  claim card_copies(after, rounds) - card_copies(before, rounds)
    == copies_of_groups(after, groups, rounds) - copies_of_groups(before, groups, rounds)

  if groups.last() is some(last) {
    rest = groups[..groups.size - 1]
    between = if 0 <= last < after.size { after.with_item_at(last, before[last]) } else { after }
    other_groups_cancel(before, between, rest, rounds)
    prove copies_of_groups(between, rest, rounds) == copies_of_groups(after, rest, rounds)
  }
}

fn swap_counts(edit counts: Counts, swap: Swap) {
  claim counts == after_swap(old counts, swap)

  Swap { first, second } = swap
  moved = counts[first.group][first.index]
  counts[first.group][first.index] = replace(edit counts[second.group][second.index], moved)
}

// A group is predicted again once for the whole step, and not for each of its swaps.
pub fn Forecast.take_step(edit self, step: Step) {
  claim @counts == after_step(old @counts, step) and @rounds == old @rounds

  groups = groups_of(step)
  before = copies_in(@counts, groups, @rounds)
  for done, swap in step {
    invariant @counts == after_step(old @counts, step[..done])
    invariant differ_only_in(old @counts, @counts, groups)

    swap_counts(edit @counts, swap)
  }

  proof other_groups_cancel(old @counts, @counts, groups, @rounds)
  @copies += copies_in(@counts, groups, @rounds) - before
}

pub fn Forecast.pages_in(self, group: Int) -> Int {
  @counts[group].count(count => count is not none)
}

// The most copies that a step can itself cost: each page of its groups either moves or stands by.
pub fn Forecast.cost_of(self, step: Step) -> Int {
  claim result >= 0

  groups_of(step).sum(group => @pages_in(group))
}

pub type Plan {
  pub readonly steps: List<Step>,
  pub readonly copies_before: Int,
  pub readonly copies_after: Int,
  // The most copies that the steps themselves can cost.
  pub readonly cost: Int,
}

// Accepts the proposed steps up to the first that doesn't save more than it costs. Since each pays
// for itself, a plan that's cut short by a power failure is still a gain.
pub fn approve(start: Forecast, proposed: [Step]) -> Plan {
  // Every step lowers the prediction.
  claim every done in 0..result.steps.size {
    copies_after(start, result.steps[..done + 1]) < copies_after(start, result.steps[..done])
  }

  // The plan's numbers are the predictions, and the saving is more than the cost.
  claim result.copies_before == card_copies(start.counts, start.rounds)
  claim result.copies_after == copies_after(start, result.steps)
  claim result.steps.is_empty() or result.copies_after + result.cost < result.copies_before

  var plan = Plan { steps: [], copies_before: start.copies, copies_after: start.copies, cost: 0 }
  var now = copy start
  for step in proposed {
    invariant now.counts == after_steps(start.counts, plan.steps) and now.rounds == start.rounds
    invariant plan.copies_after == now.copies

    cost = now.cost_of(step)
    now.take_step(step)
    if now.copies + cost >= plan.copies_after { break }
    plan.steps.push(step)
    plan.copies_after = now.copies
    plan.cost += cost
  }

  plan
}
