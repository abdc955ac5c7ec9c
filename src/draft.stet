// A copy of the write counts in which the search tries its swaps. It tries far more than it keeps,
// so the time that one takes mustn't grow with the size of its groups.
import ./forecast { Count, Counts, Forecast, Step, Swap }
import ./page { Slot }

// Up to this size, it's as quick to predict a group afresh as to keep a tally of it.
const max_untallied_size = 16

// What one group's prediction depends on, kept up to date as its pages come and go.
type Tally {
  rounds: Size,
  pages: Int = 0,
  writes: Int = 0,
  // How many records write the group in every round.
  restless: Int = 0,
  // The logarithm of the share of the rounds in which none of the others does. The share itself can
  // be too small for a float.
  log_rest: F64 = 0.0,
  // The counts of each longer record's pages, with the highest last.
  by_record: Map<u32, List<Size>> = Map(),
}

fn Tally.new(counts: [Count?], rounds: Size) -> Tally {
  var tally = Tally { rounds }
  for count in counts { tally.change(count, 1) }
  tally
}

// A page comes if `sign` is 1, and goes if it's -1.
fn Tally.change(edit self, count: Count?, sign: Int) {
  Count { writes, owner } = count else return
  @pages += sign
  @writes += sign * writes
  if writes == 0 { return }
  record = owner else return @change_writer(writes, sign)

  edit counts = @by_record.get_or_insert(record, [])
  highest_before = counts.last() else 0
  end = counts.partition_point(other => other <= writes)
  if sign > 0 { counts.insert(end, writes) } else { _ = counts.remove(end - 1) }
  highest = counts.last() else 0
  if highest == 0 { @by_record.swap_remove(record) }
  if highest != highest_before {
    @change_writer(highest_before, -1)
    @change_writer(highest, 1)
  }
}

// The same, for a record that writes the group this often.
fn Tally.change_writer(edit self, writes: Size, sign: Int) {
  if writes >= @rounds {
    @restless += sign
  } else {
    @log_rest += F64(sign) * (-F64(writes) / F64(@rounds)).log1p()
  }
}

// This is `forecast.group_copies`, except that it may round the other way.
fn Tally.copies(self) -> Int {
  written_share = if @restless > 0 { 1.0 } else { -@log_rest.expm1() }
  (F64(@pages) * written_share * F64(@rounds) - F64(@writes)).round().to_int()
    else panic("a count is out of range")
}

pub type Draft {
  pub readonly counts: Counts,
  rounds: Size,
  // The copies that the swaps so far would save, though a large group's may be rounded wrongly.
  pub readonly saving: Int = 0,
  // By group, for the large ones.
  tallies: Map<Int, Tally>,
}

pub fn Draft.new(start: Forecast) -> Draft {
  var tallies = Map<Int, Tally>()
  for group, counts in start.counts {
    if counts.size > max_untallied_size { tallies[group] = Tally.new(counts, start.rounds) }
  }

  Draft { counts: start.counts, rounds: start.rounds, tallies }
}

pub fn Draft.count_at(self, slot: Slot) -> Count? { @counts[slot.group][slot.index] }

pub fn Draft.pages_in(self, group: Int) -> Int {
  @tallies.get(group)?.pages else @counts[group].count(count => count is not none)
}

fn Draft.copies_in(self, group: Int) -> Int {
  @tallies.get(group)?.copies() else forecast.group_copies(@counts[group], @rounds)
}

fn Draft.set(edit self, slot: Slot, count: Count?) {
  before = @copies_in(slot.group)
  replaced = replace(edit @counts[slot.group][slot.index], count)
  if edit @tallies.get(slot.group) is some(tally) {
    tally.change(replaced, -1)
    tally.change(count, 1)
  }

  @saving += before - @copies_in(slot.group)
}

pub fn Draft.swap(edit self, swap: Swap) {
  (first, second) = (@count_at(swap.first), @count_at(swap.second))
  @set(swap.first, second)
  @set(swap.second, first)
}

pub fn Draft.undo(edit self, step: Step) {
  for swap in reverse step { @swap(swap) }
}

// Takes a step only if it saves more than it costs, by the very numbers that `forecast.approve`
// will use. That drops all of a plan after a step that it refuses.
pub fn Draft.take_if_it_pays(edit self, step: Step) -> Bool {
  groups = forecast.groups_of(step)
  to_beat = forecast.copies_in(@counts, groups, @rounds) - groups.sum(group => @pages_in(group))
  for swap in step { @swap(swap) }
  pays = forecast.copies_in(@counts, groups, @rounds) < to_beat
  if not pays { @undo(step) }
  pays
}
