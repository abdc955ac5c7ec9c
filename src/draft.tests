import ./sample_counts { forecast_of_singles }

type Writes = Int where 0 <= it <= 7
type RecordNumber = u32 where it < 3
type Held = (Writes, RecordNumber?)?

fn count_of(held: Held) -> Count? { held.map(((writes, owner)) => Count { writes, owner }) }

// With an odd number of rounds, no prediction is an exact half, so there's one way to round it.
test "a draft's saving is the forecast's, whatever the groups' sizes" (
  small: [Held; 3],
  large: [[Held; 20]; 2],
  trades: List<(u8, u8)>,
) {
  counts: Counts = [small.map(count_of), large[0].map(count_of), large[1].map(count_of)]
  slots = [0, 1, 2].flat_map(group => {
    List.filled_by(counts[group].size, index => Slot { group, index })
  })

  start = Forecast.new(counts, each(7, 1001))
  var now = Draft.new(start), exact = copy start, step = Step()
  for (first, second) in trades {
    swap = Swap { first: slots[Int(first) % slots.size], second: slots[Int(second) % slots.size] }
    step.push(swap)
    now.swap(swap)
    exact.take_step([swap])
    expect now.counts == exact.counts and now.saving == start.copies - exact.copies
    expect every group in 0..3 { now.pages_in(group) == exact.pages_in(group) }
  }

  now.undo(step)
  expect now.counts == counts and now.saving == 0
}

test "a tally comes back from a share of the rounds that's too small for a float" {
  var tally = Tally.new(List<Count?>.filled(5000, Count { writes: 6 }), 7)
  for _ in 0..4998 { tally.change(Count { writes: 6 }, -1) }
  expect tally.copies() == forecast.group_copies([Count { writes: 6 }, Count { writes: 6 }], 7)
}

test "a step is taken just if it would be approved" {
  // The step costs four copies, and saves twice the count.
  writes = Size(each(0..5))
  start = forecast_of_singles([[writes, 0], [writes, 0]], writes)
  step = [Swap { first: Slot { group: 0, index: 1 }, second: Slot { group: 1, index: 0 } }]
  var now = Draft.new(start)
  expect now.take_if_it_pays(step) == (writes > 2)
  expect (now.counts == start.counts) == forecast.approve(start, [step]).steps.is_empty()
}
