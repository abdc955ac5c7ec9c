import random
import xxh
import ./sample_counts { forecast_of_singles, long, singles }

// The write count of each slot's page, by group. A free page has none.
type WritesByGroup = List<List<Size?>>

// Returns the write counts after regrouping, with each group's hottest first.
fn gathered(take now: Forecast, max_swaps: Int = 8) -> WritesByGroup {
  for step in propose(now, max_swaps, _ => true) { now.take_step(step) }
  now.counts.map(group => group.map(count => count?.writes).sorted_by(count => -(count else -1)))
}

test "hot pages that were scattered end up together, even one swap at a time" {
  now = forecast_of_singles([[0, 90, 0], [80, 0, 0], [0, 0, 0], [0, 0, 70]], 100)
  expect gathered(now, each(1, 8)) == [[90, 80, 70], [0, 0, 0], [0, 0, 0], [0, 0, 0]]
}

test "an empty or a small group is used if that saves more" {
  expect gathered(forecast_of_singles([[50, 0, 0], [50, 0, 0], [none, none, none]], 100))
    == [[0, 0, none], [0, 0, none], [50, 50, none]]
  expect gathered(forecast_of_singles([[50, 0, 0, 0], [0]], 100)) == [[0, 0, 0, 0], [50]]
}

test "pages stay if they're already together, all alike, or seldom written" {
  counts: WritesByGroup = each(
    [[50, 40], [0, 0], [none, none]],
    [[9, 9], [9, 9]],
    [[1, 0], [1, 0]],
    [[0, 0], [none, none]],
    [],
  )

  expect propose(forecast_of_singles(counts, 100), 8, _ => true).is_empty()
}

test "a record's busy pages move together, even if their counts differ a little" {
  (idle, empty) = (singles([0, 0]), singles([none, none, none, none]))
  counts = [long(1, [30, 28]) + idle, long(2, [29, 27]) + idle, empty, empty]
  expect gathered(Forecast.new(counts, 100))
    == [[0, 0, none, none], [0, 0, none, none], [30, 28, none, none], [29, 27, none, none]]
}

test "a record's seldom written pages stay behind" {
  counts = [long(1, [90, 1, 1, 0]), long(2, [80, 1, 1, 0]), singles([none, none])]
  expect gathered(Forecast.new(counts, 100)) == [[1, 1, 0, none], [1, 1, 0, none], [90, 80]]
}

test "a record with more pages than a step is sure to take moves whole, if that fits" {
  now = Forecast.new([long(1, [50, 50, 50]) + singles([0]), singles([none, none, none])], 100)
  expect propose(now, 1, step => step.size <= 3).map(step => step.size) == [3]
  expect propose(now, 1, step => step.size <= 2).is_empty()
}

type Writes = Int where 0 <= it <= 60
type MaxSwaps = Int where 1 <= it <= 4

test "every proposed step fits and is approved, and then none is left" (
  groups: List<List<Writes?>>,
  max_swaps: MaxSwaps,
) {
  var now =
    forecast_of_singles(groups.map(group => group.map(count => count.map(n => Size(n)))), 60)
  steps = propose(now, max_swaps, _ => true)
  expect forecast.approve(now, steps).steps == steps
  for step in steps {
    expect step.size <= max_swaps
    now.take_step(step)
  }

  expect propose(now, max_swaps, _ => true).is_empty()
}

type RecordNumber = u32 where it < 3

test "a step is longer than the limit only if it fits, and it's approved too" (
  groups: List<List<(Writes, RecordNumber?)?>>,
  max_swaps: MaxSwaps,
  max_that_fit: MaxSwaps,
) {
  counts = groups.map(group => group.map(page => {
    page.map(((writes, owner)) => Count { writes, owner })
  }))

  now = Forecast.new(counts, 60)
  steps = propose(now, max_swaps, step => step.size <= max_that_fit)
  expect forecast.approve(now, steps).steps == steps
  expect every step in steps { step.size <= max(max_swaps, max_that_fit) }
}

// The checksum is of the plans that were made before the prediction knew of records.
test "the plans for one-page records stay exactly as they were" {
  var rng = random.new(1), plans = ""
  for _ in 0..300 {
    rounds = Size(2 + rng.below(30))
    counts = List.filled_by(2 + rng.below(8), _ => List.filled_by(1 + rng.below(8), _ => {
      rng.choice<Size?>([none, 0, 0, rounds / 2, Size(rng.below(rounds + 1))]) else none
    }))

    start = forecast_of_singles(counts, rounds)
    plan = forecast.approve(start, propose(start, 1 + rng.below(4), _ => true))
    plans.add("{plan.steps} {plan.copies_before} {plan.copies_after} {plan.cost}\n")
  }

  expect plans.count("Swap") == 1065
  expect xxh.xxh64(plans) == 2496022425389044414
}

// A search that predicts every swap in full, with no tallies, saves 141,101 copies here.
test "plans for groups that are tallied are approved whole, and save as much" {
  var rng = random.new(2), saving = 0
  for _ in 0..200 {
    rounds = Size(2 + rng.below(30))
    counts = List.filled_by(2 + rng.below(6), _ => List.filled_by(10 + rng.below(40), _ => {
      if rng.below(4) == 0 { return none }
      writes = Size(if rng.below(8) == 0 { rng.below(rounds + 1) } else { 0 })
      some(Count { writes, owner: if rng.below(2) == 0 { u32(rng.below(6)) } else { none } })
    }))

    start = Forecast.new(counts, rounds)
    steps = propose(start, 1 + rng.below(8), step => step.size <= 10)
    plan = forecast.approve(start, steps)
    expect plan.steps == steps
    saving += plan.copies_before - plan.copies_after - plan.cost
  }

  expect saving >= 141_000
}
