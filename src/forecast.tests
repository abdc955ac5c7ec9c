import ./sample_counts { forecast_of_singles, long, singles }

fn copies_of_singles(group: [Size?], rounds: Size) -> Int { group_copies(singles(group), rounds) }

test copies_of_singles {
  [], 10              => 0
  [0, 0], 0           => 0
  [7, none, none], 10 => 0
  [7, 0, 0, none], 10 => 14
  [10, 10, 10], 10    => 0
  [50, 50], 100       => 50
}

test group_copies {
  long(1, [3, 3, 3]) + singles([0]), 9           => 3
  long(1, [6, 4, 0]) + singles([none]), 10       => 8
  long(1, [5, 5]) + long(2, [5, 5]), 10          => 10
  long(1, [2]) + singles([5]) + long(1, [5]), 10 => 11
  long(1, [0, 0]), 0                             => 0
}

test "a group with just one record's pages, all with the same count, costs no copies" (
  pages: u8,
  writes: u32,
  idle_rounds: u32,
) {
  group = long(1, List.filled(pages, Size(writes))) + singles([none])
  expect group_copies(group, Int(writes) + idle_rounds) == 0
}

type Writes = Int where 0 <= it <= 4

// Goes through every way that three pages could be written in one round, with its weight.
test "the prediction is the average over all that could happen" (writes: [Writes; 3]) {
  var copies = 0
  for written in 1..8 {
    var weight = 1
    for page in 0..3 {
      weight *= if ((written >> page) & 1) == 1 { writes[page] } else { 4 - writes[page] }
    }

    copies += weight * (3 - Int(u8(written).count_ones()))
  }

  // The weights add up to 64, so that's the count for 64 rounds.
  expect copies_of_singles(writes.map(count => Size.of(count * 16)), 64) == copies
}

fn trade(first_group: Int, first: Int, second_group: Int, second: Int) -> Step {
  [
    Swap {
      first: Slot { group: first_group, index: first },
      second: Slot { group: second_group, index: second },
    },
  ]
}

test "only steps that pay for themselves are approved" {
  gather = trade(0, 1, 1, 0)
  busy = forecast_of_singles([[10, 0], [10, 0]], 10)
  expect approve(busy, [gather, gather])
    == Plan { steps: [gather], copies_before: 20, copies_after: 0, cost: 4 }
  expect approve(busy, [trade(0, 0, 1, 0), gather]).steps.is_empty()

  // This would save exactly the four copies that it costs.
  expect approve(forecast_of_singles([[2, 0], [2, 0]], 2), [gather]).steps.is_empty()
}
