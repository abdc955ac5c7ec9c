// Counts for the tests of predictions and plans.
import ./forecast { Count, Forecast }

// A group whose pages are each a whole record.
pub fn singles(group: [Size?]) -> List<Count?> {
  group.map(count => count.map(writes => Count { writes }))
}

pub fn forecast_of_singles(groups: List<List<Size?>>, rounds: Size) -> Forecast {
  Forecast.new(groups.map(group => singles(group)), rounds)
}

// Some pages of one longer record.
pub fn long(owner: u32, counts: [Size]) -> List<Count?> {
  counts.map(writes => some(Count { writes, owner }))
}
