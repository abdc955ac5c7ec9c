// Lemmas for the journal's claims.
part of journal

// An entry that's no larger, and starts no later, ends no later.
pub proof fn ends_no_later(capacities: [Int], start: Int, size: Int, later: Int, larger: Int) {
  require every capacity in capacities { capacity >= 0 }
  require 0 <= start <= later, size <= larger
  decreases max(capacities.size - start, 0)
  claim end_in(capacities, start, size) <= end_in(capacities, later, larger)

  if later < capacities.size and size > capacities[start] {
    if start < later {
      ends_no_later(capacities, start + 1, size - capacities[start], later, larger)
    } else {
      ends_no_later(
        capacities,
        start + 1,
        size - capacities[start],
        later + 1,
        larger - capacities[start],
      )
    }
  }
}

// Room for two entries is room for two smaller ones.
pub proof fn smaller_entries_fit(
  journal: Journal,
  first: Int,
  second: Int,
  most_first: Int,
  most_second: Int,
) {
  require first <= most_first, second <= most_second, journal.can_take_both(most_first, most_second)
  claim journal.can_take(first) and journal.can_take_both(first, second)

  capacities = journal.capacities()
  ends_no_later(capacities, journal.end, first, journal.end, most_first)
  ends_no_later(
    capacities,
    journal.end_with(first),
    second,
    journal.end_with(most_first),
    most_second,
  )
}
