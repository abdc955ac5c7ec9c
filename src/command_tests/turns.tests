// Runs that overlap take turns at the card.
import server/scenarios { check_concurrent }
import ./helpers { with_card }
import ./sample_cards { fill_journal }

with scenarios

table Concurrent | arguments: Str {
  put            | "c put e new"
  put_new        | "c put f new"
  delete         | "c delete e"
  checkpoint     | "c checkpoint"
  list           | "c list"
  check          | "c check"
  wipe           | "c wipe"
}

test "two commands at once act as if one ran after the other" (
  first: Concurrent,
  second: Concurrent,
) {
  set_time_limit(120s)
  with_card(() => {
    fill_journal()
    check_concurrent(first.arguments, second.arguments, reads: ["c list"])
  })
}

test "a copy takes its turn with a writer" {
  with_card(() => {
    fill_journal()
    (first, second) = each(("c copy d", "c put e new"), ("c put e new", "c copy d"))
    check_concurrent(first, second, reads: ["c list", "d list"])
  })
}
