// Histories for the card of `with_card`, which the tests of several subjects start from.
import server/scenarios { run_command }
import ./helpers { damage_group, failure, output_of }

// Leaves records at home in two groups, and a journal so full that the next commit empties it.
pub fn fill_journal() {
  for key in ["a", "b", "c", "d", "e"] { _ = output_of("c put {key} old") }
  _ = output_of("c checkpoint")
  for turn in 0..4 { _ = output_of("c put a {turn}") }
}

// Puts eight learners. Group 8 has ama, ben and two of cyd's three pages, group 9 has cyd's last,
// dee, eve and fay's first, and the journal has changes to eve and then hal.
pub fn put_learners() {
  script = "begin\nput ama lesson 1\nput ben {"b".repeat(87)}\nput cyd {"c".repeat(200)}\n"
    + "put dee lesson 1\nput eve lesson 1\nput fay {"f".repeat(100)}\nput gus {"g".repeat(100)}\n"
    + "commit\nput ama lesson 2\nput ama lesson 3\nput ama lesson 4\nput eve lesson 2\n"
    + "put hal lesson 1\n"
  expect output_of("c apply", input: script) == ""
}

// Rewrites one record of each of the first three groups, in each of ten rounds.
pub fn rewrite_three() {
  for turn in 0..10 {
    _ = output_of("c apply", input: "put k0 {turn}\nput k5 {turn}\nput k10 {turn}\n")
    _ = output_of("c checkpoint")
  }
}

// Fills the card with 32 records, of which k0, k5 and k10 are often rewritten.
pub fn scatter_hot_records() {
  _ = output_of("c apply", input: List.filled_by(32, n => "put k{n} old\n").join(""))
  _ = output_of("c checkpoint")
  rewrite_three()
}

pub const renew_all = "begin\nput a new\nput b new\nput c new\nput d new\ncommit\n"

// Makes the commits, cuts the power once a checkpoint has written them home, and then damages the
// entry in this group of the journal. The records fill one group, so there are no bystanders.
pub fn lose_entry_after_cut(commits: Str, group: Int) {
  _ = output_of("c apply", input: "put a old\nput b old\nput c old\nput d old\n")
  _ = output_of("c checkpoint")
  _ = output_of("c apply", input: commits)
  expect run_command("c --cut-power-at 2 checkpoint")
    == failure(3, "the power was cut, and group 1 is scrambled")
  damage_group(group)
}
