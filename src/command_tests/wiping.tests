// What `wipe` removes from the card's file, and that it changes nothing else.
import server/scenarios { check_all_or_nothing, power_loss, run_command, write_file }
import ./helpers {
  card_bytes, damage_group, damage_report, failure, journal_damaged, output_of, stat, with_card,
}
import ./sample_cards { fill_journal, rewrite_three, scatter_hot_records }

with scenarios

// Leaves a deleted record, ben, and a replaced value of ann's in the journal.
fn delete_ben() {
  script = "put ann lesson 1\nput ben lesson 4\nput cy lesson 2\nput ann lesson 3\ndelete ben\n"
  expect output_of("c apply", input: script) == ""
}

const without_ben = "ann lesson 3\ncy lesson 2\n"

// The words that `delete_ben` leaves in the file, but in no record.
const gone: List<Text> = ["ben", "lesson 1", "lesson 4"]

// Which of these words a search of the card's file finds.
fn found_in_file(words: [Text]) -> List<Text> {
  bytes = card_bytes()
  words.filter(word => bytes.contains(word))
}

// Returns what the commands that only read print, now and after more changes.
fn reports_from_now_on() -> List<Text> {
  reads = ["list", "map", "stats", "regroup --dry-run", "check"]
  now = reads.map(command => output_of("c {command}"))
  rewrite_three()
  now + reads.map(command => output_of("c {command}"))
}

test "a wipe removes deleted records and replaced values from the file" {
  has_checkpoint = each(false, true)
  with_card(() => {
    delete_ben()
    if has_checkpoint { _ = output_of("c checkpoint") }
    expect found_in_file(gone) == gone

    expect output_of("c wipe") == "" and found_in_file(gone) == []
    expect output_of("c list") == without_ben
    expect output_of("c wipe") == "" and output_of("c check") == "whole records: 2\n"
    outcome = run_command("c --bad-group 9 wipe")
    expect outcome.exit_code == 2 and outcome.stderr.contains("--bad-group")
    expect run_command("c get ben") == failure(1, "there's no record ben")
    expect run_command("c wipe ben").exit_code == 2
  })
}

test "a wipe works on an empty card and a full one" {
  count = each(0, 32)
  with_card(() => {
    for value in ["earlier", "latest"] {
      _ = output_of("c apply", input: List.filled_by(count, n => "put k{n} {value}\n").join(""))
    }

    listed = output_of("c list")
    expect output_of("c wipe") == "" and found_in_file(["earlier"]) == []
    expect output_of("c list") == listed and stat("pages free") == 32 - count
  })
}

test "the other commands can't tell a wipe from a checkpoint" {
  with_card(() => {
    scatter_hot_records()
    _ = output_of("c regroup") + output_of("c delete k20") + output_of("c put k9 new")
    start = card_bytes()
    _ = output_of("c checkpoint")
    expected = reports_from_now_on()

    write_file("c", start)
    _ = output_of("c wipe")
    expect reports_from_now_on() == expected
  })
}

test "a wiped card loses nothing with its anchors" {
  with_card(() => {
    delete_ben()
    _ = output_of("c wipe")
    for group in 0..8 {
      expect output_of("c --bad-group {group} list") == without_ben
      expect output_of("c --bad-group {group} stats") == output_of("c stats")
    }

    expect run_command("c --bad-group 0 --bad-group 1 check")
      == damage_report(journal_damaged + "whole records: 2\n")
  })
}

test "a wipe refuses a damaged card, and changes nothing" {
  group = each(3, 15)
  with_card(() => {
    delete_ben()
    damage_group(group)
    bytes = card_bytes()
    outcome = run_command("c wipe")
    expect outcome.exit_code == 4 and outcome == run_command("c list")
    expect card_bytes() == bytes
  })
}

// This shows a limit, which README.md gives.
test "damage at the journal's end can bring back a deleted record, which a wipe then keeps" {
  with_card(() => {
    _ = output_of("c apply", input: "put ann 1\nput ben 4\ndelete ben\n")
    damage_group(4)
    expect output_of("c wipe") == "" and output_of("c list") == "ann 1\nben 4\n"
  })
}

test "a wipe whose power is cut changes no record, and the next one finishes it" {
  // After its checkpoint, it writes the anchors, the journal's last group, and then the others.
  groups = [7, 8, 0, 1, 0, 7, 2, 3, 4, 5, 6]
  at = each(0..groups.size)
  with_card(() => {
    delete_ben()
    counts = output_of("c map")
    expect run_command("c --cut-power-at {at + 1} wipe")
      == failure(3, "the power was cut, and group {groups[at]} is scrambled")
    expect output_of("c list") == without_ben and output_of("c map") == counts
    expect output_of("c wipe") == "" and found_in_file(gone) == []
    expect stat("commits") == 5 and stat("copies saved by regrouping") == 0
  })
}

test "a wipe removes what's left of a commit that was cut short" {
  with_card(() => {
    // The entry takes two groups, so the first is left as it was written.
    expect run_command("c --cut-power-at 2 put ben '{"lesson 4".repeat(43)}'").exit_code == 3
    expect output_of("c list") == "" and found_in_file(gone) == ["ben", "lesson 4"]
    expect output_of("c wipe") == "" and found_in_file(gone) == []
  })
}

test "if the machine itself fails, a wipe changes no record, and one that succeeds lasts" {
  set_time_limit(120s)
  command = each("c wipe", "c checkpoint")
  with_card(() => {
    // This leaves ben at home as well as in the journal.
    _ = output_of("c put ben 'lesson 4'") + output_of("c checkpoint")
    delete_ben()
    counts = output_of("c map")
    outcome = simulate(() => run_command(command))
    if outcome.exit_code != 0 or command != "c wipe" { expect output_of("c wipe") == "" }
    power_loss()

    expect found_in_file(gone) == []
    expect output_of("c list") == without_ben and output_of("c map") == counts
  })
}

test "if the machine itself fails during a wipe and again during the next, no record changes" {
  set_time_limit(120s)
  with_card(() => {
    fill_journal()

    // Each wipe begins new rounds, so two leave other round numbers in the file than one does.
    check_all_or_nothing("c wipe", reads: ["c list", "c map"], ignored_files: ["c"])
  })
}
