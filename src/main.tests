// These tests run the real main on a simulated machine.
import server/scenarios {
  check_all_or_nothing, check_concurrent, power_loss, read_file, run_command, write_file,
}
import ./command_tests/helpers {
  card_bytes, damage_group, damage_report, failure, journal_damaged, output_of, stat, with_card,
}
import ./command_tests/sample_cards { fill_journal, rewrite_three, scatter_hot_records }

test "records are put, read, listed and deleted" with scenarios {
  with_card(() => {
    for command in ["put bo -1", "put ama 'lesson 3'", "checkpoint", "put cy 'a\tb'"] {
      expect output_of("c {command}") == ""
    }

    expect output_of("c get cy") == "a\tb\n"
    expect output_of("c list") == "ama lesson 3\nbo -1\ncy a\u{fffd}b\n"
    expect output_of("c delete bo") == ""
    expect run_command("c {each("get", "delete")} bo") == failure(1, "there's no record bo")
  })
}

test "what can't be done is explained" with scenarios {
  with_card(() => {
    expect run_command("c put a {"x".repeat(600)}")
      == failure(1, "on this card, that key's value can have at most 356 bytes")
    expect run_command("c put 'a b' 1").exit_code == 2
    expect run_command("c format groups") == failure(2, `"c": it already exists`)
    expect run_command("d put a 1") == failure(2, `"d": no such file or folder`)
    expect run_command("groups list") == failure(2, "groups isn't a whole card")
    expect run_command("d format groups --journal 3") == failure(
      2,
      "a journal of 3 groups is too small for two pages and their bystanders (see --journal)",
    )
    write_file("groups", "page-size 128\ngroup 0 2")
    expect run_command("d format groups") == failure(2, "page 1 isn't in any group")
    expect read_file("d") is none
  })
}

// The first version made this card. Pages have moved, and a cut has left group 10 scrambled.
const first_card: [u8] = embed "golden/first.card"

test "a card that the first version wrote keeps its records" with scenarios {
  with_card(() => {
    write_file("c", first_card)
    expect output_of("c map") == "group 8: 6 6\ngroup 9: 0 .\ngroup 10: 0 0\n"
    expect (stat("commits"), stat("bystander copies"), stat("pages moved")) == (18, 12, 2)
    listed = "a 6\nb old\nc 6\nlong {"x".repeat(150)}\n"
    expect output_of("c list") == listed and output_of("c check") == "whole records: 4\n"
    expect output_of("c checkpoint") == "" and output_of("c list") == listed
  })
}

table Concurrent | arguments: Str {
  put            | "c put e new"
  put_new        | "c put f new"
  delete         | "c delete e"
  checkpoint     | "c checkpoint"
  list           | "c list"
  check          | "c check"
  wipe           | "c wipe"
}

test "two commands at once act as if one ran after the other" (
  first: Concurrent,
  second: Concurrent,
) with scenarios {
  set_time_limit(120s)
  with_card(() => {
    fill_journal()
    check_concurrent(first.arguments, second.arguments, reads: ["c list"])
  })
}

test "a card that the first version wrote can be copied" with scenarios {
  with_card(() => {
    write_file("c", first_card)
    expect output_of("c copy d").ends_with("whole records: 4\n")
    expect output_of("d list") == output_of("c list")
  })
}

test "a copy takes its turn with a writer" with scenarios {
  with_card(() => {
    fill_journal()
    (first, second) = each(("c copy d", "c put e new"), ("c put e new", "c copy d"))
    check_concurrent(first, second, reads: ["c list", "d list"])
  })
}

// Which of these words a search of the card's file finds.
fn found_in_file(words: [Text]) -> List<Text> {
  bytes = card_bytes()
  words.filter(word => bytes.contains(word))
}

// The words that `delete_ben` leaves in the file, but in no record.
const gone: List<Text> = ["ben", "lesson 1", "lesson 4"]

// Leaves a deleted record, ben, and a replaced value of ann's in the journal.
fn delete_ben() {
  script = "put ann lesson 1\nput ben lesson 4\nput cy lesson 2\nput ann lesson 3\ndelete ben\n"
  expect output_of("c apply", input: script) == ""
}

const without_ben = "ann lesson 3\ncy lesson 2\n"

test "a wipe removes deleted records and replaced values from the file" with scenarios {
  has_checkpoint = each(false, true)
  with_card(() => {
    delete_ben()
    if has_checkpoint { _ = output_of("c checkpoint") }
    expect found_in_file(gone) == gone

    expect output_of("c wipe") == "" and found_in_file(gone) == []
    expect output_of("c list") == without_ben
    expect output_of("c wipe") == "" and output_of("c check") == "whole records: 2\n"
    outcome = run_command("c --bad-group 9 wipe")
    expect outcome.exit_code == 2 and outcome.stderr.contains("--bad-group")
    expect run_command("c get ben") == failure(1, "there's no record ben")
    expect run_command("c wipe ben").exit_code == 2
  })
}

test "a wipe works on an empty card and a full one" with scenarios {
  count = each(0, 32)
  with_card(() => {
    for value in ["earlier", "latest"] {
      _ = output_of("c apply", input: List.filled_by(count, n => "put k{n} {value}\n").join(""))
    }

    listed = output_of("c list")
    expect output_of("c wipe") == "" and found_in_file(["earlier"]) == []
    expect output_of("c list") == listed and stat("pages free") == 32 - count
  })
}

test "a card that the first version wrote can be wiped" with scenarios {
  with_card(() => {
    write_file("c", first_card)
    (listed, counts) = (output_of("c list"), output_of("c map"))
    expect output_of("c wipe") == ""
    expect output_of("c list") == listed and output_of("c map") == counts
    expect output_of("c delete long") + output_of("c wipe") == ""
    expect found_in_file(["long", "xxx"]) == []
  })
}

// Returns what the commands that only read print, now and after more changes.
fn reports_from_now_on() -> List<Text> {
  reads = ["list", "map", "stats", "regroup --dry-run", "check"]
  now = reads.map(command => output_of("c {command}"))
  rewrite_three()
  now + reads.map(command => output_of("c {command}"))
}

test "the other commands can't tell a wipe from a checkpoint" with scenarios {
  with_card(() => {
    scatter_hot_records()
    _ = output_of("c regroup") + output_of("c delete k20") + output_of("c put k9 new")
    start = card_bytes()
    _ = output_of("c checkpoint")
    expected = reports_from_now_on()

    write_file("c", start)
    _ = output_of("c wipe")
    expect reports_from_now_on() == expected
  })
}

test "a wiped card loses nothing with its anchors" with scenarios {
  with_card(() => {
    delete_ben()
    _ = output_of("c wipe")
    for group in 0..8 {
      expect output_of("c --bad-group {group} list") == without_ben
      expect output_of("c --bad-group {group} stats") == output_of("c stats")
    }

    expect run_command("c --bad-group 0 --bad-group 1 check")
      == damage_report(journal_damaged + "whole records: 2\n")
  })
}

test "a wipe refuses a damaged card, and changes nothing" with scenarios {
  group = each(3, 15)
  with_card(() => {
    delete_ben()
    damage_group(group)
    bytes = card_bytes()
    outcome = run_command("c wipe")
    expect outcome.exit_code == 4 and outcome == run_command("c list")
    expect card_bytes() == bytes
  })
}

test "a wipe whose power is cut changes no record, and the next one finishes it" with scenarios {
  // After its checkpoint, it writes the anchors, the journal's last group, and then the others.
  groups = [7, 8, 0, 1, 0, 7, 2, 3, 4, 5, 6]
  at = each(0..groups.size)
  with_card(() => {
    delete_ben()
    counts = output_of("c map")
    expect run_command("c --cut-power-at {at + 1} wipe")
      == failure(3, "the power was cut, and group {groups[at]} is scrambled")
    expect output_of("c list") == without_ben and output_of("c map") == counts
    expect output_of("c wipe") == "" and found_in_file(gone) == []
    expect stat("commits") == 5 and stat("copies saved by regrouping") == 0
  })
}

test "a wipe removes what's left of a commit that was cut short" with scenarios {
  with_card(() => {
    // The entry takes two groups, so the first is left as it was written.
    expect run_command("c --cut-power-at 2 put ben '{"lesson 4".repeat(43)}'").exit_code == 3
    expect output_of("c list") == "" and found_in_file(gone) == ["ben", "lesson 4"]
    expect output_of("c wipe") == "" and found_in_file(gone) == []
  })
}

test "if the machine itself fails, a wipe changes no record, and one that succeeds lasts"
    with scenarios {
  set_time_limit(120s)
  command = each("c wipe", "c checkpoint")
  with_card(() => {
    // This leaves ben at home as well as in the journal.
    _ = output_of("c put ben 'lesson 4'") + output_of("c checkpoint")
    delete_ben()
    counts = output_of("c map")
    outcome = simulate(() => run_command(command))
    if outcome.exit_code != 0 or command != "c wipe" { expect output_of("c wipe") == "" }
    power_loss()

    expect found_in_file(gone) == []
    expect output_of("c list") == without_ben and output_of("c map") == counts
  })
}

test "if the machine itself fails during a wipe and again during the next, no record changes"
    with scenarios {
  set_time_limit(120s)
  with_card(() => {
    fill_journal()

    // Each wipe begins new rounds, so two leave other round numbers in the file than one does.
    check_all_or_nothing("c wipe", reads: ["c list", "c map"], ignored_files: ["c"])
  })
}
