// These tests run the real main on a simulated machine.
import file_details
import io
import server/scenarios {
  CommandResult, check_all_or_nothing, check_concurrent, main_host, power_loss, read_file,
  read_file_bytes, run_command, write_file,
}
import ./command_tests/helpers {
  card_bytes, card_shape, damage_group, damage_report, failure, journal_damaged, output_of, stat,
  with_card,
}
import ./command_tests/sample_cards {
  fill_journal, put_learners, rewrite_three, scatter_hot_records,
}

test "records are put, read, listed and deleted" with scenarios {
  with_card(() => {
    for command in ["put bo -1", "put ama 'lesson 3'", "checkpoint", "put cy 'a\tb'"] {
      expect output_of("c {command}") == ""
    }

    expect output_of("c get cy") == "a\tb\n"
    expect output_of("c list") == "ama lesson 3\nbo -1\ncy a\u{fffd}b\n"
    expect output_of("c delete bo") == ""
    expect run_command("c {each("get", "delete")} bo") == failure(1, "there's no record bo")
  })
}

test "what can't be done is explained" with scenarios {
  with_card(() => {
    expect run_command("c put a {"x".repeat(600)}")
      == failure(1, "on this card, that key's value can have at most 356 bytes")
    expect run_command("c put 'a b' 1").exit_code == 2
    expect run_command("c format groups") == failure(2, `"c": it already exists`)
    expect run_command("d put a 1") == failure(2, `"d": no such file or folder`)
    expect run_command("groups list") == failure(2, "groups isn't a whole card")
    expect run_command("d format groups --journal 3") == failure(
      2,
      "a journal of 3 groups is too small for two pages and their bystanders (see --journal)",
    )
    write_file("groups", "page-size 128\ngroup 0 2")
    expect run_command("d format groups") == failure(2, "page 1 isn't in any group")
    expect read_file("d") is none
  })
}

// The first version made this card. Pages have moved, and a cut has left group 10 scrambled.
const first_card: [u8] = embed "golden/first.card"

test "a card that the first version wrote keeps its records" with scenarios {
  with_card(() => {
    write_file("c", first_card)
    expect output_of("c map") == "group 8: 6 6\ngroup 9: 0 .\ngroup 10: 0 0\n"
    expect (stat("commits"), stat("bystander copies"), stat("pages moved")) == (18, 12, 2)
    listed = "a 6\nb old\nc 6\nlong {"x".repeat(150)}\n"
    expect output_of("c list") == listed and output_of("c check") == "whole records: 4\n"
    expect output_of("c checkpoint") == "" and output_of("c list") == listed
  })
}

table Concurrent | arguments: Str {
  put            | "c put e new"
  put_new        | "c put f new"
  delete         | "c delete e"
  checkpoint     | "c checkpoint"
  list           | "c list"
  check          | "c check"
  wipe           | "c wipe"
}

test "two commands at once act as if one ran after the other" (
  first: Concurrent,
  second: Concurrent,
) with scenarios {
  set_time_limit(120s)
  with_card(() => {
    fill_journal()
    check_concurrent(first.arguments, second.arguments, reads: ["c list"])
  })
}

test "a copy has every record, in order from its first page, and no history" with scenarios {
  rescue = each("", " --rescue")
  with_card(() => {
    put_learners()
    _ = output_of("c delete ben") + output_of("c put abe 'a\tb'")
    bytes = card_bytes()
    expect output_of("c copy d{rescue}") == card_shape + "whole records: 8\n"
    expect card_bytes() == bytes
    expect output_of("d list") == output_of("c list") and output_of("d get abe") == "a\tb\n"
    expect output_of("d map") == "group 8: 0 0 0 0\ngroup 9: 0 0 0 0\ngroup 10: 0 0 0 0\n"
    expect output_of("d stats").contains(
      "pages in the journal: 0\ncommits: 0\nbystander copies: 0\n"
        + "bystander copies had no page moved: 0\npages moved: 0\n"
    )

    // The last of those groups has fay's second page, gus and hal.
    expect run_command("d --bad-group 10 check")
      == damage_report("unreadable pages in group 10: 4\nbroken: fay\nwhole records: 5\n")
  })
}

test "a copy of a card with no records is just what `format` makes" with scenarios {
  (copying, formatting) = each(
    ("", "groups --journal 8"),
    (" --journal 7", "groups --journal 7"),
    (" groups", "groups"),
    (" groups --journal 9", "groups --journal 9"),
  )
  with_card(() => {
    expect output_of("c copy d{copying}")
      == output_of("e format {formatting}") + "whole records: 0\n"
    expect read_file_bytes("d") == read_file_bytes("e")
  })
}

test "a card that the first version wrote can be copied" with scenarios {
  with_card(() => {
    write_file("c", first_card)
    expect output_of("c copy d").ends_with("whole records: 4\n")
    expect output_of("d list") == output_of("c list")
  })
}

test "a damaged card is copied only by a rescue, which takes its whole records" with scenarios {
  with_card(() => {
    put_learners()
    bytes = card_bytes()
    expect run_command("c --bad-group 9 copy d")
      == failure(4, "the card is damaged: see `check`, or use --rescue")
    expect read_file_bytes("d") is none

    write_file("larger", "page-size 256\ngroups 0-127 of 8\n")
    expect output_of("c --bad-group 9 --bad-group 0 copy d larger --rescue")
      == "card: 128 pages of 256 bytes in 16 groups\njournal: groups 0-5\nlargest record: 3 pages\n"
        + journal_damaged
        + "unreadable pages in group 9: 3\nbroken: ben\nbroken: cyd\nbroken: fay\nwhole records: 4\n"
    expect output_of("d list")
      == "ama lesson 4\neve lesson 2\ngus {"g".repeat(100)}\nhal lesson 1\n"
    expect card_bytes() == bytes
    expect output_of("c copy spare") == card_shape + "whole records: 8\n"
  })
}

fn unfit(key: Str, reason: Str) -> CommandResult {
  failure(1, "the record {key} doesn't fit the new card: {reason}")
}

test "a copy names the first record that doesn't fit, and leaves no file" with scenarios {
  with_card(() => {
    put_learners()
    expect run_command("c copy d --journal 5")
      == unfit("cyd", "on this card, that key's value can have at most 174 bytes")
    expect run_command("c copy d --journal 14") == unfit("fay", "the card is full")

    write_file("larger", "page-size 256\ngroups 0-127 of 8\n")
    _ = output_of("c copy e larger") + output_of("e put {"k".repeat(90)} 1")
    expect run_command("e copy d groups")
      == unfit("k".repeat(90), "on this card, a key can have at most 89 bytes")
    expect read_file_bytes("d") is none
  })
}

test "a copy never replaces a file, and needs a whole card and a good description" with scenarios {
  with_card(() => {
    put_learners()
    for name in ["c", "groups"] {
      bytes = read_file_bytes(name)
      expect run_command("c copy {name} groups") == failure(2, "\"{name}\": it already exists")
      expect read_file_bytes(name) == bytes
    }

    expect run_command("groups copy d --rescue") == failure(2, "groups isn't a whole card")
    expect run_command("c --bad-group 16 copy d") == failure(2, "the card has no group 16")
    write_file("groups", "page-size 128\ngroup 0 2")
    expect run_command("c copy d groups") == failure(2, "page 1 isn't in any group")
    expect read_file_bytes("d") is none
  })
}

test "a copy whose power is cut prints nothing and leaves no card" with scenarios {
  // Each of the new card's groups is written in turn, and then its anchor.
  write_number = each(1..=17)
  with_card(() => {
    put_learners()
    bytes = card_bytes()
    group = if write_number == 17 { 1 } else { write_number - 1 }
    expect run_command("c --cut-power-at {write_number} copy d")
      == failure(3, "the power was cut, and group {group} is scrambled")
    expect read_file_bytes("d") is none and card_bytes() == bytes
    expect output_of("c --cut-power-at 18 copy d").ends_with("whole records: 8\n")
  })
}

test "a copy takes its turn with a writer" with scenarios {
  with_card(() => {
    fill_journal()
    (first, second) = each(("c copy d", "c put e new"), ("c put e new", "c copy d"))
    check_concurrent(first, second, reads: ["c list", "d list"])
  })
}

test "if the machine itself fails, a copy is whole or doesn't pass for sound" with scenarios {
  set_time_limit(120s)
  with_card(() => {
    put_learners()

    // A writer clears its mark without a sync, so that's settled before the bytes are compared.
    power_loss()
    (listed, bytes) = (output_of("c list"), card_bytes())
    outcome = simulate(() => run_command("c copy d"))
    power_loss()

    expect card_bytes() == bytes
    if outcome.exit_code == 0 or run_command("d check").exit_code == 0 {
      expect output_of("d list") == listed
    }

    // Any other code is a failure, but for 137, which is a kill or a loss of power.
    if outcome.exit_code is not 0 | 137 {
      expect outcome.stdout == ""

      // The warning may be lost on its way too, so this looks at what the program tried to write.
      warned = Stderr.write.calls.any(call => call.args.bytes.contains("removing it failed too"))
      expect read_file_bytes("d") is none or warned
    }
  })
}

fn mode_of(path: Path) -> Int? { file_details.metadata(path, follow: true)?.mode }

test "a copy has its card's permissions, and its owner can read and write it" with scenarios {
  (mode, expected) = each((0o600, 0o600), (0o400, 0o600), (0o640, 0o640))
  options = each("", " groups", " --rescue")
  with_card(() => {
    expect mode_of("c") == 0o644
    file_details.chmod("c", mode)
    _ = output_of("c copy d{options}")
    expect mode_of("d") == expected and mode_of("c") == mode
  })
}

type Rights = Int where 0 <= it <= 7

// What someone who doesn't own a file, and is in these groups, may do with it.
fn rights_at(path: Path, groups: [Int]) -> Int {
  found = file_details.metadata(path, follow: true) else return 0
  (if groups.has(found.group) { found.mode >> 3 } else { found.mode }) & 7
}

fn expect_no_more_open(new: Path, card: Path) {
  for groups in [[0][..], [7], [1000], [7, 0], [7, 1000], []] {
    expect (rights_at(new, groups) & ~rights_at(card, groups)) == 0
  }
}

// Gives the card this mode and the group 7. Root can give a copy that group, but user 1000 can't.
fn share_card(mode: Int, user: Int, umask: Int) {
  file_details.chown("c", none, 7)
  file_details.chmod("c", mode)
  io.sync("c")
  main_host().edit_disk(disk => {
    (disk.user, disk.group, disk.default_umask) = (user, user, umask)
  })
}

test "a copy lets in nobody whom its card keeps out, whatever the mode, the group and the umask" (
  group: Rights,
  others: Rights,
  is_root: Bool,
) with scenarios {
  umask = each(0, 0o022, 0o077)
  with_card(() => {
    shared = group * 8 + others
    share_card(0o400 + shared, if is_root { 0 } else { 1000 }, umask)
    _ = output_of("c copy d")
    expect_no_more_open("d", "c")
    expect mode_of("d") == 0o600 + if is_root { shared } else { (group & others) * 0o11 }
  })
}

test "a copy is no more open than its card at any moment when it's stopped" with scenarios {
  set_time_limit(120s)
  user = each(0, 1000)
  with_card(() => {
    share_card(0o640, user, umask: 0)
    power_loss()
    expect mode_of("c") == 0o640
    outcome = simulate(() => run_command("c copy d"))
    expect_no_more_open("d", "c")
    power_loss()
    expect_no_more_open("d", "c")
    if outcome.exit_code == 0 {
      expect mode_of("d") == if user == 0 { 0o640 } else { 0o600 }
    }
  })
}

test "on a disk that ignores modes, a copy is made only if it's no more open" with scenarios {
  with_card(() => {
    main_host().edit_disk(disk => { disk.fixed_mode = 0o755 })
    expect output_of("c copy d") == card_shape + "whole records: 0\n"

    main_host().edit_disk(disk => { disk.fixed_mode = none })
    file_details.chmod("c", 0o640)
    main_host().edit_disk(disk => { disk.fixed_mode = 0o755 })
    expect run_command("c copy e")
      == failure(2, "the new card's disk would let in users whom c keeps out")
    expect read_file_bytes("e") is none
  })
}

// Which of these words a search of the card's file finds.
fn found_in_file(words: [Text]) -> List<Text> {
  bytes = card_bytes()
  words.filter(word => bytes.contains(word))
}

// The words that `delete_ben` leaves in the file, but in no record.
const gone: List<Text> = ["ben", "lesson 1", "lesson 4"]

// Leaves a deleted record, ben, and a replaced value of ann's in the journal.
fn delete_ben() {
  script = "put ann lesson 1\nput ben lesson 4\nput cy lesson 2\nput ann lesson 3\ndelete ben\n"
  expect output_of("c apply", input: script) == ""
}

const without_ben = "ann lesson 3\ncy lesson 2\n"

test "a wipe removes deleted records and replaced values from the file" with scenarios {
  has_checkpoint = each(false, true)
  with_card(() => {
    delete_ben()
    if has_checkpoint { _ = output_of("c checkpoint") }
    expect found_in_file(gone) == gone

    expect output_of("c wipe") == "" and found_in_file(gone) == []
    expect output_of("c list") == without_ben
    expect output_of("c wipe") == "" and output_of("c check") == "whole records: 2\n"
    outcome = run_command("c --bad-group 9 wipe")
    expect outcome.exit_code == 2 and outcome.stderr.contains("--bad-group")
    expect run_command("c get ben") == failure(1, "there's no record ben")
    expect run_command("c wipe ben").exit_code == 2
  })
}

test "a wipe works on an empty card and a full one" with scenarios {
  count = each(0, 32)
  with_card(() => {
    for value in ["earlier", "latest"] {
      _ = output_of("c apply", input: List.filled_by(count, n => "put k{n} {value}\n").join(""))
    }

    listed = output_of("c list")
    expect output_of("c wipe") == "" and found_in_file(["earlier"]) == []
    expect output_of("c list") == listed and stat("pages free") == 32 - count
  })
}

test "a card that the first version wrote can be wiped" with scenarios {
  with_card(() => {
    write_file("c", first_card)
    (listed, counts) = (output_of("c list"), output_of("c map"))
    expect output_of("c wipe") == ""
    expect output_of("c list") == listed and output_of("c map") == counts
    expect output_of("c delete long") + output_of("c wipe") == ""
    expect found_in_file(["long", "xxx"]) == []
  })
}

// Returns what the commands that only read print, now and after more changes.
fn reports_from_now_on() -> List<Text> {
  reads = ["list", "map", "stats", "regroup --dry-run", "check"]
  now = reads.map(command => output_of("c {command}"))
  rewrite_three()
  now + reads.map(command => output_of("c {command}"))
}

test "the other commands can't tell a wipe from a checkpoint" with scenarios {
  with_card(() => {
    scatter_hot_records()
    _ = output_of("c regroup") + output_of("c delete k20") + output_of("c put k9 new")
    start = card_bytes()
    _ = output_of("c checkpoint")
    expected = reports_from_now_on()

    write_file("c", start)
    _ = output_of("c wipe")
    expect reports_from_now_on() == expected
  })
}

test "a wiped card loses nothing with its anchors" with scenarios {
  with_card(() => {
    delete_ben()
    _ = output_of("c wipe")
    for group in 0..8 {
      expect output_of("c --bad-group {group} list") == without_ben
      expect output_of("c --bad-group {group} stats") == output_of("c stats")
    }

    expect run_command("c --bad-group 0 --bad-group 1 check")
      == damage_report(journal_damaged + "whole records: 2\n")
  })
}

test "a wipe refuses a damaged card, and changes nothing" with scenarios {
  group = each(3, 15)
  with_card(() => {
    delete_ben()
    damage_group(group)
    bytes = card_bytes()
    outcome = run_command("c wipe")
    expect outcome.exit_code == 4 and outcome == run_command("c list")
    expect card_bytes() == bytes
  })
}

test "a wipe whose power is cut changes no record, and the next one finishes it" with scenarios {
  // After its checkpoint, it writes the anchors, the journal's last group, and then the others.
  groups = [7, 8, 0, 1, 0, 7, 2, 3, 4, 5, 6]
  at = each(0..groups.size)
  with_card(() => {
    delete_ben()
    counts = output_of("c map")
    expect run_command("c --cut-power-at {at + 1} wipe")
      == failure(3, "the power was cut, and group {groups[at]} is scrambled")
    expect output_of("c list") == without_ben and output_of("c map") == counts
    expect output_of("c wipe") == "" and found_in_file(gone) == []
    expect stat("commits") == 5 and stat("copies saved by regrouping") == 0
  })
}

test "a wipe removes what's left of a commit that was cut short" with scenarios {
  with_card(() => {
    // The entry takes two groups, so the first is left as it was written.
    expect run_command("c --cut-power-at 2 put ben '{"lesson 4".repeat(43)}'").exit_code == 3
    expect output_of("c list") == "" and found_in_file(gone) == ["ben", "lesson 4"]
    expect output_of("c wipe") == "" and found_in_file(gone) == []
  })
}

test "if the machine itself fails, a wipe changes no record, and one that succeeds lasts"
    with scenarios {
  set_time_limit(120s)
  command = each("c wipe", "c checkpoint")
  with_card(() => {
    // This leaves ben at home as well as in the journal.
    _ = output_of("c put ben 'lesson 4'") + output_of("c checkpoint")
    delete_ben()
    counts = output_of("c map")
    outcome = simulate(() => run_command(command))
    if outcome.exit_code != 0 or command != "c wipe" { expect output_of("c wipe") == "" }
    power_loss()

    expect found_in_file(gone) == []
    expect output_of("c list") == without_ben and output_of("c map") == counts
  })
}

test "if the machine itself fails during a wipe and again during the next, no record changes"
    with scenarios {
  set_time_limit(120s)
  with_card(() => {
    fill_journal()

    // Each wipe begins new rounds, so two leave other round numbers in the file than one does.
    check_all_or_nothing("c wipe", reads: ["c list", "c map"], ignored_files: ["c"])
  })
}
