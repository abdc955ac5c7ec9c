// What `regroup` moves and predicts, and what `map` and `stats` say of it.
import server/scenarios { check_all_or_nothing, run_command, write_file }
import ./helpers { card_bytes, output_of, put_digits, stat, with_card }
import ./sample_cards { fill_journal, rewrite_three, scatter_hot_records }

with scenarios

// Runs a script in each of thirty rounds, and returns the bystander copies.
fn copies_in_turn(script_for: fn(Int) -> Text) -> Int {
  before = stat("bystander copies")
  for turn in 0..30 {
    _ = output_of("c apply", input: script_for(turn))
    _ = output_of("c checkpoint")
  }

  stat("bystander copies") - before
}

fn one_long_record(turn: Int) -> Text { put_digits("{turn % 3}", turn, 250) }

fn three_records(turn: Int) -> Text {
  List.filled_by(3, n => put_digits("k{turn % 3 * 4 + n}", turn, 1)).join("")
}

test "regrouping moves hot pages together, and says what that should save" {
  with_card(() => {
    nothing = "nothing to move: no regrouping was found that saves more copies than it costs\n"
    expect output_of("c regroup") == nothing
    scatter_hot_records()
    expect output_of("c map")
      .starts_with("group 8: 10 0 0 0\ngroup 9: 0 10 0 0\ngroup 10: 0 0 10 0\n")

    (listed, bytes) = (output_of("c list"), card_bytes())
    saving = " 2 swaps, for at most 12 page copies\n"
      + "bystander copies if the recorded writes are repeated: 90 before, 10 after\n"
      + "predicted saving: 68 copies\n"
    expect output_of("c regroup --dry-run") == "would make" + saving and card_bytes() == bytes
    expect output_of("c regroup") == "made" + saving
    expect output_of("c map")
      .starts_with("group 8: 10 10 10 0\ngroup 9: 0 0 0 0\ngroup 10: 0 0 0 0\n")
    expect output_of("c list") == listed and output_of("c regroup") == nothing
  })
}

test "a new record isn't taken to be hot because it has a deleted one's page" {
  changes = "delete k0\ndelete k5\ndelete k10\nput a 1\nput b 1\nput c 1\n"
  script = each(changes, "begin\n{changes}commit\n")
  with_card(() => {
    scatter_hot_records()
    _ = output_of("c apply", input: script)
    expect output_of("c map").starts_with("group 8: 0 0 0 0\ngroup 9: 0 0 0 0\ngroup 10: 0 0 0 0\n")
    expect output_of("c regroup").starts_with("nothing to move")
  })
}

test "long records that take turns, each in a group of its own, aren't moved" {
  with_card(() => {
    expect output_of("d format groups --journal 6")
      == "card: 64 pages of 128 bytes in 16 groups\njournal: groups 0-5\nlargest record: 3 pages\n"

    keys = ["a", "b", "c"]
    var script = keys.map(key => "put {key} {"x".repeat(180)}\nput k{key} old\n").join("")
    for turn in 0..27 { script.add(put_digits(keys[turn / 3 % 3], turn + 1, 180)) }
    expect output_of("d apply", input: script) == ""
    expect output_of("d map") == "group 6: 3 3 3 0\ngroup 7: 3 3 3 0\ngroup 8: 3 3 3 0\n"
    expect output_of("d {each("regroup", "regroup --dry-run")}")
      == "nothing to move: no regrouping was found that saves more copies than it costs\n"
  })
}

test "a busy long record leaves its idle neighbors, and one that fills its group stays" {
  with_card(() => {
    var script = "put a {"x".repeat(90)}\nput ka old\nput kb old\nput b {"x".repeat(268)}\n"
    for turn in 0..30 { script.add(put_digits("a", turn, 90)) }
    for turn in 0..10 { script.add(put_digits("b", turn, 268)) }
    expect output_of("c apply", input: script) == ""
    expect output_of("c map") == "group 8: 6 6 0 0\ngroup 9: 3 3 3 3\n"

    saving = " 2 swaps, for at most 4 page copies\n"
      + "bystander copies if the recorded writes are repeated: 12 before, 0 after\n"
      + "predicted saving: 8 copies\n"
    expect output_of("c regroup --dry-run") == "would make" + saving
    expect output_of("c regroup") == "made" + saving
  })
}

test "regrouping doesn't split pages that are written together" {
  // Three records of three pages take turns, and each shares a group with one that never changes.
  with_card(() => {
    for key in 0..3 {
      _ = output_of("c apply", input: "put {key} {"x".repeat(250)}\nput k{key} old\n")
    }

    _ = output_of("c checkpoint")
    expect copies_in_turn(one_long_record) == 30
    expect output_of("c regroup").ends_with("30 before, 0 after\npredicted saving: 18 copies\n")
    expect copies_in_turn(one_long_record) == 0
    expect stat("copies saved by regrouping") == 18
  })
}

// This shows a limit of the prediction, which README.md gives.
test "records that always change together can mislead `regroup`, and `stats` shows the loss" {
  // Three sets of three records take turns, and each shares a group with one that never changes.
  with_card(() => {
    _ = output_of("c apply", input: List.filled_by(12, n => "put k{n} old\n").join(""))
    _ = output_of("c checkpoint")
    expect copies_in_turn(three_records) == 30
    expect output_of("c regroup").ends_with("162 before, 39 after\npredicted saving: 98 copies\n")
    expect copies_in_turn(three_records) == 40
    expect stat("copies saved by regrouping") == -27
  })
}

test "if the machine itself fails during a regrouping, no record changes" {
  set_time_limit(120s)
  with_card(() => {
    scatter_hot_records()
    check_all_or_nothing("c regroup", reads: ["c list", "c map"])
  })
}

test "the saving that's reported is what the same checkpoints copy more without regrouping" {
  with_card(() => {
    scatter_hot_records()
    start = card_bytes()
    rewrite_three()
    unmoved = stat("bystander copies")
    expect stat("copies saved by regrouping") == 0

    write_file("c", start)
    _ = output_of("c regroup")
    expect stat("pages moved") == 4 and stat("copies saved by regrouping") == -12
    rewrite_three()
    expect stat("bystander copies had no page moved") == unmoved
    expect stat("copies saved by regrouping") == 68
    expect stat("bystander copies") + stat("pages moved") == unmoved - 68
  })
}

test "a checkpoint that's cut short isn't reported as a loss from regrouping" {
  write_number = each(1..=3)
  with_card(() => {
    fill_journal()
    expect run_command("c --cut-power-at {write_number} checkpoint").exit_code == 3
    expect stat("copies saved by regrouping") == 0
  })
}
