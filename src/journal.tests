import ./card { Card }
import ./fake_card { FakeCard, Harm }

// Uneven groups, of which two are interleaved. An entry has 104 bytes of a one-page group.
fn test_geometry() -> Geometry {
  description =
    "page-size 128\ngroup 0\ngroup 1-2\ngroup 3 5\ngroup 4 6\ngroups 7-10 of 1\ngroup 11-13"
  geometry.parse(description) catch _ { panic("the description is valid") }
}

with Card = FakeCard.new(test_geometry())

fn unread() -> Journal { Journal.new(test_geometry(), 9) }

fn started() -> Journal {
  var journal = unread()
  journal.restart("anchor")
  journal
}

fn recovered() -> List<Text> {
  var journal = unread()
  journal.recover().map(entry => entry.utf8_lossy())
}

test "each entry starts in a group of its own, and anchors take turns" {
  var journal = started()
  long = "x".repeat(232 + 104 + 1)
  journal.append("a")
  journal.append(long)
  journal.append("")
  expect recovered() == ["anchor", "a", long, ""]
  journal.restart("next")
  journal.append("b")
  expect recovered() == ["next", "b"]
  expect Card.written == [1, 2, 3, 4, 5, 6, 0, 2]
}

test "room is counted in whole groups" {
  var journal = started()
  whole = 2 * 232 + 4 * 104 + 360
  expect journal.has_room([whole]) and not journal.has_room([whole + 1])
  expect journal.has_room([1; 7]) and not journal.has_room([1; 8])
  journal.append("a")
  expect not journal.has_room([whole])
  journal.restart("next")
  expect journal.has_room([whole])
}

test "a card with no anchor has no journal" { expect recovered() fails Damage.no_anchor }

test "a lost entry or anchor is reported if a later entry is whole" {
  var journal = started()
  journal.restart("second")
  journal.append("a")
  journal.append("b")
  Card.groups[each(0, 2)][0][24] ^= 1
  expect recovered() fails Damage.entry_lost(2)
}

// Damages these groups, and returns the round and the entries that are left.
fn salvaged_without(groups: [Int]) -> (Int, Text) {
  for group in groups { Card.groups[group][0][24] ^= 1 }
  remains = unread().salvage()
  (remains.round, remains.entries.map(entry => entry.utf8_lossy()).join(" "))
}

// The second round's entries are in groups 2 to 4, and the first's last is still in group 5.
fn write_two_rounds() {
  var journal = started()
  for _ in 0..4 { journal.append("old") }
  journal.restart("second")
  for entry in ["a", "b", "c"] { journal.append(entry) }
}

test "salvage reads up to the first unreadable entry" {
  write_two_rounds()
  (group, kept) = each((2, ""), (3, "a"), (4, "a b"), (5, "a b c"))
  expect salvaged_without([group]) == (2, kept)
}

test "salvage needs no anchor" {
  write_two_rounds()
  expect salvaged_without([0, 1][each(0..=1)..each(1..=2)]) == (2, "a b c")
}

test "an entry after a gap still shows which round is the latest" {
  write_two_rounds()
  expect salvaged_without([0, 2, 3]) == (2, "")
}

test "a blank journal is taken to be in its first round" { expect salvaged_without([]) == (1, "") }

test "two torn entries can't add up to the first" {
  var journal = started()
  journal.append("a" + "x".repeat(104))
  Card.groups[2][1].fill(0)  // Only its first page arrived.
  expect journal.recover().size == 1

  Card.steps_left = each(0..4)
  seed = each(0..30)
  expect journal.append("b" + "x".repeat(104)) fails _
  Card.restart(:by_page, seed)
  expect recovered() == ["anchor"] or recovered() == ["anchor", "b" + "x".repeat(104)]
}

test "a wipe leaves nothing in any group but its header and the anchor" {
  for group in 0..9 { Card.scramble(group) }
  var journal = started()
  journal.append("x".repeat(900))
  journal.restart("second")
  for _ in 0..each(1, 2) { journal.wipe("clean") }

  for group in 0..9 {
    bytes = Card.groups[group].flatten()[header_size..]
    expect bytes.starts_with("clean") and bytes[5..].all(byte => byte == 0)
  }

  expect recovered() == ["clean"] and Card.is_synced()
  journal.append("a")
  expect recovered() == ["clean", "a"]
}

// The second round's anchor is in group 0, and the first round's entries are still there.
fn with_ended_round() -> Journal {
  var journal = started()
  for _ in 0..4 { journal.append("old") }
  journal.restart("second")
  journal
}

test "a wipe writes the last group before the other entries, unless it's wiped already" {
  var journal = with_ended_round()
  Card.written.clear()
  journal.wipe("clean")
  journal.wipe("clean")
  expect Card.written == [1, 0, 8, 2, 3, 4, 5, 6, 7, 1, 0, 2, 3, 4, 5, 6, 7, 8]
}

test "a wiped journal doesn't go back to an old round when its anchors are lost" {
  var journal = with_ended_round()
  journal.wipe("clean")
  Card.scramble(0)
  expect recovered() == List.filled(8, "clean")
  expect salvaged_without([1]).0 == 3
}

type Step = append(u8) | append_long(u8) | restart
data Attempt { step: Step, cut_after: u8?, harm: Harm }

test "cuts lose nothing but the entry being written" (attempts: List<Attempt>, seed: u8) {
  var journal = started(), expected: List<Text> = ["anchor"]
  for number, attempt in attempts {
    entry = match attempt.step {
      :append(size) => "{number}" + "x".repeat(size)
      :append_long(size) => "y".repeat(3 * Int(size)) + "{number}"
      :restart => "anchor {number}"
    }

    restarts = attempt.step is :restart
    if not restarts and not journal.has_room([entry.size]) { continue }
    if_done: List<Text> = if restarts { [entry] } else { expected + [entry] }
    Card.steps_left = attempt.cut_after.map(steps => Int(steps) % 5)
    var was_cut = false
    (if restarts { journal.restart(entry) } else { journal.append(entry) }) catch _ {
      was_cut = true
    }

    Card.restart(attempt.harm, Int(seed) + number)

    found = recovered()
    expect found == if_done or (was_cut and found == expected)
    expected = found
    if was_cut { _ = journal.recover() }
  }
}
