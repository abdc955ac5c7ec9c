import ./card { Card }
import ./fake_card { FakeCard }
import ./geometry

// Groups 0 to 7 are the journal. Pages 0 to 3 live in group 8, 4 to 7 in group 9, and so on.
fn test_layout() -> Layout {
  Layout.new(geometry.parse("page-size 128\ngroups 0-55 of 4"), 8) catch _ { panic("it's valid") }
}

with Card = FakeCard.new(test_layout().geometry)

fn reopen() -> Pager {
  open(test_layout(), _ => {})
}

fn Pager.put(edit self, numbers: [Int], text: Str) {
  @commit(Map.of(numbers, number => (number, some(copy text.bytes))))
}

fn Pager.text(self, number: Int) -> Text { @read(number).contents?.utf8_lossy() else "free" }

// Pages 0 to 2 are at home, page 3 is free, and the journal has a change to page 1.
fn with_one_change() -> Pager {
  format(test_layout())
  var pager = reopen()
  pager.put([0, 1, 2], "old")
  pager.checkpoint()
  pager.put([1], "new")
  Card.written.clear()
  pager
}

fn first_group() -> List<Text> {
  pager = reopen()
  [0, 1, 2, 3].map(number => pager.text(number))
}

test "a checkpoint journals the bystanders, writes home, and then drops the journal" {
  var pager = with_one_change()
  expect first_group() == ["old", "new", "old", "free"]
  pager.checkpoint()
  expect Card.written == [3, 8, 1]
  expect reopen().totals.commits == 2 and reopen().totals.bystander_copies == 2
  expect first_group() == ["old", "new", "old", "free"]
}

test "bystanders survive the scrambling of their group, again and again" {
  var pager = with_one_change()
  Card.steps_left = 2
  expect pager.checkpoint() fails card.Fault.power_cut(8)
  Card.restart(:scramble_all)
  expect first_group() == ["old", "new", "old", "free"]

  pager = reopen()
  Card.steps_left = 0
  expect pager.checkpoint() fails card.Fault.power_cut(8)
  Card.restart(:scramble_all)
  pager = reopen()
  pager.put([5], "later")
  pager.checkpoint()
  expect first_group() == ["old", "new", "old", "free"]
  expect reopen().totals.bystander_copies == 2
}

test "a checkpoint that was cut is finished by the next commit, and counted once" {
  var pager = with_one_change()
  Card.steps_left = 2
  expect pager.checkpoint() fails card.Fault.power_cut(8)
  Card.restart(:scramble_all)

  pager = reopen()
  pager.put([0], "later")
  expect page.from_image(card.read(8, 2, 1), Slot { group: 8, index: 2 }) == pager.read(2)
  pager.checkpoint()
  expect pager.totals.bystander_copies == 4 and pager.totals.copies_if_unmoved == 4
}

test "a page's write count is the rounds in which it was rewritten, and it lasts" {
  var pager = with_one_change()
  pager.put([1, 2, 3], "again")
  pager.checkpoint()
  pager.put([1], "and again")
  pager.commit(Map.of_pairs([(2, none)]))
  pager.checkpoint()
  pager.put([4], "only new")
  for each_pager in [pager, reopen()] {
    expect each_pager.places[..6].map(place => place.writes) == [0, 2, none, 0, 0, none]
    expect each_pager.totals.writes.rounds == 2
  }
}

test "a commit that changes nothing writes nothing" {
  var pager = with_one_change()
  pager.put([0, 2], "old")
  pager.commit(Map.of_pairs([(3, none)]))
  expect Card.written.is_empty()
}

test "a commit that the journal can't hold with its bystanders is refused" {
  var pager = with_one_change()
  expect pager.put([0, 4, 8, 12, 16, 20], "x".repeat(90)) fails TooLarge {}
  expect first_group() == ["old", "new", "old", "free"]
  pager.put([0, 4, 8, 12, 16, 20][..pager.layout.sure_pages], "x".repeat(90))
}

test "damage that no power cut explains is reported" {
  var pager = with_one_change()
  Card.groups[8][2][20] ^= 1
  expect reopen() fails Damage.scrambled_page(Slot { group: 8, index: 2 })
  expect pager.read(2) fails Damage.scrambled_page(_)
  expect pager.checkpoint() fails Damage.scrambled_page(_)

  slot = Slot { group: 8, index: 2 }
  Card.groups[8][2] = Page { number: each(0, 24) }.image(slot, 128)
  expect reopen() fails Damage.misnumbered_page(slot)
}

test "an entry that makes no sense is reported" {
  var pager = with_one_change()
  outside = Map.of_pairs([(Slot { group: 2, index: 0 }, Page { number: 0 })])
  pager.journal.append(each(Entry { totals: Totals {}, pages: outside }.encode(), copy "?".bytes))
  expect reopen() fails Damage.bad_entry
}
