// A wipe leaves just the records and their counts, wherever its power is cut.
import ../card { Card }
import ../entry
import ../fake_card { FakeCard, Harm }
import ../records { Records, open }
import ./helpers { Shape, cut_at_each_step, filled, put, test_layout }
import ./model { Attempt, contents_of, expect_kept_without_anchors, make_attempts, take_step }

with Card = FakeCard.new(test_layout().geometry)

// Whether every byte of the card is a current page, the totals, a header or zero.
fn Records.has_clean_card(self) -> Bool {
  totals = entry.Entry { totals: @pager.totals }.encode()
  for group in 0..@pager.layout.journal_groups {
    rest = Card.groups[group].flatten()[24..].strip_prefix(totals) else return false
    if rest.any(byte => byte != 0) { return false }
  }

  for number, place in @pager.places {
    contents = @pager.read(number).contents else []
    rest =
      Card.groups[place.slot.group][place.slot.index][32..].strip_prefix(contents) else return false
    if rest.any(byte => byte != 0) { return false }
  }

  true
}

// Cuts a wipe's power after this many writes and syncs, and checks that no record or count changed.
// Returns whether it was cut.
fn wipe_with_cut(edit records: Records, cut_after: Int, harm: Harm) -> Bool {
  var model = contents_of(records)
  (places, commits) = (copy records.pager.places, records.pager.totals.commits)
  Card.steps_left = cut_after
  was_cut = take_step(edit records, edit model, :wipe, harm, cut_after)
  Card.steps_left = none
  expect records.pager.places == places and records.pager.totals.commits == commits
  expect was_cut or records.has_clean_card()
  expect_kept_without_anchors(records.pager.layout, model)
  was_cut
}

test "after any changes, moves and cuts, a wipe leaves the records, their counts and nothing else" (
  shape: Shape,
  attempts: List<Attempt>,
) {
  var records = make_attempts(shape, attempts, _ => {})
  (model, places, totals) = (contents_of(records), copy records.pager.places, records.pager.totals)
  records.wipe()
  Card.restart(:scramble_all)

  wiped = open(shape.layout())
  expect contents_of(wiped) == model and wiped.pager.places == places and wiped.has_clean_card()
  now = wiped.pager.totals
  expect (now.commits, now.writes, now.moved_pages)
    == (totals.commits, totals.writes, totals.moved_pages)
  expect now.bystander_copies >= totals.bystander_copies
  expect now.copies_if_unmoved >= totals.copies_if_unmoved
}

test "cuts at any writes or syncs of two wipes lose nothing, even if the anchors are damaged too" {
  layout = each(Shape.all).layout()
  harm = each(Harm.all)

  // The journal is as full as commits can make it.
  var records = filled(layout, [2, 1, 1]), start = copy Card.groups
  for size in 0..100 {
    Card.written.clear()
    records.commit([put("0", size)])
    if Card.written.any(group => group < 2) { break }
    start = Card.groups
  }

  cut_at_each_step(first_cut => {
    Card.groups = start
    records = open(layout)
    was_cut = wipe_with_cut(edit records, first_cut, harm)
    between = copy Card.groups
    cut_at_each_step(second_cut => {
      Card.groups = between
      records = open(layout)
      wipe_with_cut(edit records, second_cut, harm)
    })

    expect records.has_clean_card()
    was_cut
  })
}

test "after wipes that are cut or finished, damage to the anchors alone loses nothing" (
  shape: Shape,
  attempts: List<Attempt>,
  cuts: List<(u8, Harm)>,
) {
  commit = Attempt { action: :commit([(0, 190)]), cut_after: none, harm: :keep_all }
  var records = make_attempts(shape, attempts + [commit], _ => {})
  for (cut_after, harm) in cuts { _ = wipe_with_cut(edit records, cut_after % 32, harm) }
}
