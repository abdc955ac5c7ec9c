// Which records are whole on a damaged card, and that they're all from one commit.
import random
import ../card { Card }
import ../fake_card { FakeCard, Harm }
import ../pager
import ../records { Findings, examine, page_numbers }
import ./helpers { Shape, piece_size, put, test_layout }
import ./model {
  Attempt, KeyNumber, Model, StepCount, ValueSize, changes_for, contents_of,
  expect_kept_without_anchors, frequent_rewrites, make_attempts, take_step, whole_in,
}

with Card = FakeCard.new(test_layout().geometry)

// Whether the card had every one of these records at this moment, and with no page unreadable, no
// others.
fn Findings.could_be_from(self, contents: Model) -> Bool {
  if @losses.unreadable.sum() == 0 { return @broken.is_empty() and whole_in(self) == contents }
  @whole.all(record => contents.get(record.key) == record.value)
    and @broken.all(key => contents.has(key))
}

data Ending { regroups: Bool, cut_after: StepCount, harm: Harm }

// Makes the attempts, and then cuts the power in a regrouping or a checkpoint. Returns the records
// as they were after each step.
fn history_ending_in_cut(shape: Shape, attempts: [Attempt], ending: Ending) -> List<Model> {
  var states: List<Model> = [Model()]
  var records = make_attempts(shape, attempts, records => states.push(contents_of(records)))
  if ending.regroups {
    var model = contents_of(records)
    for step in frequent_rewrites(["1", "6"]) {
      _ = take_step(edit records, edit model, step, :keep_all, 0)
      states.push(model)
    }
  }

  Card.steps_left = ending.cut_after
  (if ending.regroups { _ = records.regroup() } else { records.checkpoint() }) catch _ {}
  Card.restart(ending.harm, attempts.size)
  states
}

test "whatever groups are scrambled, the whole records are all from one commit" (
  shape: Shape,
  attempts: List<Attempt>,
  ending: Ending,
  seed: u8,
) {
  states = history_ending_in_cut(shape, attempts, ending)
  layout = shape.layout()
  sound = copy Card.groups
  var rng = random.new(seed)
  for trial in 0..40 {
    Card.groups = sound
    for group in 0..layout.group_count() {
      odds = if layout.is_home(group) { trial % 2 } else { 1 + trial / 5 }
      if rng.below(8) < odds { Card.scramble(group) }
    }

    found = examine(layout)
    expect states.any(contents => found.could_be_from(contents))

    // A card that's refused is always given a reason.
    has_reason = found.losses.is_journal_damaged or found.losses.unreadable.sum() > 0
    expect has_reason == not found.is_sound
  }
}

test "a regrouping that's cut anywhere, and then lost from the journal, drops no record unnoticed" {
  ending = Ending { regroups: true, cut_after: each(0..10), harm: each(Harm.all) }
  lengthen = Attempt { action: :commit([(0, none), (7, 100)]), cut_after: none, harm: :keep_all }
  states = history_ending_in_cut(:even, [lengthen], ending)
  for group in 2..8 {
    Card.scramble(group)
    found = examine(Shape.even.layout())
    expect states.any(contents => found.could_be_from(contents))
  }
}

test "damage to the anchors alone loses nothing, unless a round's first entry was cut short" (
  shape: Shape,
  attempts: List<Attempt>,
  cut_after: StepCount?,
  harm: Harm,
) {
  commit = Attempt { action: :commit([(0, 190)]), cut_after: none, harm }
  ending = Attempt { action: :checkpoint, cut_after, harm }
  records = make_attempts(shape, attempts + [commit, ending], _ => {})
  expect_kept_without_anchors(shape.layout(), contents_of(records))
}

test "a damaged entry drops its own commit and the later ones, and no more" (
  shape: Shape,
  attempts: List<Attempt>,
  sizes: List<(KeyNumber, ValueSize?)>,
) {
  var records = make_attempts(shape, attempts, _ => {})
  records.checkpoint()

  // For each group that the round has filled, the records as they were before it was written.
  var before = Map<Int, Model>()
  for turn, size in sizes {
    (earlier, groups) = (contents_of(records), copy Card.groups)
    Card.written.clear()
    records.commit(changes_for([size], turn))

    // A new anchor means that the journal was full, so that commit is undone.
    if Card.written.any(group => group < 2) {
      Card.groups = groups
      break
    }

    for group in Card.written { before[group] = earlier }
  }

  sound = copy Card.groups
  for group, earlier in before {
    Card.groups = sound
    Card.scramble(group)
    found = examine(shape.layout())
    expect whole_in(found) == earlier and found.losses.unreadable.sum() == 0
  }
}

test "scrambled homes cost just the records that miss a page, or whose last page is full" (
  shape: Shape,
  attempts: List<Attempt>,
  bad_homes: List<u8>,
) {
  var records = make_attempts(shape, attempts, _ => {})
  records.commit([put("3", piece_size() * each(1, 2))])
  (layout, latest) = (shape.layout(), contents_of(records))
  for home in bad_homes.first_items(3) {
    Card.scramble(layout.journal_groups + home % (layout.group_count() - layout.journal_groups))
  }

  // The pager that's still open says which pages can be read.
  var unreadable = List.filled(layout.group_count(), 0), missing = Set<Int>()
  for number, place in records.pager.places {
    _ = records.pager.read(number) catch pager.Damage(_) {
      unreadable[place.slot.group] += 1
      missing.add(number)
      continue
    }
  }

  var whole = Model(), broken = List<Text>()
  for key in records.keys() {
    (numbers, size) = (page_numbers(records, key), latest[key].size)
    ends_full = size > 0 and size % (128 - 38 - key.size) == 0
    if numbers.all(number => missing.has(number)) { continue }
    if numbers.any(number => missing.has(number)) or (ends_full and not missing.is_empty()) {
      broken.push(key)
    } else {
      whole[key] = latest[key]
    }
  }

  found = examine(layout)
  expect whole_in(found) == whole and found.broken == broken
  expect found.is_sound == missing.is_empty() and not found.losses.is_journal_damaged
  expect found.is_sound or found.losses.unreadable == unreadable
}
