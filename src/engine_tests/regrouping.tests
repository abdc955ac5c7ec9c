// Moving pages changes no record, wherever the power is cut, and never overfills the journal.
import ../card { Card }
import ../fake_card { FakeCard, Harm }
import ../geometry
import ../layout { Layout }
import ../records { Change, Records }
import ./helpers {
  GroupSize, PageCount, Shape, cut_at_each_step, filled, formatted, layout_of, piece_size, put,
  test_layout,
}
import ./model { Model, Step, frequent_rewrites, take_step }

with Card = FakeCard.new(test_layout().geometry)

fn full_record(key: Str, pages: Int, turn: Int) -> Step {
  :commit([Change { key, value: List.filled(pages * piece_size(), u8(turn)) }])
}

// Puts a record of the largest size between idle ones, and rewrites it in each of twelve rounds.
fn with_largest_record_busy(layout: Layout, idle_before: Int) -> (Records, Model) {
  var steps = List.filled_by(idle_before, key => full_record("{key}", 1, 0))
  steps.append([full_record("a", layout.sure_pages, 0), full_record("z", 1, 0)])
  for turn in 1..=12 {
    steps.append([:checkpoint, full_record("a", layout.sure_pages, turn)])
  }

  var records = filled(layout, []), model = Model()
  for step in steps { _ = take_step(edit records, edit model, step, :keep_all, 0) }
  (records, model)
}

test "a cut at any write or sync of a regrouping changes no record, and predicts no more copies" {
  shape = each(Shape.even, :uneven)
  harm = each(Harm.all)
  cut_at_each_step(cut_after => {
    var records = formatted(shape.layout()), model = Model()
    for key in 0..16 {
      _ = take_step(edit records, edit model, :commit([put("{key}", 9)]), harm, 0)
    }

    for step in frequent_rewrites(["1", "5", "10", "14"]) {
      _ = take_step(edit records, edit model, step, harm, 0)
    }

    before = records.forecast().copies

    Card.steps_left = cut_after
    was_cut = take_step(edit records, edit model, :regroup, harm, cut_after)
    expect records.forecast().copies <= before
    Card.steps_left = none
    _ = take_step(edit records, edit model, :checkpoint, harm, 0)
    expect was_cut or records.forecast().copies < before / 2
    was_cut
  })
}

test "a busy record of the largest size is gathered, and survives a cut at any write or sync" {
  harm = each(Harm.all)
  layout = Layout.new(geometry.parse("page-size 128\ngroups 0-79 of 8"), 8)
  cut_at_each_step(cut_after => {
    var (records, model) = with_largest_record_busy(layout, 2)
    before = records.forecast().copies
    expect before > 0
    Card.steps_left = cut_after
    was_cut = take_step(edit records, edit model, :regroup, harm, cut_after)
    expect records.forecast().copies == 0 or (was_cut and records.forecast().copies == before)
    was_cut
  })
}

test "a record stays if the journal can't take its whole move" {
  layout = layout_of([1, 1, 2, 1, 4, 1, 2, 3], [5, 2, 3, 1, 1, 1, 1, 1])
  var (records, _) = with_largest_record_busy(layout, 4)
  expect records.regroup().steps.all(step => step.size <= layout.sure_pages / 2)
}

test "moving the largest record never overfills the journal, whatever the groups' sizes" (
  journal_sizes: [GroupSize; 8],
  home_sizes: [GroupSize; 8],
  idle_before: PageCount,
) {
  chosen = layout_of(journal_sizes, home_sizes) catch :journal_too_small(_) { return }
  var (records, model) = with_largest_record_busy(chosen, idle_before)
  _ = take_step(edit records, edit model, :regroup, :keep_all, 0)
}
