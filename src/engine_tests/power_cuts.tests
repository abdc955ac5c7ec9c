// No committed record is lost or half changed, wherever the power is cut.
import ../card { Card }
import ../fake_card { FakeCard, Harm }
import ../records { Change }
import ./helpers {
  GroupSize, PageCount, Shape, cut_at_each_step, delete, formatted, layout_of, piece_size, put,
  test_layout,
}
import ./model { Attempt, KeyNumber, Model, Step, StepCount, make_attempts, take_step }

with Card = FakeCard.new(test_layout().geometry)

test "a cut at any write or sync of a long run loses no committed record" {
  shape = each(Shape.all)
  harm = each(Harm.all)
  var steps = List<Step>()
  for turn in 0..14 {
    steps.push(:commit([put("{turn % 9}", 13 * turn), put("last", turn)]))
    if turn % 5 == 4 { steps.push(:commit([delete("{turn % 3}")])) }
  }

  cut_at_each_step(cut_after => {
    var records = formatted(shape.layout()), model = Model(), was_cut = false
    Card.steps_left = cut_after
    for step in steps {
      was_cut |= take_step(edit records, edit model, step, harm, cut_after)
    }

    expect model.size >= 7

    // No page has moved, so the two ways of counting bystanders have to agree, despite the cut.
    Card.steps_left = none
    records.checkpoint()
    expect records.pager.totals.copies_if_unmoved == records.pager.totals.bystander_copies
    was_cut
  })
}

test "records match a Map through any changes and cuts" (shape: Shape, attempts: List<Attempt>) {
  var records = make_attempts(shape, attempts, _ => {})
  records.checkpoint()
  totals = records.pager.totals
  expect totals.moved_pages > 0 or totals.copies_if_unmoved == totals.bystander_copies
}

// Gives a record full pages, or deletes it if there are none.
data Filling { key: KeyNumber, pages: PageCount, cut_after: StepCount?, harm: Harm, regroups: Bool }

test "the largest records can be replaced through cuts, whatever the groups' sizes" (
  journal_sizes: [GroupSize; 8],
  home_sizes: [GroupSize; 8],
  fillings: List<Filling>,
) {
  chosen = layout_of(journal_sizes, home_sizes) catch :journal_too_small(_) { return }
  var records = formatted(chosen), model = Model()
  for turn, filling in fillings {
    size = min(filling.pages, chosen.sure_pages) * piece_size()
    value: List<u8>? = if size == 0 { none } else { List.filled(size, u8.wrap(turn)) }
    Card.steps_left = filling.cut_after
    step = Step.commit([Change { key: "{filling.key}", value }])
    _ = take_step(edit records, edit model, step, filling.harm, turn)
    if filling.regroups {
      _ = take_step(edit records, edit model, :regroup, filling.harm, turn)
    }
  }
}
