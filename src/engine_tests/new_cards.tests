// A card that's made with records, as a copy is.
import ../card { Card }
import ../entry
import ../fake_card { FakeCard, Harm }
import ../pager
import ../records { Record, Unfit, examine, open, pack, page_numbers }
import ./helpers { Shape, cut_at_each_step, piece_size, record, test_layout }
import ./model { Step, ValueSize, contents_of, frequent_rewrites, pages_for, take_step }

with Card = FakeCard.new(test_layout().geometry)

test "packing names the first record that doesn't fit" {
  (layout, largest) = (test_layout(), 4 * piece_size())
  full = [record("a", largest), record("b", largest), record("c", largest)]
  expect pack(layout, full).size == 12
  expect pack(layout, full[..] + [record("d", 0), record("e", largest + 1)]) fails Unfit {
    key: "d",
    refusal: :card_full,
  }

  expect pack(layout, [
    record("a", 0),
    record("b", largest + 1),
    record("c", largest + 1),
  ]) fails Unfit { key: "b", refusal: :value_too_long(_) }
  expect pack(layout, [record("k".repeat(90), 0)]) fails Unfit { refusal: :key_too_long(89), .. }
}

test "a card that's made with records has them in its first pages, and no history" (
  shape: Shape,
  values: [(ValueSize, u8); 8],
) {
  layout = shape.layout()
  given = List.filled_by(8, key => {
    Record { key: "{key}", value: List.filled(values[key].0, values[key].1) }
  })

  Card.replace_with(layout.geometry)
  pager.format(layout, pack(layout, given))
  var records = open(layout), model = contents_of(records)
  expect examine(layout).whole == given and Card.is_synced()
  expect records.keys().flat_map(key => page_numbers(records, key))
    == List.filled_by(pages_for(model), number => number)
  expect records.pager.totals == entry.Totals {} and records.pager.journaled_count() == 0
  expect records.pager.places.all(place => (place.writes else 0) == 0)

  // Its pages are from no round, so they outlast the whole journal.
  made = copy Card.groups
  for group in 0..shape.journal_groups { Card.scramble(group) }
  expect examine(layout).whole == given

  Card.groups = made
  for step in frequent_rewrites(["1", "6"]) + [Step.regroup] {
    _ = take_step(edit records, edit model, step, :keep_all, 0)
  }
}

test "a card that's cut while it's made is sound only if it's finished, and has no short record" {
  harm = each(Harm.all)
  layout = Shape.even.layout()
  given = [record("a", 1), record("b", 4 * piece_size()), record("c", 300), record("d", 0)]
  cut_at_each_step(cut_after => {
    Card.replace_with(layout.geometry)
    Card.steps_left = cut_after
    var was_cut = false
    pager.format(layout, pack(layout, given)) catch card.Fault(_) { was_cut = true }
    Card.restart(harm, cut_after)

    found = examine(layout)
    expect found.whole.all(kept => given.has(kept))
    expect if found.is_sound { found.whole == given } else { was_cut }
    was_cut
  })
}
