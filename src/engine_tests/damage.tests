// A damaged card is refused, or else opens just as it was after some commit.
import ../card { Card }
import ../fake_card { FakeCard, Harm }
import ../records { open }
import ./helpers { Shape, formatted, put, test_layout }
import ./model { Attempt, Model, StepCount, contents_of, make_attempts }

with Card = FakeCard.new(test_layout().geometry)

test "whatever part of the journal is damaged, a card that opens is as it was after some commit" (
  shape: Shape,
  attempts: List<Attempt>,
  cut_after: StepCount,
  harm: Harm,
) {
  // A checkpoint that's cut short leaves the homes with part of what the journal has.
  ending = Attempt { action: :checkpoint, cut_after, harm }
  var states: List<Model> = [Model()]
  _ = make_attempts(shape, attempts + [ending], records => states.push(contents_of(records)))

  sound = copy Card.groups
  for first in 0..shape.journal_groups {
    Card.groups = sound
    for last in first..shape.journal_groups {
      Card.groups[last][0][0] ^= 1
      found = open(shape.layout()) catch _ { continue }
      expect states.has(contents_of(found))
      expect every place in found.pager.places {
        (place.writes else 0) <= found.pager.totals.writes.rounds
      }
    }
  }
}

test "a change to any one byte of the card is reported, or else alters no record" {
  var records = formatted(test_layout())
  records.commit([put("a", 200), put("b", 9), put("c", 9)])
  records.checkpoint()
  records.commit([put("b", 5)])
  before_last = contents_of(records)
  records.commit([put("c", 5)])
  latest = contents_of(records)

  group = each(0..11)
  for at in 0..4 * 128 {
    Card.groups[group][at / 128][at % 128] ^= 4
    found: Model? = contents_of(open(test_layout())) catch _ { none }

    // Damage to the last entry, which is in group 3, looks like a power cut.
    expect found is none or found == latest or (group == 3 and found == before_last)
    Card.groups[group][at / 128][at % 128] ^= 4
  }
}
