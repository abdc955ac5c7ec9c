// A plain Map of the records, and the steps that compare the engine with it while the power is cut.
import ../card { Card }
import ../fake_card { FakeCard, Harm }
import ../layout { Layout }
import ../pager
import ../records { Change, Findings, Records, Refusal, examine, open }
import ./helpers { Shape, formatted, put, test_layout }

with Card = FakeCard.new(test_layout().geometry)

pub type Model = Map<Text, List<u8>>

pub fn contents_of(records: Records) -> Model {
  Map.of(records.keys(), key => (key, records.get(key) else panic("a listed key has a value")))
}

pub fn whole_in(found: Findings) -> Model {
  Map.of(found.whole, record => (record.key, record.value))
}

fn changed(take model: Model, changes: [Change]) -> Model {
  for change in changes {
    if change.value is some(value) {
      model[change.key] = value
    } else {
      model.swap_remove(change.key)
    }
  }

  model
}

// Each page has 128 bytes, and spends 38 of them and a copy of the key.
pub fn pages_for(model: Model) -> Int {
  model.map((key, value) => max(value.size.ceil_div(128 - 38 - key.size), 1)).sum()
}

pub type Step = commit(List<Change>) | checkpoint | regroup | wipe

// Takes a step, in which the power may be cut. If it is, this harms the card and opens it again.
// Either way, it checks the records against the model, and returns whether there was a cut.
pub fn take_step(
  edit records: Records,
  edit model: Model,
  step: Step,
  harm: Harm,
  seed: Int,
) -> Bool {
  if_done = if step is :commit(changes) { changed(model, changes) } else { model }
  {
    match step {
      :commit(changes) => records.commit(changes)
      :checkpoint => records.checkpoint()
      :wipe => records.wipe()
      :regroup => {
        plan = records.regroup()
        expect records.forecast().copies == plan.copies_after
      }
    }

    model = if_done
    expect Card.is_synced()
  } catch e {
    match e {
      card.Fault(_) => {
        Card.restart(harm, seed)
        records = open(records.pager.layout)
        expect contents_of(records) == model or contents_of(records) == if_done
        model = contents_of(records)
        return true
      }
      Refusal(:card_full) => expect pages_for(if_done) > records.pager.places.size
      pager.TooLarge(_) => expect step is :commit(changes) and changes.size > 1
      else => panic("only a power cut or a lack of room may stop a step")
    }
  }

  expect contents_of(records) == model and contents_of(open(records.pager.layout)) == model
  expect records.free_page_count() == records.pager.places.size - pages_for(model)
  false
}

// Rewrites these records in each of eight rounds, which makes them worth regrouping.
pub fn frequent_rewrites(keys: [Text]) -> List<Step> {
  var steps = List<Step>()
  for turn in 0..8 {
    steps.append([:commit(keys.map(key => put(key, turn))), :checkpoint])
  }

  steps
}

pub type KeyNumber = Int where 0 <= it < 8
pub type ValueSize = Int where 0 <= it <= 190
pub type StepCount = Int where 0 <= it < 10

pub type Action =
  | commit(List<(KeyNumber, ValueSize?)>)
  | checkpoint
  | rewrite_often(KeyNumber, KeyNumber)
  | regroup
  | wipe

pub data Attempt { action: Action, cut_after: StepCount?, harm: Harm }

// Gives these records values of these sizes, which differ from turn to turn, or else deletes them.
pub fn changes_for(sizes: [(KeyNumber, ValueSize?)], turn: Int) -> List<Change> {
  sizes.map(((key, size)) => {
    Change { key: "{key}", value: size.map(n => List.filled(n, u8.wrap(turn))) }
  })
}

// The steps that lead up to an action, with no cut, and then the action's own.
fn Action.steps(self, turn: Int) -> (List<Step>, Step) {
  match self {
    :commit(sizes) => ([], :commit(changes_for(sizes, turn)))
    :checkpoint => ([], :checkpoint)
    :regroup => ([], :regroup)
    :wipe => ([], :wipe)
    :rewrite_often(first, second) => (frequent_rewrites(["{first}", "{second}"]), :regroup)
  }
}

// Makes the attempts on a new card of eight records, and passes the records to `visit` after every
// step.
pub fn make_attempts(shape: Shape, attempts: [Attempt], visit: fn(Records)) -> Records {
  var records = formatted(shape.layout()), model = Model()
  for key in 0..8 {
    _ = take_step(edit records, edit model, :commit([put("{key}", 9)]), :keep_all, 0)
    visit(records)
  }

  for turn, attempt in attempts {
    (earlier, last) = attempt.action.steps(turn)
    for at, step in earlier + [last] {
      Card.steps_left = if at == earlier.size { attempt.cut_after } else { none }
      _ = take_step(edit records, edit model, step, attempt.harm, turn)
      visit(records)
    }
  }

  Card.steps_left = none
  records
}

// Checks that damage to either anchor, or to both, would cost none of these records.
pub fn expect_kept_without_anchors(layout: Layout, latest: Model) {
  sound = copy Card.groups
  for (first, last) in [(0, 0), (1, 1), (0, 1)] {
    for group in first..=last { Card.scramble(group) }
    found = examine(layout)
    expect whole_in(found) == latest and found.losses.unreadable.sum() == 0
    Card.groups = sound
  }
}
