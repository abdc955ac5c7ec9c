// Write counts follow the records' changes, and predictions follow the counts and come true.
import random
import ../card { Card }
import ../fake_card { FakeCard }
import ../forecast
import ../geometry
import ../layout { Layout }
import ../records { Change, Records, key_in, page_numbers }
import ./helpers { Shape, filled, test_layout }
import ./model { Action, Attempt, KeyNumber, make_attempts }

with Card = FakeCard.new(test_layout().geometry)

data Counted { contents: List<u8>?, writes: Size? }

// Each page in use, by its record's key and its position in that record.
fn Records.counted_pages(self) -> Map<(Text, Int), Counted> {
  var pages = Map<(Text, Int), Counted>()
  for key in @keys() {
    for position, number in page_numbers(self, key) {
      pages[(key, position)] = Counted {
        contents: @pager.read(number).contents,
        writes: @pager.places[number].writes,
      }
    }
  }

  pages
}

test "a page's write count goes up only when its own record rewrites it" (
  shape: Shape,
  attempts: List<Attempt>,
) {
  var earlier = Map<(Text, Int), Counted>(), was_all_home = true
  _ = make_attempts(shape, attempts, records => {
    pages = records.counted_pages()
    for piece, now in pages {
      if earlier.get(piece) is some(Counted { contents, writes: some(writes) }) {
        if contents == now.contents {
          expect now.writes == writes
        } else {
          // It may have been counted in this round already.
          expect now.writes == writes + 1 or (now.writes == writes and not was_all_home)
        }
      } else {
        expect now.writes == 0
      }
    }

    earlier = pages
    was_all_home = records.pager.journaled_count() == 0
  })
}

// The key and the write count of each page in use, by group, as the pages themselves have them.
fn Records.counts_by_group(self) -> Map<Int, List<(Text, Int)>> {
  var groups = Map<Int, List<(Text, Int)>>()
  for number, place in @pager.places {
    found = @pager.read(number)
    contents = found.contents else continue
    groups.get_or_insert(place.slot.group, []).push((key_in(contents), found.writes.rounds))
  }

  groups
}

// README.md's rule for a group's copies, as an exact numerator and denominator.
fn copies_by_rule(pages: [(Text, Int)], rounds: Int) -> (Int, Int) {
  if rounds == 0 { return (0, 1) }
  var unwritten = 1, whole = 1
  for _, of_record in pages.group_by(((key, _)) => key) {
    unwritten *= rounds - (of_record.map(((_, count)) => count).max() else 0)
    whole *= rounds
  }

  (pages.sum(((_, count)) => rounds * (whole - unwritten) - count * whole), whole)
}

test "each group's prediction follows the rule, through any changes, moves and cuts" (
  shape: Shape,
  attempts: List<Attempt>,
) {
  // Two long records are rewritten first, which generated attempts seldom do.
  start = [0, 1, 0, 1, 0]
    .flat_map(key => [Action.commit([(key, 190 - 60 * key)]), :checkpoint])
    .map(action => Attempt { action, cut_after: none, harm: :keep_all })
  _ = make_attempts(shape, start + attempts, records => {
    now = records.forecast()
    for group, pages in records.counts_by_group() {
      (exact, whole) = copies_by_rule(pages, records.pager.totals.writes.rounds)
      predicted = forecast.group_copies(now.counts[group], now.rounds)
      expect 2 * (predicted * whole - exact).abs() <= whole
    }
  })
}

// Rewrites every page of these records in one round, and returns its bystander copies.
fn Records.rewrite(edit self, keys: [Text]) -> Int {
  before = @pager.totals.bystander_copies
  @commit(keys.map(key => {
    value = @get(key) else panic("the record exists")
    Change { key, value: value.map(byte => byte +% 1) }
  }))

  @checkpoint()
  @pager.totals.bystander_copies - before
}

// Rewrites the first of these records in each of 16 rounds, and the others in every combination.
fn Records.rewrite_independently(edit self, keys: [Text]) -> Int {
  var copies = 0
  for round in 0..16 {
    var chosen = copy keys[..1]
    for bit, key in keys[1..] {
      if ((round >> bit) & 1) == 1 { chosen.push(key) }
    }

    copies += @rewrite(chosen)
  }

  copies
}

type Length = Int where 1 <= it <= 4

test "if records change independently, the copies before and after are just as predicted" (
  lengths: [Length; 8],
  busy: [KeyNumber; 4],
) {
  layout = Layout.new(geometry.parse("page-size 128\ngroups 0-119 of 4"), 20)
  var records = filled(layout, lengths)
  keys = Set.of(busy.map(key => "{key}")).keys()
  before = records.rewrite_independently(keys)
  plan = records.regroup()
  after = records.rewrite_independently(keys)
  expect (before, after) == (plan.copies_before, plan.copies_after)
  expect after + plan.cost <= before
}

test "long records are gathered, and really save about what's predicted" {
  (visitors, percent_saved) = each((4, 50), (18, 80))
  layout = Layout.new(geometry.parse("page-size 128\ngroups 0-1023 of 8"), 32)
  var records = filled(layout, List.filled(150, 4)), rng = random.new(1)
  var regulars = List.filled_by(20, n => "{7 * n}")
  rounds = List.filled_by(60, _ => {
    rng.shuffle(edit regulars)
    copy regulars[..visitors]
  })

  var if_left = 0, if_moved = 0
  for keys in rounds { if_left += records.rewrite(keys) }
  plan = records.regroup()
  for keys in rounds { if_moved += records.rewrite(keys) }

  saving = if_left - if_moved - plan.cost
  expect 100 * saving >= percent_saved * if_left
  expect (plan.copies_before - plan.copies_after - plan.cost - saving).abs() <= saving / 10
}
