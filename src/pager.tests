import ./card { Card }
import ./fake_card { FakeCard, Harm }
import ./forecast { Swap }
import ./geometry

// Groups 0 to 7 are the journal. Pages 0 to 3 live in group 8, 4 to 7 in group 9, and so on.
fn test_layout() -> Layout {
  Layout.new(geometry.parse("page-size 128\ngroups 0-55 of 4"), 8) catch _ { panic("it's valid") }
}

with Card = FakeCard.new(test_layout().geometry)

fn reopen() -> Pager {
  open(test_layout(), _ => {})
}

fn Pager.put(edit self, numbers: [Int], text: Str) {
  @commit(Map.of(numbers, number => (number, some(copy text.bytes))))
}

fn Pager.text(self, number: Int) -> Text { @read(number).contents?.utf8_lossy() else "free" }

// Pages 0 to 2 are at home, page 3 is free, and the journal has a change to page 1.
fn with_one_change() -> Pager {
  format(test_layout())
  var pager = reopen()
  pager.put([0, 1, 2], "old")
  pager.checkpoint()
  pager.put([1], "new")
  Card.written.clear()
  pager
}

fn first_group() -> List<Text> {
  pager = reopen()
  [0, 1, 2, 3].map(number => pager.text(number))
}

test "a checkpoint journals the bystanders, writes home, and then drops the journal" {
  var pager = with_one_change()
  expect first_group() == ["old", "new", "old", "free"]
  pager.checkpoint()
  expect Card.written == [3, 8, 1]
  expect reopen().totals.commits == 2 and reopen().totals.bystander_copies == 2
  expect first_group() == ["old", "new", "old", "free"]
}

test "bystanders survive the scrambling of their group, again and again" {
  var pager = with_one_change()
  Card.steps_left = 2
  expect pager.checkpoint() fails card.Fault.power_cut(8)
  Card.restart(:scramble_all)
  expect first_group() == ["old", "new", "old", "free"]

  pager = reopen()
  Card.steps_left = 0
  expect pager.checkpoint() fails card.Fault.power_cut(8)
  Card.restart(:scramble_all)
  pager = reopen()
  pager.put([5], "later")
  pager.checkpoint()
  expect first_group() == ["old", "new", "old", "free"]
  expect reopen().totals.bystander_copies == 2
}

test "a checkpoint that was cut is finished by the next commit, and counted once" {
  var pager = with_one_change()
  Card.steps_left = 2
  expect pager.checkpoint() fails card.Fault.power_cut(8)
  Card.restart(:scramble_all)

  pager = reopen()
  pager.put([0], "later")
  expect page.from_image(card.read(8, 2, 1), Slot { group: 8, index: 2 }) == pager.read(2)
  pager.checkpoint()
  expect pager.totals.bystander_copies == 4 and pager.totals.copies_if_unmoved == 4
}

test "a page's write count is the rounds in which it was rewritten, and it lasts" {
  var pager = with_one_change()
  pager.put([1, 2, 3], "again")
  pager.checkpoint()
  pager.put([1], "and again")
  pager.commit(Map.of_pairs([(2, none)]))
  pager.checkpoint()
  pager.put([4], "only new")
  for each_pager in [pager, reopen()] {
    expect each_pager.places[..6].map(place => place.writes) == [0, 2, none, 0, 0, none]
    expect each_pager.totals.writes.rounds == 2
  }
}

test "a wipe counts just what a checkpoint does" {
  var pager = with_one_change()
  (before, places) = (copy Card.groups, copy pager.places)
  pager.checkpoint()
  totals = pager.totals

  Card.groups = before
  pager = reopen()
  for _ in 0..2 {
    pager.wipe()
    expect pager.totals == totals and reopen().totals == totals and reopen().places == places
  }
}

test "a commit that changes nothing writes nothing" {
  var pager = with_one_change()
  pager.put([0, 2], "old")
  pager.commit(Map.of_pairs([(3, none)]))
  expect Card.written.is_empty()
}

test "a commit that the journal can't hold with its bystanders is refused" {
  var pager = with_one_change()
  expect pager.put([0, 4, 8, 12, 16, 20], "x".repeat(90)) fails TooLarge {}
  expect first_group() == ["old", "new", "old", "free"]
  pager.put([0, 4, 8, 12, 16, 20][..pager.layout.sure_pages], "x".repeat(90))
}

test "damage that no power cut explains is reported" {
  var pager = with_one_change()
  Card.groups[8][2][20] ^= 1
  expect reopen() fails Damage.scrambled_page(Slot { group: 8, index: 2 })
  expect pager.read(2) fails Damage.scrambled_page(_)
  expect pager.checkpoint() fails Damage.scrambled_page(_)

  slot = Slot { group: 8, index: 2 }
  Card.groups[8][2] = Page { number: each(0, 24) }.image(slot, 128)
  expect reopen() fails Damage.misnumbered_page(slot)
  expect pager.read(2) fails Damage.misnumbered_page(slot)
  expect pager.checkpoint() fails Damage.misnumbered_page(slot)
}

test "an entry that makes no sense is reported" {
  var pager = with_one_change()
  outside = Map.of_pairs([(Slot { group: 2, index: 0 }, Page { number: 0 })])
  pager.journal.append(each(Entry { totals: Totals {}, pages: outside }.encode(), copy "?".bytes))
  expect reopen() fails Damage.bad_entry
}

test "an entry that a checkpoint couldn't follow is reported" {
  var pager = with_one_change()
  too_long = Page { number: 0, contents: List.filled(pager.layout.page_capacity() + 1, u8(0)) }
  if each(true, false) {
    pages = Map.of_pairs([(Slot { group: 8, index: 0 }, too_long)])
    pager.journal.append(Entry { totals: Totals {}, pages }.encode())
  } else {
    // These leave no room for the bystanders.
    for _ in 3..8 { pager.journal.append(Entry { totals: Totals {} }.encode()) }
  }

  expect reopen() fails Damage.bad_entry
}

// The pages in use that can be read, as "NUMBER=TEXT", and the group of each unreadable one.
data Salvaged { pages: List<Text>, unreadable: List<Int> = [], is_journal_damaged: Bool = true }

fn salvaged_without(groups: [Int]) -> Salvaged {
  for group in groups { Card.scramble(group) }
  var pages = List<Text>()
  losses = salvage(test_layout(), found => {
    if found.contents is some(bytes) { pages.push("{found.number}={bytes.utf8_lossy()}") }
    true
  })

  unreadable = List.filled_by(14, group => List.filled(losses.unreadable[group], group)).flatten()
  Salvaged { pages: pages.sorted(), unreadable, is_journal_damaged: losses.is_journal_damaged }
}

// Cuts a checkpoint's power after this many writes and syncs, and keeps all that it wrote.
fn Pager.cut_checkpoint(edit self, steps: Int) {
  Card.steps_left = steps
  expect @checkpoint() fails card.Fault(_)
  Card.restart(:keep_all)
}

test "a page that the journal has is salvaged from a scrambled group" {
  _ = with_one_change()
  expect salvaged_without([8])
    == Salvaged { pages: ["1=new"], unreadable: [8, 8, 8], is_journal_damaged: false }
}

test "a page at home whose commit is dropped isn't salvaged" {
  var pager = with_one_change()
  pager.put([0, 1], "last")
  pager.cut_checkpoint(3)
  expect salvaged_without([3]) == Salvaged { pages: ["1=new", "2=old"], unreadable: [8] }
}

test "with no journal left, only the latest round's pages are in doubt" {
  var pager = with_one_change()
  pager.checkpoint()
  expect salvaged_without([0, 1, 2, 3, 4, 5, 6, 7])
    == Salvaged { pages: ["0=old", "2=old"], unreadable: [8] }
}

test "a dropped move that's half written leaves a slot unreadable" {
  var pager = with_one_change()
  pager.put([4], "far")
  pager.checkpoint()
  pager.move_pages([Swap { first: pager.places[0].slot, second: pager.places[4].slot }])
  pager.cut_checkpoint(2)
  expect salvaged_without([2]) == Salvaged { pages: ["1=new", "2=old", "4=far"], unreadable: [9] }
}

test "salvage stops at an entry that makes no sense" {
  var pager = with_one_change()
  outside = Map.of_pairs([(Slot { group: 2, index: 0 }, Page { number: 0 })])
  pager.journal.append(each(Entry { totals: Totals {}, pages: outside }.encode(), copy "?".bytes))
  pager.put([0], "later")
  expect salvaged_without([]) == Salvaged { pages: ["0=old", "1=new", "2=old"] }
}

test "a page with an impossible number is unreadable" {
  _ = with_one_change()
  Card.groups[8][2] = Page { number: 24 }.image(Slot { group: 8, index: 2 }, 128)
  expect salvaged_without([])
    == Salvaged { pages: ["0=old", "1=new"], unreadable: [8], is_journal_damaged: false }
}

// The rest of this file checks `copies_if_unmoved` against a twin card whose pages never move.

type PageNumber = Int where 0 <= it < 24
type CutAfter = Int where 0 <= it < 12

// A size of none frees the page.
type Sizes = List<(PageNumber, u8?)>

type Action = commit(Sizes) | swap(PageNumber, PageNumber) | regroup | checkpoint | wipe
data Attempt { action: Action, cut_after: CutAfter? = none, harm: Harm = :scramble_all }

fn Pager.act(edit self, action: Action) {
  match action {
    :commit(sizes) => @commit(Map.of(sizes, ((number, size)) => {
      (Int(number), size.map(n => List.filled(Int(n) % 97, n)))
    }))
    :swap(a, b) => @move_pages([Swap { first: @places[a].slot, second: @places[b].slot }])
    :regroup => _ = @regroup(List.filled(@places.size, none))
    :checkpoint => @checkpoint()
    :wipe => @wipe()
  }
}

// Makes the attempts on a new card, and returns the commits and checkpoints that really happened.
fn history_of(attempts: [Attempt]) -> List<Action> {
  format(test_layout())
  var pager = reopen(), history = List<Action>()
  for turn, attempt in attempts {
    (round, commits) = (pager.journal.round, pager.totals.commits)
    Card.steps_left = attempt.cut_after
    pager.act(attempt.action) catch e {
      match e {
        card.Fault(_) => {
          Card.restart(attempt.harm, turn)
          pager = reopen()
        }
        TooLarge(_) => {}
        else => panic("only a power cut or a lack of room may stop a step")
      }
    }

    if pager.journal.round > round { history.push(:checkpoint) }
    if pager.totals.commits > commits { history.push(attempt.action) }
  }

  // A checkpoint has made its copies once its bystanders are saved.
  if pager.is_mid_checkpoint { history.push(:checkpoint) }
  history
}

// The copies that are really made on a new card with the same home groups.
fn copies_on_twin(history: [Action], journal_groups: Int) -> Int {
  described = geometry.parse("page-size 128\ngroups 0-{4 * journal_groups + 23} of 4")
  twin_layout = Layout.new(described, journal_groups)
  Card.replace_with(described)
  format(twin_layout)
  var twin = open(twin_layout, _ => {})
  for action in history { twin.act(action) }
  twin.totals.bystander_copies
}

// With a journal of this many groups, the twin makes a checkpoint only when it's told to.
const roomy_journal = 24

test "the copies had no page moved are those of a twin with the same checkpoints" (
  attempts: List<Attempt>,
) {
  // Most pages are in use, and some have moved already.
  start = List.filled_by(20, number => Attempt { action: :commit([(number, 1)]) })
    + [Attempt { action: :swap(0, 5) }, Attempt { action: :swap(1, 23) }]
  history = history_of(start + attempts)
  reported = reopen().copies_if_unmoved()
  expect reported == copies_on_twin(history, roomy_journal)
}

fn writing(number: PageNumber, size: Int) -> Action { :commit([(number, u8(size))]) }

// Fills a card, and takes the actions. Returns how many more copies than were reported a twin makes
// if it's never regrouped, and so has rounds of its own.
fn unreported_copies(actions: [Action]) -> Int {
  all = List.filled_by(24, number => writing(number, 0)) + actions + [Action.checkpoint]
  history = history_of(all.map(action => Attempt { action }))
  expect reopen().totals.moved_pages > 0
  reported = reopen().copies_if_unmoved()
  expect copies_on_twin(history, roomy_journal) == reported
  copies_on_twin(all.filter(action => action is not :regroup), 8) - reported
}

test "the copies had no page moved leave out that gathered pages fill the journal more slowly" {
  // There are three hot pages, which change from time to time.
  period = each(4, 30, 110)
  var actions = List<Action>()
  for turn in 1..=240 {
    actions.push(writing(turn % 3 * 8 + turn / 61, turn))
    if turn % period == 0 { actions.push(:regroup) }
  }

  expect unreported_copies(actions) > 0
}

test "the copies had no page moved include a checkpoint that only a regrouping called for" {
  var actions = List<Action>()
  for turn in 1..=10 {
    actions.append([writing(0, turn), writing(4, turn), :checkpoint])
  }

  actions.append([writing(0, 11), :regroup, writing(0, 12)])

  // The twin copies page 0's three neighbors once for both of those commits.
  expect unreported_copies(actions) == -3
}
