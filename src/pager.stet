// Keeps numbered pages on a card, safe from a power cut that scrambles a whole group.
//
// A commit only appends the changed pages to the journal. When that fills, a *checkpoint* writes
// them to their home slots. That endangers the other pages in their groups, the *bystanders*, so it
// first appends those to the journal too. Recovery then writes nothing: it reads the journal, and
// prefers a page's copy there to whatever is in its slot.
//
// After a `card.Fault` nobody knows what the card holds, so drop the pager and open it again.
part committing, checkpointing, regrouping, salvaging, durability, proofs/pager

import ./backlog { Backlog }
import ./card { Image, Snapshot }
import ./entry { Entry, Totals }
import ./forecast { Count, Counts, Forecast, Owner, Plan, Step, Swap, source_of }
import ./gather
import ./journal { Journal }
import ./layout { Layout }
import ./page { Page, Slot }
import ./placement { Place, are_apart, are_placed, is_at, keeps_every_page, place_of }

// A card that no power cut could have left.
pub type Damage = scrambled_page(Slot) | misnumbered_page(Slot) | ahead_of_journal(Slot) | bad_entry

pub Damage is Shown {
  fn text(self) -> LogLine {
    match self {
      :scrambled_page(slot) => "a page in group {slot.group} is scrambled"
      :misnumbered_page(slot) => "a page in group {slot.group} has the wrong number"
      :ahead_of_journal(slot) => "a page in group {slot.group} is newer than the journal"
      :bad_entry => "a journal entry makes no sense"
    }
  }
}

// The commit's pages and their bystanders wouldn't fit even in an empty journal.
pub data TooLarge {}

// A free page takes only a few bytes of an entry, so it doesn't count as a copy.
fn count_in_use(pages: Map<Slot, Page>) -> Int {
  pages.count((_, saved) => saved.contents is not none)
}

pub type Pager {
  pub readonly layout: Layout,
  pub readonly totals: Totals,
  // By page number.
  pub readonly places: List<Place> = [],
  journal: Journal,
  backlog: Backlog,
  is_mid_checkpoint: Bool,
}
  claim @journal.group_sizes.size == @layout.journal_groups
  claim @journal.is_for(@layout.geometry)
  claim are_apart(@places)
  claim every place in @places { @layout.has_slot(place.slot) }
  claim every slot, saved in @backlog.pages { @layout.can_hold(slot, saved) }
  // The journal always has room for the next checkpoint's bystanders, even if they are full.
  claim @backlog.has_no_bystanders(@layout) or @journal.can_take(reserve_for(@backlog, @layout))

spec fn reserve_for(waiting: Backlog, layout: Layout) -> Int {
  entry.full_size(waiting.bystander_count(layout), layout.geometry.page_size)
}

// Gives a new card's first pages these contents, and leaves the rest free. Even free pages have
// checksums, so that damage can't pass for one.
pub fn format(layout: Layout, contents: [List<u8>] = []) {
  require contents.size <= layout.home_page_count()

  // No card opens without an anchor, and this one gets it only once all its pages are durable.
  claim before Journal.restart(_, _) {
    after card.write(_, _) returned _ { card.sync returned _ }
      and every group in layout.journal_groups..layout.group_count() {
        card.write(group) returned _
      }
  }

  claim if succeeds {
    Journal.restart returned _ and after card.write(_, _) returned _ { card.sync returned _ }
  }

  // The journal is filled with zeros, so that it holds nothing old and its space is really there.
  for group in 0..layout.journal_groups {
    bytes = List.filled(layout.geometry.page_size, u8(0))
    card.write(group, List.filled_by(layout.group_size(group), index => Image { index, bytes }))
  }

  for group in layout.journal_groups..layout.group_count() {
    images = List.filled_by(layout.group_size(group), index => {
      number = layout.first_number(group) + index
      first = Page { number, contents: contents.get(number) }
      Image { index, bytes: first.image(Slot { group, index }, layout.geometry.page_size) }
    })

    card.write(group, images)
  }

  card.sync()
  var empty = Journal.new(layout.geometry, layout.journal_groups)
  empty.restart(Entry { totals: Totals {} }.encode())
}

// Returns none unless these bytes are an entry, and each of its pages fits its slot on this card.
fn decode_entry(layout: Layout, bytes: [u8]) -> Entry? {
  saved = entry.decode(bytes) catch _ { return none }
  if saved.pages.all((slot, held) => layout.can_hold(slot, held)) { saved } else { none }
}

// Reads the journal. The pager that this returns doesn't know its pages' places yet.
fn recover(take layout: Layout) -> Pager {
  claim if succeeds { identical(result.layout, layout) }
  claim every snapshot: Snapshot {
    if succeeds and result.has_read(snapshot) { result.takes_over(snapshot) }
  }

  var recovered = Journal.new(layout.geometry, layout.journal_groups)
  var waiting = Backlog.new(), totals = Totals {}, is_mid_checkpoint = false
  entries = recovered.recover()
  for done, bytes in entries {
    invariant every round: Round {
      if round.encoded == entries and round.is_encoded() {
        every slot: Slot {
          waiting.pages.get(slot) == latest_in(round.entries[..done], slot)
        }
      }
    }

    invariant every slot, held in waiting.pages { layout.can_hold(slot, held) }

    saved = decode_entry(layout, bytes) else fail Damage.bad_entry
    waiting.add(saved.pages)
    totals = saved.totals
    is_mid_checkpoint = saved.has_bystanders
  }

  // Each entry that this module wrote left room for its bystanders.
  bystanders = waiting.bystanders_with(layout, [])
  reserve = layout.full_entry_size(bystanders)
  if bystanders > 0 and not recovered.has_room([reserve]) { fail Damage.bad_entry }
  prove waiting.extends(waiting, [])
  proof backlog.none_counted_means_none(waiting, layout)

  pager = Pager { layout, totals, journal: recovered, backlog: waiting, is_mid_checkpoint }
  prove every snapshot: Snapshot {
    if pager.has_read(snapshot) { pager.takes_over(snapshot) }
  } by {
    replaying_takes_over(pager, snapshot, entries)
  }

  pager
}

// Reads the whole card, and passes each page to `visit`.
pub fn open<E>(take layout: Layout, visit: fn(Page) fails E) -> Pager {
  claim card.write never called
  claim every snapshot: Snapshot {
    if succeeds and result.has_read(snapshot) {
      result.takes_over(snapshot) and result.has_places(snapshot, result.places)
    }
  }

  var pager = recover(layout)
  spec recovered = pager
  pager.places = pager.read_places(visit)
  prove every snapshot: Snapshot { pager.is_on(snapshot) == recovered.is_on(snapshot) }
  pager
}

// Whether the card has the page with this number at this place, with that write count.
spec fn Pager.has_place(self, snapshot: Snapshot, number: Int, place: Place) -> Bool {
  @page_in(snapshot, place.slot) is some(found)
    and found.number == number
    and place_of(found, place.slot) == place
}

spec fn Pager.has_places(self, snapshot: Snapshot, places: [Place]) -> Bool {
  every number, place in places { @has_place(snapshot, number, place) }
}

// Whether the places that have been found are in different slots, all of them before `next`.
spec fn are_before(found: [Place?], layout: Layout, group: Int, index: Int) -> Bool {
  every number, known in found {
    if known is some(place) {
      layout.has_slot(place.slot)
        and (place.slot.group < group or (place.slot.group == group and place.slot.index < index))
        and every other in 0..found.size { other == number or found[other]?.slot != place.slot }
    }
  }
}

// Whether the card that was read has each of the places that have been found so far.
spec fn Pager.has_found_places(self, found: [Place?]) -> Bool {
  every snapshot: Snapshot {
    every number, known in found {
      if @has_read(snapshot) and known is some(place) { @has_place(snapshot, number, place) }
    }
  }
}

// A change stays in the journal until its round is over. So if only a page's home has a change from
// this round or a later one, the journal has lost entries, and replaying the rest could undo part
// of a commit.
fn Pager.is_ahead_of_journal(self, found: Page, slot: Slot) -> Bool {
  found.writes.last_round >= @journal.round and not @backlog.pages.has(slot)
}

fn Pager.read_places<E>(self, visit: fn(Page) fails E) -> List<Place> {
  claim if succeeds {
    are_apart(result) and every place in result { @layout.has_slot(place.slot) }
  }

  claim every snapshot: Snapshot {
    if succeeds and @has_read(snapshot) { @has_places(snapshot, result) }
  }

  var found = List<Place?>.filled(@layout.home_page_count(), none)
  for group in @layout.journal_groups..@layout.group_count() {
    invariant are_before(found, @layout, group, 0) and @has_found_places(found)

    for index, current in @read_group(group) {
      invariant are_before(found, @layout, group, index) and @has_found_places(found)

      slot = Slot { group, index }
      if found.get(current.number) is not some(none) { fail Damage.misnumbered_page(slot) }
      if @is_ahead_of_journal(current, slot) { fail Damage.ahead_of_journal(slot) }
      found[current.number] = place_of(current, slot)
      visit(current)
    }
  }

  found.map(place => place else panic("there are as many numbers as slots"))
}

fn Pager.read_group(self, group: Int) -> List<Page> {
  claim if succeeds {
    0 <= group < @layout.group_count() and result.size == @layout.group_size(group)
  }

  claim if succeeds {
    every found in result { found.contents_size() <= @layout.page_capacity() }
  }

  claim every snapshot: Snapshot {
    if succeeds and @has_read(snapshot) {
      every index, found in result { @page_in(snapshot, Slot { group, index }) == found }
    }
  }

  size = @layout.group_size(group)
  images = card.read(group, 0, size)
  List.filled_by(size, index => {
    slot = Slot { group, index }
    if @backlog.pages.get(slot) is some(saved) { return copy saved }
    page.from_image(images.chunk(index, @layout.geometry.page_size), slot)
      else fail Damage.scrambled_page(slot)
  })
}

pub fn Pager.journaled_count(self) -> Int { count_in_use(@backlog.pages) }

pub fn Pager.read(self, number: Int) -> Page {
  claim if succeeds { result.number == number }

  @read_placed(@places[number].slot)
}

fn Pager.read_slot(self, slot: Slot) -> Page {
  require @layout.has_slot(slot)
  claim if succeeds { @layout.can_hold(slot, result) }
  claim every snapshot: Snapshot {
    if succeeds and @has_read(snapshot) { @page_in(snapshot, slot) == result }
  }

  claim every snapshot: Snapshot {
    if fails Damage and @has_read(snapshot) { @page_in(snapshot, slot) is none }
  }

  if @backlog.pages.get(slot) is some(saved) { return copy saved }
  images = card.read(slot.group, slot.index, 1)
  page.from_image(images.chunk(0, @layout.geometry.page_size), slot)
    else fail Damage.scrambled_page(slot)
}

// Reads a slot, and checks that it has the page that's remembered there.
fn Pager.read_placed(self, slot: Slot) -> Page {
  claim if succeeds {
    @layout.can_hold(slot, result) and is_at(@places, result, slot)
  }

  claim every snapshot: Snapshot {
    if succeeds and @has_read(snapshot) { @page_in(snapshot, slot) == result }
  }

  found = @read_slot(slot)
  if not is_at(@places, found, slot) { fail Damage.misnumbered_page(slot) }
  found
}
