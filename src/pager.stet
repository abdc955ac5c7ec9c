// Keeps numbered pages on a card, safe from a power cut that scrambles a whole group.
//
// A commit only appends the changed pages to the journal. When that fills, a *checkpoint* writes
// them to their home slots. That endangers the other pages in their groups, the *bystanders*, so it
// first appends those to the journal too. Recovery then writes nothing: it reads the journal, and
// prefers a page's copy there to whatever is in its slot.
//
// After a `card.Fault` nobody knows what the card holds, so drop the pager and open it again.
part durability, proofs/pager

import ./backlog { Backlog }
import ./card { Image, Snapshot }
import ./entry { Entry, Totals }
import ./forecast { Counts, Forecast, Plan, Step, Swap, source_of }
import ./gather
import ./journal { Journal }
import ./layout { Layout }
import ./page { Page, Slot }
import ./placement { Place, are_apart, are_placed, is_at, keeps_every_page, place_of }

// A card that no power cut could have left.
pub type Damage = scrambled_page(Slot) | misnumbered_page(Slot) | bad_entry

pub Damage is Shown {
  fn text(self) -> LogLine {
    match self {
      :scrambled_page(slot) => "a page in group {slot.group} is scrambled"
      :misnumbered_page(slot) => "a page in group {slot.group} has the wrong number"
      :bad_entry => "a journal entry makes no sense"
    }
  }
}

// The commit's pages and their bystanders wouldn't fit even in an empty journal.
pub data TooLarge {}

// A free page takes only a few bytes of an entry, so it doesn't count as a copy.
fn count_in_use(pages: Map<Slot, Page>) -> Int {
  pages.count((_, saved) => saved.contents is not none)
}

pub type Pager {
  pub readonly layout: Layout,
  pub readonly totals: Totals,
  // By page number.
  pub readonly places: List<Place> = [],
  journal: Journal,
  backlog: Backlog,
  is_mid_checkpoint: Bool,
}
  claim @journal.group_sizes.size == @layout.journal_groups
  claim @journal.is_for(@layout.geometry)
  claim are_apart(@places)
  claim every place in @places { @layout.has_slot(place.slot) }
  claim every slot, saved in @backlog.pages { @layout.can_hold(slot, saved) }
  // The journal always has room for the next checkpoint's bystanders, even if they are full.
  claim @backlog.has_no_bystanders(@layout) or @journal.can_take(reserve_for(@backlog, @layout))

spec fn reserve_for(waiting: Backlog, layout: Layout) -> Int {
  entry.full_size(waiting.bystander_count(layout), layout.geometry.page_size)
}

// Fills a new card with free pages. Even those have checksums, so that damage can't pass for one.
pub fn format(layout: Layout) {
  // The journal is wiped too, so that it holds nothing from before and its space is really there.
  for group in 0..layout.journal_groups {
    bytes = List.filled(layout.geometry.page_size, u8(0))
    card.write(group, List.filled_by(layout.group_size(group), index => Image { index, bytes }))
  }

  for group in layout.journal_groups..layout.group_count() {
    images = List.filled_by(layout.group_size(group), index => {
      free = Page { number: layout.first_number(group) + index }
      Image { index, bytes: free.image(Slot { group, index }, layout.geometry.page_size) }
    })

    card.write(group, images)
  }

  card.sync()
  var empty = Journal.new(layout.geometry, layout.journal_groups)
  empty.restart(Entry { totals: Totals {} }.encode())
}

// Reads the journal. The pager that this returns doesn't know its pages' places yet.
fn recover(take layout: Layout) -> Pager {
  claim if succeeds { identical(result.layout, layout) }
  claim every snapshot: Snapshot {
    if succeeds and result.has_read(snapshot) { result.takes_over(snapshot) }
  }

  var recovered = Journal.new(layout.geometry, layout.journal_groups)
  var waiting = Backlog.new(), totals = Totals {}, is_mid_checkpoint = false
  entries = recovered.recover()
  for done, bytes in entries {
    invariant every round: Round {
      if round.encoded == entries and round.is_encoded() {
        every slot: Slot {
          waiting.pages.get(slot) == latest_in(round.entries[..done], slot)
        }
      }
    }

    invariant every slot, held in waiting.pages { layout.can_hold(slot, held) }

    saved = entry.decode(bytes) catch _ { fail Damage.bad_entry }
    if not saved.pages.all((slot, held) => layout.can_hold(slot, held)) { fail Damage.bad_entry }
    waiting.add(saved.pages)
    totals = saved.totals
    is_mid_checkpoint = saved.has_bystanders
  }

  // Each entry that this module wrote left room for its bystanders.
  bystanders = waiting.bystanders_with(layout, [])
  reserve = layout.full_entry_size(bystanders)
  if bystanders > 0 and not recovered.has_room([reserve]) { fail Damage.bad_entry }
  prove waiting.extends(waiting, [])
  proof backlog.none_counted_means_none(waiting, layout)

  pager = Pager { layout, totals, journal: recovered, backlog: waiting, is_mid_checkpoint }
  prove every snapshot: Snapshot {
    if pager.has_read(snapshot) { pager.takes_over(snapshot) }
  } by {
    replaying_takes_over(pager, snapshot, entries)
  }

  pager
}

// Reads the whole card, and passes each page to `visit`.
pub fn open<E>(take layout: Layout, visit: fn(Page) fails E) -> Pager {
  claim card.write never called
  claim every snapshot: Snapshot {
    if succeeds and result.has_read(snapshot) {
      result.takes_over(snapshot) and result.records(snapshot, result.places)
    }
  }

  var pager = recover(layout)
  spec recovered = pager
  pager.places = pager.read_places(visit)
  prove every snapshot: Snapshot { pager.is_on(snapshot) == recovered.is_on(snapshot) }
  pager
}

// Whether the card has the page with this number at this place, with that write count.
spec fn Pager.records_one(self, snapshot: Snapshot, number: Int, place: Place) -> Bool {
  @page_in(snapshot, place.slot) is some(found)
    and found.number == number
    and place_of(found, place.slot) == place
}

spec fn Pager.records(self, snapshot: Snapshot, places: [Place]) -> Bool {
  every number, place in places { @records_one(snapshot, number, place) }
}

// Whether the places that have been found are in different slots, all of them before `next`.
spec fn are_before(found: [Place?], layout: Layout, group: Int, index: Int) -> Bool {
  every number, known in found {
    if known is some(place) {
      layout.has_slot(place.slot)
        and (place.slot.group < group or (place.slot.group == group and place.slot.index < index))
        and every other in 0..found.size { other == number or found[other]?.slot != place.slot }
    }
  }
}

spec fn Pager.records_each(self, found: [Place?]) -> Bool {
  every snapshot: Snapshot {
    every number, known in found {
      if @has_read(snapshot) and known is some(place) { @records_one(snapshot, number, place) }
    }
  }
}

fn Pager.read_places<E>(self, visit: fn(Page) fails E) -> List<Place> {
  claim if succeeds {
    are_apart(result) and every place in result { @layout.has_slot(place.slot) }
  }

  claim every snapshot: Snapshot {
    if succeeds and @has_read(snapshot) { @records(snapshot, result) }
  }

  var found = List<Place?>.filled(@layout.home_page_count(), none)
  for group in @layout.journal_groups..@layout.group_count() {
    invariant are_before(found, @layout, group, 0) and @records_each(found)

    for index, current in @read_group(group) {
      invariant are_before(found, @layout, group, index) and @records_each(found)

      slot = Slot { group, index }
      if found.get(current.number) is not some(none) { fail Damage.misnumbered_page(slot) }
      found[current.number] = place_of(current, slot)
      visit(current)
    }
  }

  found.map(place => place else panic("there are as many numbers as slots"))
}

fn Pager.read_group(self, group: Int) -> List<Page> {
  claim if succeeds {
    0 <= group < @layout.group_count() and result.size == @layout.group_size(group)
  }

  claim if succeeds {
    every found in result { found.contents_size() <= @layout.page_capacity() }
  }

  claim every snapshot: Snapshot {
    if succeeds and @has_read(snapshot) {
      every index, found in result { @page_in(snapshot, Slot { group, index }) == found }
    }
  }

  size = @layout.group_size(group)
  images = card.read(group, 0, size)
  List.filled_by(size, index => {
    slot = Slot { group, index }
    if @backlog.pages.get(slot) is some(saved) { return copy saved }
    page.from_image(images.chunk(index, @layout.geometry.page_size), slot)
      else fail Damage.scrambled_page(slot)
  })
}

pub fn Pager.journaled_count(self) -> Int { count_in_use(@backlog.pages) }

pub fn Pager.read(self, number: Int) -> Page {
  claim if succeeds { result.number == number }

  @read_placed(@places[number].slot)
}

fn Pager.read_slot(self, slot: Slot) -> Page {
  require @layout.has_slot(slot)
  claim if succeeds { @layout.can_hold(slot, result) }
  claim every snapshot: Snapshot {
    if succeeds and @has_read(snapshot) { @page_in(snapshot, slot) == result }
  }

  claim every snapshot: Snapshot {
    if fails Damage and @has_read(snapshot) { @page_in(snapshot, slot) is none }
  }

  if @backlog.pages.get(slot) is some(saved) { return copy saved }
  images = card.read(slot.group, slot.index, 1)
  page.from_image(images.chunk(0, @layout.geometry.page_size), slot)
    else fail Damage.scrambled_page(slot)
}

// Reads a slot, and checks that it has the page that's remembered there.
fn Pager.read_placed(self, slot: Slot) -> Page {
  claim if succeeds {
    @layout.can_hold(slot, result) and is_at(@places, result, slot)
  }

  claim every snapshot: Snapshot {
    if succeeds and @has_read(snapshot) { @page_in(snapshot, slot) == result }
  }

  found = @read_slot(slot)
  if not is_at(@places, found, slot) { fail Damage.misnumbered_page(slot) }
  found
}

// Whether the journal can take an entry of this size for these slots, and then their bystanders.
spec fn Pager.can_save(self, slots: [Slot], size: Int) -> Bool {
  opaque
  @journal.can_take(size) and every later: Backlog {
    if later.extends(@backlog, slots) {
      later.has_no_bystanders(@layout) or @journal.can_take_both(size, reserve_for(later, @layout))
    }
  }
}

fn Pager.save(edit self, saved: Entry) {
  proved require every slot, held in saved.pages { @layout.can_hold(slot, held) }
  proved require @can_save(saved.pages.keys(), saved.size())
  proved require keeps_every_page(@places, saved.pages)
  claim if succeeds {
    are_placed(old @places, saved.pages, @places)
  } else {
    @places == old @places
  }

  // A page counts as journaled only once its entry is durable.
  claim if fails { identical(@backlog.pages, old @backlog.pages) }
  claim if succeeds { Journal.append returned _ and card.sync returned _ }
  claim if succeeds {
    after card.write(_, _) returned _ { card.sync returned _ }
  }

  claim if succeeds {
    every slot: Slot {
      @backlog.pages.get(slot) == (saved.pages.get(slot) else (old @backlog.pages).get(slot))
    }
  }

  claim if succeeds { @backlog.extends(old @backlog, saved.pages.keys()) }
  claim before Journal.append(_, bytes) { bytes == saved.encode() }

  claim stays_in_journal(@layout)
  claim every snapshot: Snapshot {
    if succeeds and @has_written(snapshot) and (old self).is_on(snapshot) { @is_on(snapshot) }
  }

  encoded = saved.encode()
  @journal.append(encoded)
  placement.update(edit @places, saved.pages)
  @backlog.add(saved.pages)
  prove @backlog.extends(old @backlog, saved.pages.keys())
  @totals = saved.totals
  @is_mid_checkpoint = saved.has_bystanders
  prove every snapshot: Snapshot {
    if @has_written(snapshot) and (old self).is_on(snapshot) { @is_on(snapshot) }
  } by {
    saving_stays_on(old self, self, snapshot, saved, encoded)
  }
}

// Whether there's nothing for a checkpoint to do.
fn Pager.is_settled(self) -> Bool { @backlog.pages.is_empty() and @journal.is_empty() }

spec fn Pager.is_sure_to_fit(self, slots: [Slot], contents_size: Int) -> Bool {
  slots.size <= @layout.sure_pages
    and contents_size <= slots.size * @layout.page_capacity()
    and every slot in slots { @layout.has_slot(slot) }
}

// Whether the journal can take an entry for these slots, and after it one with all the bystanders
// of the next checkpoint, even if they are full.
fn Pager.has_room(self, slots: [Slot], contents_size: Int) -> Bool {
  proved require slots.all_distinct(slot => slot)
  claim if result { @can_save(slots, entry.size_for(slots.size, contents_size)) }
  claim if @is_settled() and @is_sure_to_fit(slots, contents_size) { result }

  size = entry.encoded_size(slots.size, contents_size)
  bystanders = @backlog.bystanders_with(@layout, slots)
  reserve = @layout.full_entry_size(bystanders)
  proof if @is_settled() and @is_sure_to_fit(slots, contents_size) {
    sure_pages_fit(self, slots.size, contents_size, bystanders)
  }

  prove every later: Backlog {
    if later.extends(@backlog, slots) and @journal.can_take_both(size, reserve) {
      @journal.can_take_both(size, reserve_for(later, @layout))
    }
  } by {
    journal.smaller_entries_fit(@journal, size, reserve_for(later, @layout), size, reserve)
  }

  @journal.has_room([size, reserve])
}

// This also finishes a checkpoint that was cut short, which repairs the group that was scrambled.
fn Pager.make_room(edit self, slots: [Slot], contents_size: Int) {
  proved require slots.all_distinct(slot => slot)
  claim if succeeds { @can_save(slots, entry.size_for(slots.size, contents_size)) }
  claim @places == old @places
  claim if succeeds { (old self).pages_are_kept(self) }
  claim (old self).has_nothing_new(self)
  claim if succeeds {
    after card.write(_, _) returned _ { card.sync returned _ }
  }

  claim if (old self).is_sure_to_fit(slots, contents_size) { never fails TooLarge }

  if not @is_mid_checkpoint and @has_room(slots, contents_size) { return }
  @checkpoint()
  if not @has_room(slots, contents_size) { fail TooLarge {} }
}

// A page as it is now, and the contents that a commit gives it.
data Rewrite { current: Page, contents: List<u8>? }

// Whether this page is among the outdated ones, or else has these contents already.
spec fn Pager.is_listed_or_has(
  self,
  snapshot: Snapshot,
  outdated: Map<Slot, Rewrite>,
  number: Int,
  contents: List<u8>?,
) -> Bool {
  @places.get(number) is some(place)
    and (outdated.has(place.slot) or is_page(@page_in(snapshot, place.slot), number, contents))
}

// Leaves out the pages that already have those contents.
fn Pager.read_outdated(self, changes: Map<Int, List<u8>?>) -> Map<Slot, Rewrite> {
  require changes.all((_, contents) => (contents?.size else 0) <= @layout.page_capacity())
  claim if succeeds {
    every slot, rewrite in result {
      is_at(@places, rewrite.current, slot)
        and @layout.has_slot(slot)
        and (rewrite.contents?.size else 0) <= @layout.page_capacity()
    }
  }

  claim if succeeds {
    every _, rewrite in result {
      changes.get(rewrite.current.number) == some(rewrite.contents)
    }
  }

  claim if succeeds {
    every snapshot: Snapshot {
      if @has_read(snapshot) {
        every number, contents in changes { @is_listed_or_has(snapshot, result, number, contents) }
      }
    }
  }

  claim if succeeds { result.size <= changes.size }

  var outdated = Map<Slot, Rewrite>()
  for number, contents in changes {
    invariant every snapshot: Snapshot {
      if @has_read(snapshot) {
        every done, wanted in changes {
          _rest.has(done) or @is_listed_or_has(snapshot, outdated, done, wanted)
        }
      }
    }

    current = @read(number)
    if current.contents != contents {
      outdated[@places[number].slot] = Rewrite { current, contents }
    }
  }

  outdated
}

fn Pager.entry_for(self, outdated: Map<Slot, Rewrite>) -> Entry {
  claim result.pages.keys() == outdated.keys()
  claim every slot, changed in result.pages {
    outdated.get(slot) is some(rewrite)
      and changed.number == rewrite.current.number
      and changed.contents == rewrite.contents
  }

  claim entry.contents_size_of(result.pages)
    == outdated.entry_list().sum(each => each.value.contents?.size else 0)

  var saved = Entry { totals: Totals { ..@totals, commits: @totals.commits + 1 } }
  for slot, rewrite in outdated {
    spec done = outdated.entry_list()[..saved.pages.size]

    invariant saved.pages.size <= outdated.size
      and _rest.entry_list() == outdated.entry_list()[saved.pages.size..]
    invariant saved.pages.keys() == outdated.keys()[..saved.pages.size]
    invariant entry.contents_size_of(saved.pages)
      == done.sum(each => each.value.contents?.size else 0)

    changed = rewrite.current.changed_to(rewrite.contents, @journal.round)
    if changed.writes.rounds > rewrite.current.writes.rounds {
      saved.totals.writes = saved.totals.writes.including(@journal.round)
    }

    saved.pages[slot] = changed
  }

  saved
}

// Gives these pages new contents, or frees those with none. It's all or nothing, and durable.
pub fn Pager.commit(edit self, changes: Map<Int, List<u8>?>) {
  claim if succeeds { (old self).pages_are_changed(changes, self) }
  claim if fails { (old self).has_nothing_new(self) }
  claim every number, place in old @places { @places.get(number)?.slot == place.slot }

  claim if succeeds {
    after card.write(_, _) returned _ { card.sync returned _ }
  }

  // So a record, which has no more pages than this, can always be replaced or deleted.
  claim if changes.size <= old @layout.sure_pages { never fails TooLarge }

  outdated = @read_outdated(changes)
  if outdated.is_empty() { return }
  @make_room(outdated.keys(), outdated.map((_, rewrite) => rewrite.contents?.size else 0).sum())

  // Only now is the round known, since making room may have begun a new one.
  saved = @entry_for(outdated)
  proof placement.staying_keeps_every_page(@places, saved.pages)
  @save(saved)
  prove (old self).pages_are_replaced(saved.pages, self)
  prove every probe: Probe {
    if probe.is_real(old @layout) and (old self).has_read(probe.before) {
      (old self).page_is_changed(changes, self, probe)
    }
  } by {
    rewrites_make_the_changes(old self, changes, outdated, saved.pages, self, probe)
  }
}

// The pages that aren't in the journal, but share a group with one that is.
fn Pager.read_bystanders(self) -> Map<Slot, Page> {
  claim if succeeds {
    every slot: Slot {
      if @backlog.is_bystander(@layout, slot) { result.has(slot) }
    }
  }

  claim if succeeds {
    every slot, found in result {
      @backlog.is_bystander(@layout, slot)
        and @layout.can_hold(slot, found)
        and is_at(@places, found, slot)
    }
  }

  claim every snapshot: Snapshot {
    if succeeds and @has_read(snapshot) {
      every slot, found in result { @page_in(snapshot, slot) == found }
    }
  }

  var bystanders = Map<Slot, Page>()
  for group in @backlog.groups {
    invariant every slot: Slot {
      if @backlog.is_bystander(@layout, slot) and not _rest.has(slot.group) { bystanders.has(slot) }
    }

    spec earlier = bystanders
    for index, current in @read_group(group) {
      invariant every slot: Slot {
        if earlier.has(slot)
            or (@backlog.is_bystander(@layout, slot)
              and slot.group == group
              and slot.index < index) {
          bystanders.has(slot)
        }
      }

      slot = Slot { group, index }
      if @backlog.pages.has(slot) { continue }
      if not is_at(@places, current, slot) { fail Damage.misnumbered_page(slot) }
      bystanders[slot] = current
    }
  }

  bystanders
}

fn Pager.save_bystanders(edit self) {
  claim if succeeds {
    every group in @backlog.groups { @can_lose(group) }
  }

  claim every slot, saved in old @backlog.pages { @backlog.pages.get(slot) == saved }

  claim stays_in_journal(@layout)
  claim identical(@layout, old @layout) and @places == old @places

  claim every snapshot: Snapshot {
    if succeeds and @has_written(snapshot) and (old self).is_on(snapshot) { @is_on(snapshot) }
  }

  // Each bystander is saved as it was.
  claim every snapshot: Snapshot {
    if @has_read(snapshot) {
      every slot: Slot {
        @page_in(snapshot, slot) == (old self).page_in(snapshot, slot)
      }
    }
  }

  pages = @read_bystanders()
  if pages.is_empty() { return }
  proof bystanders_fit(self, pages)
  proof placement.staying_keeps_every_page(@places, pages)
  bystander_copies = @totals.bystander_copies + count_in_use(pages)
  @save(Entry { totals: Totals { ..@totals, bystander_copies }, pages, has_bystanders: true })
}

// How many bystanders this round would have if every page were still in its original group.
fn Pager.bystanders_if_unmoved(self) -> Int {
  changed = Set.of(@backlog.pages.filter_map((_, saved) => {
    if saved.writes.last_round == @journal.round { saved.number } else { none }
  }))

  var copies = 0
  for group in Set.of(changed.map(number => @layout.original_group(number))) {
    for number in @layout.first_number(group)..@layout.first_number(group + 1) {
      if @places[number].writes is not none and not changed.has(number) { copies += 1 }
    }
  }

  copies
}

// What this card's checkpoints would have copied if no page had ever moved. One that was cut short
// is included if its bystanders were saved, since those are already in `totals.bystander_copies`.
pub fn Pager.copies_if_unmoved(self) -> Int {
  @totals.copies_if_unmoved + if @is_mid_checkpoint { @bystanders_if_unmoved() } else { 0 }
}

// Whether each of these images is for one of these slots, and has the journal's copy of it.
spec fn are_latest(waiting: Backlog, slots: [Slot], group: Int, images: [Image]) -> Bool {
  every image in images {
    slot = Slot { group, index: image.index }
    slots.has(slot) and waiting.pages.get(slot) is some(saved) and saved.is_in(image.bytes, slot)
  }
}

// Writes these pages of a group from the journal to their slots.
fn Pager.write_home(self, group: Int, slots: [Slot]) {
  require @layout.is_home(group)
  proved require @can_lose(group)
  proved require every slot in slots { slot.group == group }
  claim before card.write(written, images) {
    written == group and are_latest(@backlog, slots, group, images)
  }

  claim if succeeds {
    every slot in slots { card.was_written(group, slot.index) }
  }

  images = slots.map(slot => {
    Image { index: slot.index, bytes: @backlog.pages[slot].image(slot, @layout.geometry.page_size) }
  })

  prove every at, slot in slots { images[at].index == slot.index }
  card.write(group, images)
}

fn Pager.write_all_home(self, outdated: [Slot]) {
  proved require every group in @backlog.groups { @can_lose(group) }
  proved require every slot in outdated { @backlog.pages.has(slot) }
  claim before card.write(group, images) {
    @can_lose(group) and are_latest(@backlog, outdated, group, images)
  }

  claim every card.write(group, images) returned _ { are_latest(@backlog, outdated, group, images) }
  claim every group: Int { @can_lose(group) or not card.was_endangered(group) }
  claim if succeeds {
    every slot in outdated { card.was_written(slot.group, slot.index) }
  }

  claim if succeeds {
    after card.write(_, _) returned _ { card.sync returned _ }
  }

  by_group = outdated.group_by(slot => slot.group)
  for group, slots in by_group {
    invariant every slot in outdated {
      _rest.has(slot.group) or card.was_written(slot.group, slot.index)
    }

    @write_home(group, slots)
  }

  card.sync()
}

// Writes the journal's pages home, and empties it.
pub fn Pager.checkpoint(edit self) {
  // It writes nothing home but the latest contents of changed slots.
  claim before card.write(group, images) {
    if (old @layout).is_home(group) {
      are_latest(old @backlog, (old @backlog.pages).keys(), group, images)
    }
  }

  // The journal is dropped only once every changed slot is durable at home.
  claim before Journal.restart(_, _) {
    every slot, _ in old @backlog.pages { card.was_written(slot.group, slot.index) }
      and after card.write(_, _) returned _ { card.sync returned _ }
  }

  // By then, every page can be read from its home just as it was read before.
  claim before Journal.restart(_, _) { (old self).pages_are_home() }

  // If it's cut short, no page changes, even if every group that it wrote is scrambled.
  claim if fails { (old self).pages_survive_cut(self) }

  // Once it's done, no page counts as journaled.
  claim if succeeds { @backlog.pages.is_empty() and @journal.is_empty() }
  claim if succeeds {
    after card.write(_, _) returned _ { card.sync returned _ }
  }

  claim if succeeds { (old self).pages_are_kept(self) }
  claim @places == old @places

  if @is_settled() { return }

  // If an earlier checkpoint was cut short, its bystanders are among these, and so get repaired.
  outdated = @backlog.pages.keys()
  @save_bystanders()
  @write_all_home(outdated)
  prove every card.write(group, images) returned _ {
    if @layout.is_home(group) {
      are_latest(old @backlog, (old @backlog.pages).keys(), group, images)
    }
  }

  prove every slot, _ in old @backlog.pages { card.was_written(slot.group, slot.index) }
  prove every slot, saved in old @backlog.pages {
    every image: List<u8> {
      if saved.is_in(image, slot) { page.from_image(image, slot) == saved }
    }
  }

  prove (old self).pages_are_home()
  @drop_journal()
}

fn Pager.drop_journal(edit self) {
  claim if succeeds { @is_settled() } else { identical(self, old self) }
  claim stays_in_journal(@layout)
  claim every snapshot: Snapshot {
    if succeeds and @has_written(snapshot) { @is_on(snapshot) }
  }

  copies_if_unmoved = @totals.copies_if_unmoved + @bystanders_if_unmoved()
  anchor = Entry { totals: Totals { ..@totals, copies_if_unmoved } }
  encoded = anchor.encode()
  @journal.restart(encoded)
  @totals = anchor.totals
  @backlog = Backlog.new()
  @is_mid_checkpoint = false
  prove every snapshot: Snapshot {
    if @has_written(snapshot) { @is_on(snapshot) }
  } by {
    empty_is_on(self, snapshot, anchor, encoded)
  }
}

// Whether these are the recorded write counts of the card's slots.
spec fn Pager.has_counts(self, counts: Counts) -> Bool {
  opaque
  placement.are_counted(@places, counts)
    and every slot: Slot { forecast.has_slot(counts, slot) == @layout.has_slot(slot) }
}

// The prediction for the pages where they are now.
pub fn Pager.forecast(self) -> Forecast {
  claim @has_counts(result.counts) and result.rounds == @totals.writes.rounds

  var counts = List.filled_by(@layout.group_count(), group => {
    List<Size?>.filled(if @layout.is_home(group) { @layout.group_size(group) } else { 0 }, none)
  })

  for done, place in @places {
    invariant placement.are_counted(@places[..done], counts)
    invariant every slot: Slot { forecast.has_slot(counts, slot) == @layout.has_slot(slot) }

    counts[place.slot.group][place.slot.index] = place.writes
  }

  Forecast.new(counts, @totals.writes.rounds)
}

fn Pager.plan_for(self, start: Forecast) -> Plan {
  forecast.approve(start, gather.propose(start, @layout.sure_pages / 2))
}

pub fn Pager.plan_regrouping(self) -> Plan { @plan_for(@forecast()) }

// Returns the page that these swaps leave in each of their slots.
fn Pager.read_swapped(self, step: Step) -> Map<Slot, Page> {
  claim if succeeds { @are_swapped(step, result) }
  claim if succeeds {
    every swap in step {
      @layout.has_slot(swap.first) and @layout.has_slot(swap.second)
    }
  }

  var pages = Map<Slot, Page>()
  for done, swap in step {
    invariant @are_swapped(step[..done], pages)

    first = copy pages.get(swap.first) else @read_placed(swap.first)
    second = copy pages.get(swap.second) else @read_placed(swap.second)
    pages[swap.first] = second
    pages[swap.second] = first
  }

  pages
}

spec fn Pager.are_swapped(self, step: [Swap], pages: Map<Slot, Page>) -> Bool {
  every slot, moved in pages {
    @layout.can_hold(slot, moved) and is_at(@places, moved, source_of(step, slot))
  }
    and every slot: Slot { pages.has(slot) or source_of(step, slot) == slot }
    and every snapshot: Snapshot {
      if @has_read(snapshot) {
        every slot, moved in pages { @page_in(snapshot, source_of(step, slot)) == moved }
      }
    }
}

// A move goes through the journal like any other change, so it's as safe as one.
fn Pager.move_pages(edit self, step: Step) {
  claim if succeeds {
    placement.are_moved(old @places, step, @places)
  } else {
    @places == old @places
  }

  claim if succeeds {
    every swap in step {
      @layout.has_slot(swap.first) and @layout.has_slot(swap.second)
    }
  }

  claim identical(@layout, old @layout)

  claim if succeeds { (old self).pages_are_moved(step, self) }
  claim if fails { (old self).has_nothing_new(self) }

  pages = @read_swapped(step)
  proof placement.swapping_keeps_every_page(@places, step, pages)
  @make_room(pages.keys(), pages.map((_, moved) => moved.contents_size()).sum())
  moved_pages = @totals.moved_pages + count_in_use(pages)
  saved = Entry { totals: Totals { ..@totals, moved_pages }, pages }
  @save(saved)
  prove (old self).pages_are_replaced(saved.pages, self)
}

// Moves often-written pages together, if their counts predict a saving. Pages keep their numbers.
pub fn Pager.regroup(edit self) -> Plan {
  // The plan is approved for the card's recorded write counts.
  claim before forecast.approve(start, _) {
    (old self).has_counts(start.counts) and start.rounds == old @totals.writes.rounds
  }

  // It takes that plan's steps in order, and none after one has failed.
  claim before Pager.move_pages(_, step) {
    last forecast.approve returned plan
      and plan.steps.get(Pager.move_pages.calls.size) == step
      and Pager.move_pages never failed
  }

  // It reports that plan, and leaves the counts where the plan's prediction has them.
  claim if succeeds {
    any forecast.approve(start, _) returned plan {
      plan == result and @has_counts(forecast.after_steps(start.counts, plan.steps))
    }
  }

  start = @forecast()
  plan = @plan_for(start)
  for done, step in plan.steps {
    invariant Pager.move_pages.calls.size == done
    invariant @has_counts(forecast.after_steps(start.counts, plan.steps[..done]))

    spec earlier = self
    @move_pages(step)
    proof counts_follow_move(
      earlier,
      forecast.after_steps(start.counts, plan.steps[..done]),
      step,
      self,
    )
  }

  if not plan.steps.is_empty() { @checkpoint() }
  plan
}
