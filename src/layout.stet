// Divides a card between the journal, which has the first groups, and the pages' homes.
import ./entry
import ./geometry { Geometry }
import ./journal { Journal }
import ./page { Page, Slot }

// Two anchors, and enough for two pages and their bystanders if the groups are all one size.
const smallest_default_journal = 6
const largest_default_journal = 128

pub type Layout {
  pub readonly geometry: Geometry,
  pub readonly journal_groups: Int,
  // The most pages that a home group has.
  pub readonly largest_group: Int,
  // An empty journal can take a change to this many pages, wherever they are.
  pub readonly sure_pages: Int,
  // For each home group, and then for the end, how many slots the home groups before it have.
  first_numbers: List<Int>,
} where journal.anchor_groups <= journal_groups < geometry.groups.size
  claim @largest_group >= 1
  claim every group in @journal_groups..@geometry.groups.size {
    @geometry.groups[group].size <= @largest_group
  }
  claim every empty: Journal {
    if empty.is_empty() and empty.is_for(@geometry) and empty.group_sizes.size == @journal_groups {
      takes_any(empty, @sure_pages, @largest_group, @geometry.page_size)
    }
  }

// Whether a journal can take this many full pages, each with a whole group of full bystanders.
pub spec fn takes_any(empty: Journal, count: Int, largest_group: Int, page_size: Int) -> Bool {
  empty.can_take_both(
    entry.full_size(count, page_size),
    entry.full_size(count * (largest_group - 1), page_size),
  )
}

pub type Misfit = journal_too_small(groups: Int) | journal_too_large(groups: Int)

pub Misfit is Shown {
  fn text(self) -> LogLine {
    match self {
      :journal_too_small(groups) =>
        "a journal of {groups} groups is too small for two pages and their bystanders"
      :journal_too_large(groups) => "a journal of {groups} groups leaves none for records"
    }
  }
}

// The size of an entry that holds this many full pages.
fn largest_entry_size(geometry: Geometry, page_count: Int) -> Int {
  claim result == entry.full_size(page_count, geometry.page_size)

  entry.encoded_size(page_count, page_count * page.capacity(geometry.page_size))
}

fn count_sure_pages(geometry: Geometry, empty: Journal, largest_group: Int) -> Int {
  claim result == 0 or takes_any(empty, result, largest_group, geometry.page_size)

  // At worst, each page is in a group of its own, of the largest size.
  var fits = 0, too_many = empty.group_sizes.sum()
  while too_many - fits > 1 {
    count = (fits + too_many) / 2
    sizes = [count, count * (largest_group - 1)].map(pages => largest_entry_size(geometry, pages))
    if empty.has_room(sizes) { fits = count } else { too_many = count }
  }

  fits
}

// By default, the journal gets an eighth of the groups.
pub fn Layout.new(take geometry: Geometry, wanted_groups: Int?) -> Layout {
  journal_groups = wanted_groups
    else (geometry.groups.size / 8).clamp(smallest_default_journal, largest_default_journal)
  if journal_groups >= geometry.groups.size { fail Misfit.journal_too_large(journal_groups) }
  if journal_groups < journal.anchor_groups { fail Misfit.journal_too_small(journal_groups) }

  largest_group = geometry.groups[journal_groups..].map(group => group.size).max() else 1
  sure_pages = count_sure_pages(geometry, Journal.new(geometry, journal_groups), largest_group)

  // Swapping two pages is the least that regrouping needs.
  if sure_pages < 2 { fail Misfit.journal_too_small(journal_groups) }

  var first_numbers: List<Int> = [0]
  for at, group in geometry.groups[journal_groups..] {
    first_numbers.push(first_numbers[at] + group.size)
  }

  Layout { geometry, journal_groups, largest_group, sure_pages, first_numbers }
}

pub fn Layout.group_count(self) -> Int { @geometry.groups.size }

pub fn Layout.group_size(self, group: Int) -> Int { @geometry.groups[group].size }

// Whether this is one of the groups where pages live.
pub fn Layout.is_home(self, group: Int) -> Bool { @journal_groups <= group < @geometry.groups.size }

pub fn Layout.has_slot(self, slot: Slot) -> Bool {
  @is_home(slot.group) and 0 <= slot.index < @group_size(slot.group)
}

// Whether this page could be written to this slot.
pub fn Layout.can_hold(self, slot: Slot, held: Page) -> Bool {
  @has_slot(slot) and held.contents_size() <= @page_capacity()
}

// On a new card, pages are numbered in the order of their slots. This is a group's first.
pub fn Layout.first_number(self, group: Int) -> Int { @first_numbers[group - @journal_groups] }

// The group that a page was in when the card was new.
pub fn Layout.original_group(self, number: Int) -> Int {
  @journal_groups + @first_numbers.partition_point(first => first <= number) - 1
}

pub fn Layout.home_page_count(self) -> Int { @first_number(@group_count()) }

pub fn Layout.page_capacity(self) -> Int { page.capacity(@geometry.page_size) }

pub fn Layout.full_entry_size(self, page_count: Int) -> Int {
  largest_entry_size(@geometry, page_count)
}
