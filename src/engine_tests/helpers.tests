// The cards and changes that the engine's tests share. They run on a card in memory.
import ../card { Card }
import ../fake_card { FakeCard }
import ../geometry
import ../layout { Layout }
import ../pager
import ../records { Change, Record, Records, open }

with Card = FakeCard.new(test_layout().geometry)

// Twelve pages for records.
pub fn test_layout() -> Layout {
  Layout.new(geometry.parse("page-size 128\ngroups 0-43 of 4"), 8) catch _ { panic("it's valid") }
}

pub table Shape | description: Str                  | journal_groups: Int {
  even          | "page-size 128\ngroups 0-55 of 4" | 8
  single        | "page-size 128\ngroups 0-35 of 1" | 12
  uneven        | "page-size 128\ngroups 0-1 of 1\ngroups 2-25 of 3\ngroup 26 28 30 32 34\ngroup 27 29\ngroup 31\ngroups 35-50 of 4\ngroup 33" | 10
}

pub fn Shape.layout(self) -> Layout { Layout.new(geometry.parse(@description), @journal_groups) }

pub type GroupSize = Int where 1 <= it <= 6
pub type PageCount = Int where 0 <= it <= 8

pub fn layout_of(journal_sizes: [GroupSize; 8], home_sizes: [GroupSize; 8]) -> Layout {
  var description = "page-size 128", first = 0
  for size in journal_sizes[..] + home_sizes[..] {
    description.add("\ngroup {first}-{first + size - 1}")
    first += size
  }

  Layout.new(geometry.parse(description), 8)
}

// How much of a value fits in a page, beside a key of one letter.
pub fn piece_size() -> Int { test_layout().page_capacity() - 7 }

pub fn put(key: Str, size: Int) -> Change {
  Change { key, value: List.filled_by(size, i => u8.wrap(i)) }
}

pub fn delete(key: Str) -> Change { Change { key, value: none } }

pub fn record(key: Str, size: Int) -> Record {
  Record { key, value: List.filled_by(size, i => u8.wrap(i)) }
}

// Replaces the card with a newly formatted one, and opens it.
pub fn formatted(layout: Layout) -> Records {
  Card.replace_with(layout.geometry)
  pager.format(layout)
  open(layout)
}

// Fills a new card with records of these many pages, whose keys are 0, 1 and so on.
pub fn filled(layout: Layout, lengths: [Int]) -> Records {
  var records = formatted(layout)
  for key, pages in lengths { records.commit([put("{key}", 80 * pages)]) }
  records.checkpoint()
  records
}

// Passes `run` 0, 1, 2 and so on, as the writes and syncs to allow before it cuts the power, until
// it returns false to say that it finished before the cut.
pub fn cut_at_each_step<E>(run: fn(Int) -> Bool fails E) {
  for cut_after in 0..1000 {
    if not run(cut_after) { return }
  }

  panic("it never finished without a cut")
}
