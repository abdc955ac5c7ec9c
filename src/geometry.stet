// Says which pages of a card share a physical group, and reads that from a description like this:
//
//     page-size 512
//     groups 0-63 of 8    # Eight groups, each of eight pages in a row.
//     group 64 66 68-69   # One group, whose pages needn't be side by side.
//     group 65 67

// The pager keeps a little memory for every page, so a slip of the finger mustn't ask for billions.
pub const max_pages = 1 << 24

pub const min_page_size = 128
const max_page_size = 65536

pub type PageSize = Int where min_page_size <= it <= max_page_size

pub type Geometry {
  pub readonly page_size: PageSize,
  // The positions on the card of each group's pages. Groups are in the order of the description.
  pub readonly groups: List<List<Int>>,
}
  claim every group in @groups { group.size > 0 }

pub type Mistake =
  | unknown_line(line: Int)
  | bad_page_size(line: Int)
  | bad_pages(line: Int)
  | uneven_groups(line: Int)
  | repeated_page(line: Int, position: Int)
  | missing_page(position: Int)
  | no_page_size
  | no_groups

pub Mistake is Shown {
  fn text(self) -> LogLine {
    match self {
      :unknown_line(line) =>
        "line {line}: expected `page-size BYTES`, `group PAGES...` or `groups FIRST-LAST of N`"
      :bad_page_size(line) =>
        "line {line}: give the page size once, from {min_page_size} to {max_page_size} bytes"
      :bad_pages(line) => "line {line}: expected a page or FIRST-LAST, from 0 to {max_pages - 1}"
      :uneven_groups(line) => "line {line}: those pages don't divide into groups of that size"
      :repeated_page(line, position) => "line {line}: page {position} is already in a group"
      :missing_page(position) => "page {position} isn't in any group"
      :no_page_size => "the page size is missing"
      :no_groups => "there are no groups"
    }
  }
}

// The pages from `start` up to, but not including, `end`.
data Run { start: Int, end: Int } where 0 <= start < end <= max_pages

fn parse_run(word: Str) -> Run? {
  (first_digits, last_digits) = word.cut('-')
  first = try first_digits.parse_digits(10)
  last = try (last_digits else first_digits).parse_digits(10)
  if first <= last < max_pages { Run { start: Int(first), end: Int(last) + 1 } } else { none }
}

// Reads a run of pages, and marks them in `is_grouped` so that no other group can have them.
fn reserve_pages(word: Str, line: Int, edit is_grouped: List<Bool>) -> List<Int> {
  claim if succeeds { result.size > 0 }

  run = parse_run(word) else fail Mistake.bad_pages(line)
  is_grouped.grow_to(run.end, false)
  var positions = List<Int>()
  for position in run.start..run.end {
    if is_grouped[position] { fail Mistake.repeated_page(line, position) }
    is_grouped[position] = true
    positions.push(position)
  }

  positions
}

// Accepts a description only if it puts each page, from 0 to the last, in exactly one group.
pub fn parse(description: Str) -> Geometry {
  var page_size: PageSize? = none, groups = List<List<Int>>(), is_grouped = List<Bool>()
  for index, text in description.lines() {
    invariant every group in groups { group.size > 0 }

    line = index + 1
    words = text.cut('#').0.words().list()
    match words {
      [] => {}
      ["page-size", digits] => {
        if page_size is not none { fail Mistake.bad_page_size(line) }
        bytes = digits.to_int() else fail Mistake.bad_page_size(line)
        size = PageSize.of(bytes) else fail Mistake.bad_page_size(line)
        page_size = size
      }
      ["group", _, ..] => {
        groups.push(words[1..].flat_map(word => reserve_pages(word, line, edit is_grouped)))
      }
      ["groups", run, "of", digits] => {
        positions = reserve_pages(run, line, edit is_grouped)
        size = digits.to_int() else fail Mistake.uneven_groups(line)
        if size < 1 or positions.size % size != 0 { fail Mistake.uneven_groups(line) }
        for group in positions.chunks(size) { groups.push(copy group) }
      }
      else => fail Mistake.unknown_line(line)
    }
  }

  if groups.is_empty() { fail Mistake.no_groups }
  if is_grouped.find(false) is some(position) { fail Mistake.missing_page(position) }
  Geometry { page_size: page_size else fail Mistake.no_page_size, groups }
}

pub fn Geometry.page_count(self) -> Int { @groups.sum(group => group.size) }
