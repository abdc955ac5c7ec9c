import ./card { Card }
import ./fake_card { FakeCard }
import ./geometry

// Twelve pages for records.
fn test_layout() -> Layout {
  Layout.new(geometry.parse("page-size 128\ngroups 0-43 of 4"), 8) catch _ { panic("it's valid") }
}

with Card = FakeCard.new(test_layout().geometry)

fn formatted() -> Records {
  pager.format(test_layout())
  open(test_layout())
}

// How much of a value fits in a page, beside a key of one letter.
fn piece_size() -> Int { test_layout().page_capacity() - 7 }

fn put(key: Str, size: Int) -> Change {
  Change { key, value: List.filled_by(size, i => u8.wrap(i)) }
}

fn delete(key: Str) -> Change { Change { key, value: none } }

test "a value of any allowed size reads back" {
  var records = formatted()
  change = put("a", each(0, 1, piece_size(), piece_size() + 1, 4 * piece_size()))
  records.commit([change])
  expect records.get("a") == change.value and open(test_layout()).get("a") == change.value
  expect records.get("b") is none
}

test "the last change to a key counts" {
  var records = formatted()
  records.commit([put("b", 1), put("a", 300), delete("b"), delete("c"), put("c", 2), put("a", 3)])
  expect records.keys() == ["a", "c"] and records.get("a") == [0, 1, 2]
  expect records.free_page_count() == 10
}

test "a refused commit changes nothing" {
  var records = formatted()
  largest = piece_size() * test_layout().sure_pages
  expect records.commit([put("a", 1), put("b", largest + 1)]) fails Refusal.value_too_long(largest)
  expect records.commit([put("k".repeat(piece_size() + 1), 0)]) fails Refusal.key_too_long(
    piece_size()
  )
  expect records.count() == 0 and records.free_page_count() == 12
}

test "a full card takes a record only in place of another" {
  var records = formatted()
  for key in ["a", "b", "c"] { records.commit([put(key, 4 * piece_size())]) }
  expect records.commit([put("d", 0)]) fails Refusal.card_full
  records.commit([put("d", 200), delete("b")])
  expect open(test_layout()).keys() == ["a", "c", "d"] and records.free_page_count() == 2
}

test "pages that aren't a whole record are reported" {
  var records = formatted()
  stray = each(Piece { key: "a", position: 1, bytes: [] }.encode(), copy "?".bytes)
  records.pager.commit(Map.of_pairs([(0, some(stray))]))
  expect open(test_layout()) fails Damage {}
}
