// Storing and finding records. The engine's other subjects each have a file in engine_tests/.
import ./card { Card }
import ./fake_card { FakeCard }
import ./engine_tests/helpers { Shape, delete, formatted, piece_size, put, test_layout }

with Card = FakeCard.new(test_layout().geometry)

// These two are for the tests in engine_tests/, which can't see the index or a page's format.
pub fn page_numbers(records: Records, key: Str) -> List<Int> { records.index[key] }

pub fn key_in(contents: [u8]) -> Text { decode_piece(contents).key }

test "a value of any allowed size reads back" {
  var records = formatted(test_layout())
  change = put("a", each(0, 1, piece_size(), piece_size() + 1, 4 * piece_size()))
  records.commit([change])
  expect records.get("a") == change.value and open(test_layout()).get("a") == change.value
  expect records.get("b") is none
}

test "the last change to a key counts" {
  var records = formatted(test_layout())
  records.commit([put("b", 1), put("a", 300), delete("b"), delete("c"), put("c", 2), put("a", 3)])
  expect records.keys() == ["a", "c"] and records.get("a") == [0, 1, 2]
  expect records.free_page_count() == 10
}

test "a refused commit changes nothing" {
  var records = formatted(test_layout())
  largest = piece_size() * test_layout().sure_pages
  expect records.commit([put("a", 1), put("b", largest + 1)]) fails Refusal.value_too_long(largest)
  expect records.commit([put("k".repeat(piece_size() + 1), 0)]) fails Refusal.key_too_long(
    piece_size()
  )
  expect records.count() == 0 and records.free_page_count() == 12
}

test "a commit that the journal refuses leaves its pages free for the next" {
  var records = formatted(Shape.even.layout())
  filling = ["a", "b", "c", "d", "e", "f"].map(key => put(key, 4 * piece_size()))
  expect records.commit(filling) fails pager.TooLarge {}
  expect records.free_page_count() == 24
  for change in filling { records.commit([change]) }
  expect records.index["a"] == [0, 1, 2, 3] and records.free_page_count() == 0
}

test "a full card takes a record only in place of another" {
  var records = formatted(test_layout())
  for key in ["a", "b", "c"] { records.commit([put(key, 4 * piece_size())]) }
  expect records.commit([put("d", 0)]) fails Refusal.card_full
  records.commit([put("d", 2 * piece_size()), delete("b")])
  expect open(test_layout()).keys() == ["a", "c", "d"] and records.free_page_count() == 2
}

test "pages that aren't a whole record are reported" {
  var records = formatted(test_layout())
  stray = each(Piece { key: "a", position: 1, bytes: [] }.encode(), copy "?".bytes)
  records.pager.commit(Map.of_pairs([(0, some(stray))]))
  expect open(test_layout()) fails Damage {}
}

test "pages that aren't a whole record are found by an examination" {
  var records = formatted(test_layout())
  records.commit([put("b", piece_size())])
  records.pager.commit(Map.of_pairs([
    (1, some(Piece { key: "a", position: 1, bytes: [] }.encode())),
  ]))
  expect examine(test_layout()).broken == ["a"] and examine(test_layout()).whole.size == 1

  records.pager.commit(Map.of_pairs([(1, some(copy "?".bytes))]))
  found = examine(test_layout())
  expect found.broken == ["b"] and found.losses.unreadable[8] == 1 and not found.is_sound
}
