fn even(groups: Int, size: Int, page_size: Int = 512) -> Geometry {
  geometry.parse("page-size {page_size}\ngroups 0-{groups * size - 1} of {size}")
}

test "the journal gets an eighth of the groups, within limits" {
  expect Layout.new(even(7, 8), none).journal_groups == 6
  expect Layout.new(even(160, 8), none).journal_groups == 20
  expect Layout.new(even(2000, 1), none).journal_groups == 128
}

test "the smallest default journal suits any even groups" {
  expect Layout.new(even(7, each(1..20), each(128, 4096)), none).sure_pages >= 2
}

test "a journal has to hold two pages and their bystanders, and leave room for records" {
  expect Layout.new(even(9, 8), 5).sure_pages == 2
  expect Layout.new(even(9, 8), each(-1, 0, 2, 4)) fails :journal_too_small(_)
  expect Layout.new(even(9, 8), 9) fails :journal_too_large(9)
  lopsided = geometry.parse("page-size 512\ngroups 0-9 of 1\ngroup 10-99")
  expect Layout.new(lopsided, 10) fails :journal_too_small(10)
}
