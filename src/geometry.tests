test "groups may be even, uneven or interleaved" {
  card = parse("page-size 512\n\ngroups 0-3 of 2  # two pairs\ngroup 4 6 8-9\ngroup 7 5\n")
  expect card.page_size == 512
  expect "{card.groups}" == "[[0, 1], [2, 3], [4, 6, 8, 9], [7, 5]]"
  expect card.page_count() == 10
}

test "a page has to be in exactly one group" {
  expect parse("page-size 128\ngroup 0-3\ngroup 3-4") fails :repeated_page(3, 3)
  expect parse("page-size 128\ngroup 0 0") fails :repeated_page(2, 0)
  expect parse("page-size 128\ngroup 0-1 3") fails :missing_page(2)
  expect parse("page-size 128") fails :no_groups
}

test "a mistake is reported with its line" {
  expect parse("group 0") fails :no_page_size
  expect parse("page-size {each("127", "65537", "big")}") fails :bad_page_size(1)
  expect parse("page-size 128\npage-size 128") fails :bad_page_size(2)
  expect parse("group {each("3-2", "-1", "1-", "x", "0-16777216")}") fails :bad_pages(1)
  expect parse("groups 0-7 of {each("3", "0", "-2", "x")}") fails :uneven_groups(1)
  expect parse(each("group", "groups 0-7", "pages 8")) fails :unknown_line(1)
}

type Position = Int where 0 <= it < 5

test "a description is accepted exactly when it names each page once" (
  groups: List<List<Position>>,
) {
  filled = groups.filter(group => not group.is_empty())
  lines = filled.map(group => "group " + group.map(position => "{position}").join(" "))
  named = filled.flatten().sorted()
  is_valid = not named.is_empty() and every at in 0..named.size { named[at] == at }

  card = parse("page-size 128\n" + lines.join("\n")) catch _ {
    expect not is_valid
    return
  }

  expect is_valid and "{card.groups}" == "{filled}"
}
