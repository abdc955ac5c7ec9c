fn put(key: Str, value: Str) -> Change { Change { key, value: copy value.bytes } }

test "changes stand alone, or are gathered between begin and commit" {
  expect parse("# a note\nput a  two words \n\nbegin\nput b\ndelete a\ncommit\n") == [
    Commit { line: 2, changes: [put("a", " two words ")] },
    Commit { line: 4, changes: [put("b", ""), Change { key: "a", value: none }] },
  ]
}

test "a mistake is reported with its line" {
  expect parse(each("get a\n", "delete a b\n", " put a 1\n")) fails Mistake {
    line: 1,
    problem: :unknown_line,
  }

  expect parse(each("put\n", "delete\n", "put a\tb 1\n")) fails Mistake {
    line: 1,
    problem: :bad_key,
  }

  expect parse("begin\nbegin\n") fails Mistake { line: 2, problem: :nested_begin }
  expect parse("put a 1\ncommit\n") fails Mistake { line: 2, problem: :stray_commit }
  expect parse("\nbegin\nput a 1\n") fails Mistake { line: 2, problem: :unfinished }
}

test "a missing newline is reported, whatever the last line is and whatever else is wrong" {
  first = each("put a 1", "", "begin", "get a")
  last = each("put a 1", "commit", "# a", " ", "delete a\r", "pu", "put a \u{e9}").bytes
  expect parse(concat([first, "\n", last[..each(1..=last.size)]])) fails Mistake {
    line: 2,
    problem: :no_newline,
  }
}
