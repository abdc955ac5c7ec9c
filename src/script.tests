fn put(key: Str, value: Str) -> Change { Change { key, value: copy value.bytes } }

test "changes stand alone, or are gathered between begin and commit" {
  expect parse("# a note\nput a  two words \n\nbegin\nput b\ndelete a\ncommit\n") == [
    Commit { line: 2, changes: [put("a", " two words ")] },
    Commit { line: 4, changes: [put("b", ""), Change { key: "a", value: none }] },
  ]
}

test "a mistake is reported with its line" {
  expect parse(each("get a", "delete a b", " put a 1")) fails Mistake {
    line: 1,
    problem: :unknown_line,
  }

  expect parse(each("put", "delete", "put a\tb 1")) fails Mistake { line: 1, problem: :bad_key }
  expect parse("begin\nbegin") fails Mistake { line: 2, problem: :nested_begin }
  expect parse("put a 1\ncommit") fails Mistake { line: 2, problem: :stray_commit }
  expect parse("\nbegin\nput a 1") fails Mistake { line: 2, problem: :unfinished }
}
