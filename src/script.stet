// Reads a script of changes. Each is a commit of its own, unless it's between `begin` and `commit`.
//
//     put ama lesson 3, scored 9
//     begin
//     put bo lesson 1
//     delete cy
//     commit
import ./records { Change, Key }

// `line` is where the commit begins in the script.
pub data Commit { line: Int, changes: List<Change> }

pub table Problem | message: LogLine {
  unknown_line    | "expected `put KEY VALUE`, `delete KEY`, `begin` or `commit`"
  bad_key         | "a key has to be one word, with no control characters"
  nested_begin    | "`begin` comes before the last one's `commit`"
  stray_commit    | "`commit` has no `begin`"
  unfinished      | "`begin` has no `commit`"
  no_newline      | "the newline is missing, so the script may have been cut short"
}

pub data Mistake { line: Int, problem: Problem }

pub data NotText {}

fn parse_change(text: Str, line: Int) -> Change {
  (verb, operands) = text.cut(' ')
  (key, value) = (operands else "").cut(' ')
  contents: List<u8>? = match (verb, value) {
    ("put", _) => copy (value else "").bytes
    ("delete", none) => none
    else => fail Mistake { line, problem: :unknown_line }
  }

  Change { key: Key.of(key) else fail Mistake { line, problem: :bad_key }, value: contents }
}

pub fn parse(bytes: [u8]) -> List<Commit> {
  // This comes first, since a cut may look like any other mistake, or fall inside a character.
  if not bytes.is_empty() and not bytes.ends_with("\n") {
    fail Mistake { line: bytes.split('\n').count(), problem: :no_newline }
  }

  script = bytes.utf8() else fail NotText {}
  var commits = List<Commit>(), begun: Commit? = none
  for index, text in script.lines() {
    line = index + 1
    if text.is_blank() or text.starts_with("#") { continue }
    if text == "begin" {
      if begun is not none { fail Mistake { line, problem: :nested_begin } }
      begun = Commit { line, changes: [] }
    } else if text == "commit" {
      commits.push(begun.take() else fail Mistake { line, problem: :stray_commit })
    } else if edit begun is some(commit) {
      commit.changes.push(parse_change(text, line))
    } else {
      commits.push(Commit { line, changes: [parse_change(text, line)] })
    }
  }

  if begun is some(commit) { fail Mistake { line: commit.line, problem: :unfinished } }
  commits
}
