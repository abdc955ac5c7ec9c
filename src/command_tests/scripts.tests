// How `apply` reads a script, and what a mistake in it or a cut leaves changed.
import server/scenarios { run_command, write_file }
import ./helpers { card_bytes, failure, output_of, with_card }

with scenarios

test "a script stops at the first commit that fails, and a mistake in it changes nothing" {
  with_card(() => {
    write_file("script", "put a 1\nput b 2\nbegin\ndelete a\nput c 3\ncommit\n")
    expect output_of("c apply script") == ""
    expect run_command("c apply", input: "put x 1\nbegin\n")
      == failure(2, "line 2: `begin` has no `commit`")
    expect run_command("c apply", input: [0xff, '\n']) == failure(2, "the script isn't UTF-8")

    many = List.filled_by(25, n => "put key{n} {"x".repeat(80)}\n").join("")
    outcome = run_command("c apply", input: "put d 4\nbegin\n{many}commit\nput e 5\n")
    expect outcome.exit_code == 1
    expect outcome.stderr
      == "neighbors: stopped at line 2, with all before it committed\n"
        + "neighbors: the commit and its bystanders don't fit in the journal\n"
    expect output_of("c list") == "b 2\nc 3\nd 4\n"
  })
}

test "a script whose last line has no newline changes nothing" {
  (script, line) = each(
    ("delete ann", 1),
    ("put ben lesson 1\nput anna lesson 1", 2),
    ("begin\nput cy lesson 1\ndelete anna\ncommit", 4),
    ("put dee lesson 1\n# and now the oth", 2),
  )
  command = each("c apply", "c apply script")
  with_card(() => {
    expect output_of("c apply", input: "put ann lesson 3\nput anna lesson 7\n") == ""
    bytes = card_bytes()
    write_file("script", script)
    expect run_command(command, input: script)
      == failure(2, "line {line}: the newline is missing, so the script may have been cut short")
    expect output_of("c apply", input: "") == "" and card_bytes() == bytes
    expect output_of("c list") == "ann lesson 3\nanna lesson 7\n"
  })
}

table ScriptLine | words: Str {
  put            | "put anna 12"
  put_accented   | "put ann\u{e9} \u{e9}"
  delete         | "delete anna"
  begin          | "begin"
  commit         | "commit"
  comment        | "# a"
  blank          | " "
}

test "wherever a script is cut, only its whole lines can change a record" (
  lines: [ScriptLine; 3],
  has_returns: Bool,
) {
  script = lines.map(line => line.words + if has_returns { "\r\n" } else { "\n" }).join("")
  with_card(() => {
    _ = output_of("c apply", input: "put ann 3\nput anna 7\n")
    start = card_bytes()
    var after_whole_lines: List<Text> = [output_of("c list")]
    for size in 1..=script.size {
      write_file("c", start)
      arrived = script.bytes[..size]
      outcome = run_command("c apply", input: arrived)
      if arrived.ends_with("\n") {
        after_whole_lines.push(output_of("c list"))
      } else {
        expect after_whole_lines.has(output_of("c list"))
        expect outcome.exit_code == 2
      }
    }
  })
}
