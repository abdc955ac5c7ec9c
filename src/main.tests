// These tests run the real main on a simulated machine.
import server/scenarios { check_concurrent, read_file, run_command, write_file }
import ./command_tests/helpers { card_bytes, failure, output_of, stat, with_card }
import ./command_tests/sample_cards { fill_journal }

test "records are put, read, listed and deleted" with scenarios {
  with_card(() => {
    for command in ["put bo -1", "put ama 'lesson 3'", "checkpoint", "put cy 'a\tb'"] {
      expect output_of("c {command}") == ""
    }

    expect output_of("c get cy") == "a\tb\n"
    expect output_of("c list") == "ama lesson 3\nbo -1\ncy a\u{fffd}b\n"
    expect output_of("c delete bo") == ""
    expect run_command("c {each("get", "delete")} bo") == failure(1, "there's no record bo")
  })
}

test "what can't be done is explained" with scenarios {
  with_card(() => {
    expect run_command("c put a {"x".repeat(600)}")
      == failure(1, "on this card, that key's value can have at most 356 bytes")
    expect run_command("c put 'a b' 1").exit_code == 2
    expect run_command("c format groups") == failure(2, `"c": it already exists`)
    expect run_command("d put a 1") == failure(2, `"d": no such file or folder`)
    expect run_command("groups list") == failure(2, "groups isn't a whole card")
    expect run_command("d format groups --journal 3") == failure(
      2,
      "a journal of 3 groups is too small for two pages and their bystanders (see --journal)",
    )
    write_file("groups", "page-size 128\ngroup 0 2")
    expect run_command("d format groups") == failure(2, "page 1 isn't in any group")
    expect read_file("d") is none
  })
}

// The first version made this card. Pages have moved, and a cut has left group 10 scrambled.
const first_card: [u8] = embed "golden/first.card"

test "a card that the first version wrote keeps its records" with scenarios {
  with_card(() => {
    write_file("c", first_card)
    expect output_of("c map") == "group 8: 6 6\ngroup 9: 0 .\ngroup 10: 0 0\n"
    expect (stat("commits"), stat("bystander copies"), stat("pages moved")) == (18, 12, 2)
    listed = "a 6\nb old\nc 6\nlong {"x".repeat(150)}\n"
    expect output_of("c list") == listed and output_of("c check") == "whole records: 4\n"
    expect output_of("c checkpoint") == "" and output_of("c list") == listed
  })
}

table Concurrent | arguments: Str {
  put            | "c put e new"
  put_new        | "c put f new"
  delete         | "c delete e"
  checkpoint     | "c checkpoint"
  list           | "c list"
  check          | "c check"
  wipe           | "c wipe"
}

test "two commands at once act as if one ran after the other" (
  first: Concurrent,
  second: Concurrent,
) with scenarios {
  set_time_limit(120s)
  with_card(() => {
    fill_journal()
    check_concurrent(first.arguments, second.arguments, reads: ["c list"])
  })
}

test "a card that the first version wrote can be copied" with scenarios {
  with_card(() => {
    write_file("c", first_card)
    expect output_of("c copy d").ends_with("whole records: 4\n")
    expect output_of("d list") == output_of("c list")
  })
}

test "a copy takes its turn with a writer" with scenarios {
  with_card(() => {
    fill_journal()
    (first, second) = each(("c copy d", "c put e new"), ("c put e new", "c copy d"))
    check_concurrent(first, second, reads: ["c list", "d list"])
  })
}

test "a card that the first version wrote can be wiped" with scenarios {
  with_card(() => {
    write_file("c", first_card)
    (listed, counts) = (output_of("c list"), output_of("c map"))
    expect output_of("c wipe") == ""
    expect output_of("c list") == listed and output_of("c map") == counts
    expect output_of("c delete long") + output_of("c wipe") == ""
    expect not card_bytes().contains("long") and not card_bytes().contains("xxx")
  })
}
