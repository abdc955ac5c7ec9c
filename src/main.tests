// The basic commands, run by the real main on a simulated machine. Each other subject has a file in
// command_tests/.
import server/scenarios { read_file, run_command, write_file }
import ./command_tests/helpers { failure, output_of, with_card }

test "records are put, read, listed and deleted" with scenarios {
  with_card(() => {
    for command in ["put bo -1", "put ama 'lesson 3'", "checkpoint", "put cy 'a\tb'"] {
      expect output_of("c {command}") == ""
    }

    expect output_of("c get cy") == "a\tb\n"
    expect output_of("c list") == "ama lesson 3\nbo -1\ncy a\u{fffd}b\n"
    expect output_of("c delete bo") == ""
    expect run_command("c {each("get", "delete")} bo") == failure(1, "there's no record bo")
  })
}

test "what can't be done is explained" with scenarios {
  with_card(() => {
    expect run_command("c put a {"x".repeat(600)}")
      == failure(1, "on this card, that key's value can have at most 356 bytes")
    expect run_command("c put 'a b' 1").exit_code == 2
    expect run_command("c format groups") == failure(2, `"c": it already exists`)
    expect run_command("d put a 1") == failure(2, `"d": no such file or folder`)
    expect run_command("groups list") == failure(2, "groups isn't a whole card")
    expect run_command("d format groups --journal 3") == failure(
      2,
      "a journal of 3 groups is too small for two pages and their bystanders (see --journal)",
    )
    write_file("groups", "page-size 128\ngroup 0 2")
    expect run_command("d format groups") == failure(2, "page 1 isn't in any group")
    expect read_file("d") is none
  })
}
