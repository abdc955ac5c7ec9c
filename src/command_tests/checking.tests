// What `check` finds and prints.
import server/scenarios { run_command }
import ./helpers { card_bytes, damage_report, failure, journal_damaged, output_of, with_card }
import ./sample_cards { lose_entry_after_cut, put_learners, renew_all }

with scenarios

test "a check says what's damaged, and changes nothing" {
  with_card(() => {
    put_learners()
    bytes = card_bytes()
    expect output_of("c check") == "whole records: 8\n"
    expect run_command("c --bad-group 3 check")
      == damage_report(journal_damaged + "whole records: 7\n")
    expect run_command("c --bad-group 0 --bad-group 1 check")
      == damage_report(journal_damaged + "whole records: 8\n")
    expect run_command("c --bad-group 15 --bad-group 9 check") == damage_report(
      "unreadable pages in group 9: 3\nunreadable pages in group 15: 4\n"
        + "broken: ben\nbroken: cyd\nbroken: fay\nwhole records: 4\n"
    )
    expect card_bytes() == bytes
  })
}

test "a check exits with 4 just when a listing does, and else prints one line" {
  group = each(0..16)
  with_card(() => {
    put_learners()
    checked = run_command("c --bad-group {group} check")
    listed = run_command("c --bad-group {group} list")
    expect checked.exit_code == listed.exit_code
    expect (checked.exit_code == 0)
      == (checked.stdout == "whole records: {listed.stdout.lines().size}\n")
  })
}

test "a check reports a page that's newer than the journal" {
  with_card(() => {
    lose_entry_after_cut("put a earlier\n{renew_all}", 3)
    expect run_command("c check")
      == damage_report(journal_damaged + "unreadable pages in group 8: 3\nwhole records: 1\n")
  })
}

// This shows a limit, which README.md gives.
test "if a round's first commit is cut and its anchor is lost, the round before is in doubt" {
  with_card(() => {
    _ = output_of("c apply", input: "put a old\nput b old\n")
    _ = output_of("c checkpoint") + output_of("c put b new") + output_of("c checkpoint")
    expect run_command("c --cut-power-at 1 put c new").exit_code == 3
    expect run_command("c --bad-group 1 check")
      == damage_report(journal_damaged + "unreadable pages in group 8: 1\nwhole records: 1\n")
  })
}

// This shows a limit, which README.md gives.
test "two bad groups of the journal can cost records that are intact at home" {
  with_card(() => {
    _ = output_of("c apply", input: "put a 1\nput b 1\n") + output_of("c checkpoint")
    expect run_command("c --bad-group 0 --bad-group 2 check")
      == damage_report(journal_damaged + "unreadable pages in group 8: 2\nwhole records: 0\n")
  })
}

test "a check refuses a file that isn't a whole card" {
  with_card(() => {
    expect run_command("groups check") == failure(2, "groups isn't a whole card")
  })
}
