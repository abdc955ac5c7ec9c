// What `copy` puts on the new card, and that it leaves none if it fails.
import server/scenarios { CommandResult, power_loss, read_file_bytes, run_command, write_file }
import ./helpers {
  card_bytes, card_shape, damage_report, failure, journal_damaged, output_of, with_card,
}
import ./sample_cards { put_learners }

with scenarios

fn unfit(key: Str, reason: Str) -> CommandResult {
  failure(1, "the record {key} doesn't fit the new card: {reason}")
}

test "a copy has every record, in order from its first page, and no history" {
  rescue = each("", " --rescue")
  with_card(() => {
    put_learners()
    _ = output_of("c delete ben") + output_of("c put abe 'a\tb'")
    bytes = card_bytes()
    expect output_of("c copy d{rescue}") == card_shape + "whole records: 8\n"
    expect card_bytes() == bytes
    expect output_of("d list") == output_of("c list") and output_of("d get abe") == "a\tb\n"
    expect output_of("d map") == "group 8: 0 0 0 0\ngroup 9: 0 0 0 0\ngroup 10: 0 0 0 0\n"
    expect output_of("d stats").contains(
      "pages in the journal: 0\ncommits: 0\nbystander copies: 0\n"
        + "bystander copies had no page moved: 0\npages moved: 0\n"
    )

    // The last of those groups has fay's second page, gus and hal.
    expect run_command("d --bad-group 10 check")
      == damage_report("unreadable pages in group 10: 4\nbroken: fay\nwhole records: 5\n")
  })
}

test "a copy of a card with no records is just what `format` makes" {
  (copying, formatting) = each(
    ("", "groups --journal 8"),
    (" --journal 7", "groups --journal 7"),
    (" groups", "groups"),
    (" groups --journal 9", "groups --journal 9"),
  )
  with_card(() => {
    expect output_of("c copy d{copying}")
      == output_of("e format {formatting}") + "whole records: 0\n"
    expect read_file_bytes("d") == read_file_bytes("e")
  })
}

test "a damaged card is copied only by a rescue, which takes its whole records" {
  with_card(() => {
    put_learners()
    bytes = card_bytes()
    expect run_command("c --bad-group 9 copy d")
      == failure(4, "the card is damaged: see `check`, or use --rescue")
    expect read_file_bytes("d") is none

    write_file("larger", "page-size 256\ngroups 0-127 of 8\n")
    expect output_of("c --bad-group 9 --bad-group 0 copy d larger --rescue")
      == "card: 128 pages of 256 bytes in 16 groups\njournal: groups 0-5\nlargest record: 3 pages\n"
        + journal_damaged
        + "unreadable pages in group 9: 3\nbroken: ben\nbroken: cyd\nbroken: fay\nwhole records: 4\n"
    expect output_of("d list")
      == "ama lesson 4\neve lesson 2\ngus {"g".repeat(100)}\nhal lesson 1\n"
    expect card_bytes() == bytes
    expect output_of("c copy spare") == card_shape + "whole records: 8\n"
  })
}

test "a copy names the first record that doesn't fit, and leaves no file" {
  with_card(() => {
    put_learners()
    expect run_command("c copy d --journal 5")
      == unfit("cyd", "on this card, that key's value can have at most 174 bytes")
    expect run_command("c copy d --journal 14") == unfit("fay", "the card is full")

    write_file("larger", "page-size 256\ngroups 0-127 of 8\n")
    _ = output_of("c copy e larger") + output_of("e put {"k".repeat(90)} 1")
    expect run_command("e copy d groups")
      == unfit("k".repeat(90), "on this card, a key can have at most 89 bytes")
    expect read_file_bytes("d") is none
  })
}

test "a copy never replaces a file, and needs a whole card and a good description" {
  with_card(() => {
    put_learners()
    for name in ["c", "groups"] {
      bytes = read_file_bytes(name)
      expect run_command("c copy {name} groups") == failure(2, "\"{name}\": it already exists")
      expect read_file_bytes(name) == bytes
    }

    expect run_command("groups copy d --rescue") == failure(2, "groups isn't a whole card")
    expect run_command("c --bad-group 16 copy d") == failure(2, "the card has no group 16")
    write_file("groups", "page-size 128\ngroup 0 2")
    expect run_command("c copy d groups") == failure(2, "page 1 isn't in any group")
    expect read_file_bytes("d") is none
  })
}

test "a copy whose power is cut prints nothing and leaves no card" {
  // Each of the new card's groups is written in turn, and then its anchor.
  write_number = each(1..=17)
  with_card(() => {
    put_learners()
    bytes = card_bytes()
    group = if write_number == 17 { 1 } else { write_number - 1 }
    expect run_command("c --cut-power-at {write_number} copy d")
      == failure(3, "the power was cut, and group {group} is scrambled")
    expect read_file_bytes("d") is none and card_bytes() == bytes
    expect output_of("c --cut-power-at 18 copy d").ends_with("whole records: 8\n")
  })
}

test "if the machine itself fails, a copy is whole or doesn't pass for sound" {
  set_time_limit(120s)
  with_card(() => {
    put_learners()

    // A writer clears its mark without a sync, so that's settled before the bytes are compared.
    power_loss()
    (listed, bytes) = (output_of("c list"), card_bytes())
    outcome = simulate(() => run_command("c copy d"))
    power_loss()

    expect card_bytes() == bytes
    if outcome.exit_code == 0 or run_command("d check").exit_code == 0 {
      expect output_of("d list") == listed
    }

    // Any other code is a failure, but for 137, which is a kill or a loss of power.
    if outcome.exit_code is not 0 | 137 {
      expect outcome.stdout == ""

      // The warning may be lost on its way too, so this looks at what the program tried to write.
      warned = Stderr.write.calls.any(call => call.args.bytes.contains("removing it failed too"))
      expect read_file_bytes("d") is none or warned
    }
  })
}
