// How the ordinary commands refuse a damaged card, and how --bad-group simulates one.
import server/scenarios { read_file_bytes, run_command, write_file }
import ./helpers { card_bytes, failure, output_of, with_card }
import ./sample_cards { lose_entry_after_cut, renew_all }

with scenarios

test "a damaged page is reported, and not printed" {
  with_card(() => {
    _ = output_of("c put a hello")
    _ = output_of("c checkpoint")
    var bytes = card_bytes()
    bytes[bytes.find_last_where(byte => byte != 0) else panic("it isn't blank")] ^= 1
    write_file("c", bytes)
    expect run_command("c list")
      == failure(4, "the card is damaged: a page in group 15 is scrambled")
  })
}

test "a commit that's at home, but gone from the journal, isn't listed half made" {
  with_card(() => {
    lose_entry_after_cut("put a earlier\n{renew_all}", 3)
    expect run_command("c list")
      == failure(4, "the card is damaged: a page in group 8 is newer than the journal")
  })
}

test "write counts that the journal has lost track of are reported as damage" {
  with_card(() => {
    lose_entry_after_cut(renew_all, 2)
    expect run_command("c {each("map", "regroup")}")
      == failure(4, "the card is damaged: a page in group 8 is newer than the journal")
  })
}

test "a bad group is read as scrambled, for one run" {
  command = each("get a", "list", "map", "stats", "regroup --dry-run")
  with_card(() => {
    _ = output_of("c put a hello")
    (printed, bytes) = (output_of("c {command}"), card_bytes())

    // The journal doesn't reach group 7 yet.
    expect output_of("c --bad-group 7 {command}") == printed
    expect run_command("c --bad-group 15 --bad-group 7 --bad-group 15 {command}")
      == failure(4, "the card is damaged: a page in group 15 is scrambled")
    expect card_bytes() == bytes
  })
}

test "a bad group has to be on the card" {
  group = each(-1, 16)
  with_card(() => {
    expect run_command("c --bad-group {group} list") == failure(2, "the card has no group {group}")
  })
}

test "a command that writes can't have a bad group" {
  command = each("put a 1", "delete a", "apply", "checkpoint", "regroup", "format groups", "wipe")
  with_card(() => {
    _ = output_of("c put a hello")
    bytes = card_bytes()
    outcome = run_command("{each("c", "d")} --bad-group 7 {command}")
    expect outcome.exit_code == 2 and outcome.stderr.contains("a command that writes to CARD")
    expect card_bytes() == bytes and read_file_bytes("d") is none
  })
}
