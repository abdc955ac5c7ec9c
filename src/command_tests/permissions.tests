// A copy gets its card's permissions, and is never more open to other users than the card.
import file_details
import io
import server/scenarios { main_host, power_loss, read_file_bytes, run_command }
import ./helpers { card_shape, failure, output_of, with_card }

with scenarios

fn mode_of(path: Path) -> Int? { file_details.metadata(path, follow: true)?.mode }

// What someone who doesn't own a file, and is in these groups, may do with it.
fn rights_at(path: Path, groups: [Int]) -> Int {
  found = file_details.metadata(path, follow: true) else return 0
  (if groups.has(found.group) { found.mode >> 3 } else { found.mode }) & 7
}

fn expect_no_more_open(new: Path, card: Path) {
  for groups in [[0][..], [7], [1000], [7, 0], [7, 1000], []] {
    expect (rights_at(new, groups) & ~rights_at(card, groups)) == 0
  }
}

// Gives the card this mode and the group 7. Root can give a copy that group, but user 1000 can't.
fn share_card(mode: Int, user: Int, umask: Int) {
  file_details.chown("c", none, 7)
  file_details.chmod("c", mode)
  io.sync("c")
  main_host().edit_disk(disk => {
    (disk.user, disk.group, disk.default_umask) = (user, user, umask)
  })
}

test "a copy has its card's permissions, and its owner can read and write it" {
  (mode, expected) = each((0o600, 0o600), (0o400, 0o600), (0o640, 0o640))
  options = each("", " groups", " --rescue")
  with_card(() => {
    expect mode_of("c") == 0o644
    file_details.chmod("c", mode)
    _ = output_of("c copy d{options}")
    expect mode_of("d") == expected and mode_of("c") == mode
  })
}

type Rights = Int where 0 <= it <= 7

test "a copy lets in nobody whom its card keeps out, whatever the mode, the group and the umask" (
  group: Rights,
  others: Rights,
  is_root: Bool,
) {
  umask = each(0, 0o022, 0o077)
  with_card(() => {
    shared = group * 8 + others
    share_card(0o400 + shared, if is_root { 0 } else { 1000 }, umask)
    _ = output_of("c copy d")
    expect_no_more_open("d", "c")
    expect mode_of("d") == 0o600 + if is_root { shared } else { (group & others) * 0o11 }
  })
}

test "a copy is no more open than its card at any moment when it's stopped" {
  set_time_limit(120s)
  user = each(0, 1000)
  with_card(() => {
    share_card(0o640, user, umask: 0)
    power_loss()
    expect mode_of("c") == 0o640
    outcome = simulate(() => run_command("c copy d"))
    expect_no_more_open("d", "c")
    power_loss()
    expect_no_more_open("d", "c")
    if outcome.exit_code == 0 {
      expect mode_of("d") == if user == 0 { 0o640 } else { 0o600 }
    }
  })
}

test "on a disk that ignores modes, a copy is made only if it's no more open" {
  with_card(() => {
    main_host().edit_disk(disk => { disk.fixed_mode = 0o755 })
    expect output_of("c copy d") == card_shape + "whole records: 0\n"

    main_host().edit_disk(disk => { disk.fixed_mode = none })
    file_details.chmod("c", 0o640)
    main_host().edit_disk(disk => { disk.fixed_mode = 0o755 })
    expect run_command("c copy e")
      == failure(2, "the new card's disk would let in users whom c keeps out")
    expect read_file_bytes("e") is none
  })
}
