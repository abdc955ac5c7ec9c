// What the commands' tests share. They run the real main on a simulated machine.
import server/scenarios { CommandResult, read_file_bytes, run_command, write_file }
import ../main

// What `format` prints for the card of `with_card`.
pub const card_shape =
  "card: 64 pages of 128 bytes in 16 groups\njournal: groups 0-7\nlargest record: 4 pages\n"

// Where things are in that card's file.
pub const description_offset = 36
pub const pages_offset = 4096
pub const page_size = 128
pub const pages_per_group = 4
pub const file_size = pages_offset + 64 * page_size

// Runs a scene with a new card named c. Its journal is groups 0 to 7, and it has 32 more pages.
pub fn with_card(scene: fn()) {
  scenarios.run(
    main.main,
    autostart: false,
    files: [("groups", "page-size 128\ngroups 0-63 of 4\n")],
    () => {
      expect output_of("c format groups --journal 8") == card_shape
      scene()
    },
  )
}

// Runs a command that has to succeed, and returns what it printed.
pub fn output_of(arguments: Str, input: Str = "") -> Text {
  outcome = run_command(arguments, input: input)
  expect outcome.exit_code == 0 and outcome.stderr == ""
  outcome.stdout
}

pub fn failure(exit_code: Int, message: Str) -> CommandResult {
  CommandResult { exit_code, stderr: "neighbors: {message}\n" }
}

// What `check` gives for a damaged card.
pub fn damage_report(stdout: Str) -> CommandResult { CommandResult { exit_code: 4, stdout } }

pub const journal_damaged = "journal damaged: recent commits may be lost\n"

// One of the figures that `stats` prints.
pub fn stat(name: Str) -> Int {
  line = output_of("c stats").lines().filter_map(line => line.strip_prefix("{name}: ")?.to_int())
  line.first() else panic("there's no such line")
}

// A script's line that fills a record with the last digit of `turn`.
pub fn put_digits(key: Str, turn: Int, size: Int) -> Text {
  "put {key} {"{turn % 10}".repeat(size)}\n"
}

pub fn card_bytes() -> List<u8> { read_file_bytes("c") else panic("the card exists") }

// Changes one bit of a group's first page, in the file itself.
pub fn damage_group(group: Int) {
  var bytes = card_bytes()
  bytes[pages_offset + group * pages_per_group * page_size] ^= 1
  write_file("c", bytes)
}
