// A card whose file is cut short is damaged: it can be checked and rescued, and nothing else.
import server/scenarios { read_file, read_file_bytes, remove_file, run_command, write_file }
import ./helpers {
  card_bytes, card_shape, damage_report, description_offset, failure, file_size, journal_damaged,
  output_of, page_size, put_digits, with_card,
}

with scenarios

const cut_short = "file cut short\n"

// Replaces the card with a new one that has these groups.
fn reformat(groups: Str) {
  remove_file("c")
  write_file("groups", "page-size {page_size}\n{groups}")
  _ = output_of("c format groups --journal 8")
}

// Leaves the card's file with only its first bytes, and returns them.
fn cut_file(size: Int) -> List<u8> {
  var bytes = card_bytes()
  bytes.truncate(size)
  write_file("c", bytes)
  bytes
}

// Returns what `check` prints, and the listing of what's rescued.
fn rescue(name: Str) -> (Text, Text) {
  findings = run_command("{name} check").stdout
  expect output_of("{name} copy rescued --rescue").ends_with(findings)
  listing = output_of("rescued list")
  remove_file("rescued")
  (findings, listing)
}

test "a card whose file lacks its last byte is checked and rescued" {
  with_card(() => {
    _ = output_of("c put ann 1") + output_of("c checkpoint")
    bytes = cut_file(file_size - 1)
    findings = cut_short + "unreadable pages in group 15: 1\nwhole records: 1\n"
    expect run_command("c check") == damage_report(findings)
    expect run_command("c copy d")
      == failure(4, "the card is damaged: see `check`, or use --rescue")
    expect output_of("c copy d --rescue") == card_shape + findings
    expect output_of("d list") == "ann 1\n" and card_bytes() == bytes
  })
}

test "every other command refuses a file that's cut short, even if it lacks nothing of use" {
  with_card(() => {
    reformat("groups 32-63 of 4\ngroups 0-31 of 4\n")
    _ = output_of("c put a 1")
    bytes = cut_file(file_size - 1)
    expect run_command("c check") == damage_report(cut_short + "whole records: 1\n")
    reads = ["get a", "list", "map", "stats", "regroup --dry-run"]
    for command in reads[..] + ["put a 2", "delete a", "apply", "checkpoint", "regroup", "wipe"] {
      expect run_command("c {command}") == failure(4, "the card is damaged: its file is cut short")
    }

    expect run_command("c --bad-group 16 check") == run_command("c --bad-group 16 list")
    expect card_bytes() == bytes
  })
}

test "a file with only its label has no whole record" {
  with_card(() => {
    _ = output_of("c put a 1")
    _ = cut_file(description_offset + (read_file("groups") else panic("it was given")).size)
    unreadable = List.filled_by(8, n => "unreadable pages in group {8 + n}: 4\n").join("")
    expect rescue("c") == (cut_short + journal_damaged + unreadable + "whole records: 0\n", "")
  })
}

// Where the journal's eight groups are in a file of 48 pages.
table Order | groups: Str {
  first     | "groups 0-47 of 4"
  last      | "groups 16-47 of 4\ngroups 0-15 of 4"
  anchors   | "groups 40-47 of 4\ngroups 0-39 of 4"
  mixed     | "groups 0-7 of 4\ngroup 47 8 9 10\ngroup 11 46 12 13\ngroup 14 15 44 42\ngroups 16-27 of 4\ngroup 45 28 29 30\ngroup 31 43 32 33\ngroups 34-41 of 4"
}

type Learner = Int where 0 <= it < 4
type Lesson = short | full_page | long | deleted
type Event = commit([(Learner, Lesson); 2]) | checkpoint | cut_checkpoint(Learner)

// Returns the card's listing after each event.
fn listings_after(events: [Event]) -> List<Text> {
  var listings: List<Text> = [""]
  for turn, event in events {
    match event {
      :commit(changes) => {
        lines = changes.map(((learner, lesson)) => match lesson {
          :short => put_digits("{learner}", turn, 5)
          :full_page => put_digits("{learner}", turn, 89)
          :long => put_digits("{learner}", turn, 150)
          :deleted => "delete {learner}\n"
        })

        _ = output_of("c apply", input: "begin\n{lines.join("")}commit\n")
      }
      :checkpoint => _ = output_of("c checkpoint")
      :cut_checkpoint(writes) => _ = run_command("c --cut-power-at {writes + 1} checkpoint")
    }

    listings.push(output_of("c list"))
  }

  listings
}

type PageCount = Int where 1 <= it <= 48
type KeptBytes = Int where 0 <= it < page_size

test "a file of any length is rescued as if its missing pages were scrambled, and else refused" (
  order: Order,
  events: [Event; 6],
  cuts: [(PageCount, KeptBytes); 4],
) {
  set_time_limit(120s)
  with_card(() => {
    reformat(order.groups)
    listings = listings_after(events)
    whole = card_bytes()
    for (missing_pages, kept_bytes) in cuts {
      start = whole.size - missing_pages * page_size
      write_file("twin", whole[..start] + whole[start..].map(byte => ~byte))
      (expected_findings, expected_listing) = rescue("twin")

      write_file("c", whole[..start + kept_bytes])
      (findings, listing) = rescue("c")
      expect findings == cut_short + expected_findings and listing == expected_listing
      expect listings.any(earlier => listing.lines().all(line => earlier.lines().has(line)))
      for command in ["check", "list", "put a 1", "copy d"] {
        expect run_command("c {command}").exit_code == 4
      }

      expect card_bytes() == whole[..start + kept_bytes] and read_file_bytes("d") is none
    }
  })
}
