// No committed record is lost to a simulated power cut, or if the machine itself fails.
import server/scenarios { check_all_or_nothing, read_file_bytes, run_command, write_file }
import ./helpers {
  card_bytes, failure, output_of, page_size, pages_offset, pages_per_group, with_card,
}
import ./sample_cards { fill_journal }

with scenarios

test "a cut scrambles one whole group of the file, and no record is lost" {
  // The commit first saves the bystanders, writes home, and restarts the journal.
  (write_number, group) = each((1, 6), (2, 8), (3, 1), (4, 2))
  with_card(() => {
    fill_journal()
    expect run_command("c --cut-power-at {write_number} put e new")
      == failure(3, "the power was cut, and group {group} is scrambled")

    // A page that the engine wrote always has some zeros in a row.
    scrambled =
      card_bytes()[pages_offset..].chunks(page_size).map(page => not page.contains([0, 0, 0]))
    expect every page in 0..64 { scrambled[page] == (page / pages_per_group == group) }

    expect output_of("c list") == "a 3\nb old\nc old\nd old\ne old\n"
    expect output_of("c check") == "whole records: 5\n"
    expect output_of("c --cut-power-at 99 put e new") + output_of("c checkpoint") == ""
    expect output_of("c list") == "a 3\nb old\nc old\nd old\ne new\n"
  })
}

test "a card with interleaved groups keeps its records and its figures through a cut" {
  with_card(() => {
    write_file(
      "interleaved",
      "page-size 128\ngroups 0-31 of 4\ngroup 32 34 36 38  # interleaved with the next\n"
        + "group 33 35 37 39\ngroups 40-47 of 4",
    )
    shape =
      "card: 48 pages of 128 bytes in 12 groups\njournal: groups 0-7\nlargest record: 4 pages\n"
    expect output_of("d format interleaved --journal 8") == shape

    first = ["ann", "ben", "cy", "dee"].map(key => "put {key} lesson 1\n").join("")
    later = List.filled_by(15, n => "put ann lesson {n + 2}\n").join("")
    expect output_of("d apply", input: "begin\n{first}commit\n{later}") == ""
    expect run_command("d --cut-power-at 2 checkpoint")
      == failure(3, "the power was cut, and group 8 is scrambled")
    expect output_of("d get ben") == "lesson 1\n"
    expect output_of("d stats")
      == shape
        + "records: 4\npages in use: 4\npages free: 12\npages in the journal: 4\ncommits: 16\n"
        + "bystander copies: 9\nbystander copies had no page moved: 9\npages moved: 0\n"
        + "copies saved by regrouping: 0\n"
    expect output_of("d regroup --dry-run")
      == "would make 1 swap, for at most 4 page copies\n"
        + "bystander copies if the recorded writes are repeated: 9 before, 0 after\n"
        + "predicted saving: 5 copies\n"
    expect output_of("d delete ben") == "" and output_of("d map") == "group 8: 3 . 0 0\n"
  })
}

test "if the machine itself fails, a command happens completely or not at all" {
  command = each("c put e {"x".repeat(200)}", "c checkpoint")
  with_card(() => {
    fill_journal()
    check_all_or_nothing(command, reads: ["c list"])
  })
}

test "a format whose power is cut leaves no card" {
  write_number = each(1, 9, 17)
  with_card(() => {
    expect run_command("d --cut-power-at {write_number} format groups").exit_code == 3
    expect read_file_bytes("d") is none
  })
}
