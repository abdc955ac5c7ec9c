// A card that the first version wrote still works.
import server/scenarios { write_file }
import ./helpers { card_bytes, output_of, stat, with_card }

with scenarios

// The first version made this card. Pages have moved, and a cut has left group 10 scrambled.
const first_card: [u8] = embed "../golden/first.card"

test "a card that the first version wrote keeps its records" {
  with_card(() => {
    write_file("c", first_card)
    expect output_of("c map") == "group 8: 6 6\ngroup 9: 0 .\ngroup 10: 0 0\n"
    expect (stat("commits"), stat("bystander copies"), stat("pages moved")) == (18, 12, 2)
    listed = "a 6\nb old\nc 6\nlong {"x".repeat(150)}\n"
    expect output_of("c list") == listed and output_of("c check") == "whole records: 4\n"
    expect output_of("c checkpoint") == "" and output_of("c list") == listed
  })
}

test "a card that the first version wrote can be copied" {
  with_card(() => {
    write_file("c", first_card)
    expect output_of("c copy d").ends_with("whole records: 4\n")
    expect output_of("d list") == output_of("c list")
  })
}

test "a card that the first version wrote can be wiped" {
  with_card(() => {
    write_file("c", first_card)
    (listed, counts) = (output_of("c list"), output_of("c map"))
    expect output_of("c wipe") == ""
    expect output_of("c list") == listed and output_of("c map") == counts
    expect output_of("c delete long") + output_of("c wipe") == ""
    expect not card_bytes().contains("long") and not card_bytes().contains("xxx")
  })
}
