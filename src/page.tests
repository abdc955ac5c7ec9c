const here = Slot { group: 3, index: 1 }

test "a page reads back from its image" (number: u32, contents: List<u8>?) {
  page = Page {
    number,
    writes: WriteCount { rounds: 3, last_round: 8 },
    contents: contents.map(bytes => copy bytes.first_items(capacity(128))),
  }

  image = page.image(here, 128)
  expect image.size == 128 and from_image(image, here) == page
}

test "a full page fits, and a change to any byte is noticed" {
  var image = Page { number: 7, contents: List.filled(capacity(128), u8(9)) }.image(here, 128)
  expect image.size == 128
  image[each(0..128)] ^= 16
  expect from_image(image, here) is none
}

test "a page that is zeroed, or in the wrong slot, doesn't pass for a free one" {
  expect from_image([u8(0); 128], here) is none
  expect from_image(Page { number: 0 }.image(here, 128), Slot { group: 1, index: 3 }) is none
}
