test "an entry reads back, and its size is as foretold" (pages: List<(u8, u8, u32, List<u8>?)>) {
  var entry = Entry {
    has_bystanders: each(true, false),
    totals: Totals {
      commits: 1,
      writes: WriteCount { rounds: 2, last_round: 3 },
      bystander_copies: 4,
      copies_if_unmoved: 5,
      moved_pages: 6,
    },
  }

  for (group, index, number, contents) in pages {
    entry.pages[Slot { group, index }] = Page { number, contents }
  }

  bytes = entry.encode()
  expect decode(bytes) == entry
  contents_size = entry.pages.values().sum(saved => saved.contents_size())
  expect bytes.size == encoded_size(entry.pages.size, contents_size)
}
