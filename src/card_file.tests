import system { FakeDisk }

with Fs, Disk, FileInfo, FileControl = FakeDisk.new()

// Group 6 has the pages at 6, 7 and 9, and group 7 has the one between them.
const description = "page-size 128\ngroups 0-5 of 1\ngroup 6-7 9\ngroup 8\ngroups 10-13 of 1"

// The label has 36 bytes before its description.
const label_end = 36 + description.size

fn test_label() -> Label { Label.new(description, 11) }

fn filled(byte: u8) -> List<u8> { List.filled(128, byte) }

fn create_card() {
  create("card", test_label(), none, (edit created) => {
    with Card = edit created {
      card.write(6, [0, 1, 2].map(index => Image { index, bytes: filled(u8(index + 1)) }))
      card.write(7, [Image { index: 0, bytes: filled(9) }])
      card.sync()
    }
  })
}

test "a group's pages go to their physical places" {
  create_card()
  expect Fs.files["card"][4096 + 6 * 128..4096 + 10 * 128]
    == [1, 2, 9, 3].flat_map(n => filled(u8(n)))
  var opened = open("card", :read_only)
  expect opened.label.layout.journal_groups == 11
  with Card = edit opened { expect card.read(6, 1, 2) == filled(2) + filled(3) }
}

test "a card is never created over a file, or left half made" {
  create_card()
  expect create_card() fails io.Error { reason: :exists, .. }
  expect create("other", test_label(), none, (edit _) => fail NotACard {}) fails NotACard {}
  expect io.list_names(".") == ["card"]
}

test "a file with a damaged label isn't a card" {
  create_card()
  at = each(0..label_end)
  Fs.files["card"][at] ^= 1
  expect open("card", :read_only) fails NotACard {}
}

test "a file that's too long, or is cut within its label, isn't a card" {
  create_card()
  size = each(0, 40, label_end - 1, 4096 + 14 * 128 + 1)
  Fs.files["card"].grow_to(size, 0)
  Fs.files["card"].truncate(size)
  expect open("card", each(Access.all)) fails NotACard {}
}

test "a file that's cut after its label opens untouched, even if it's marked as unsynced" {
  create_card()
  Fs.files["card"][label_end] = 1
  size = each(label_end, label_end + 1, 4096, 4096 + 14 * 128 - 1)
  Fs.files["card"].truncate(size)
  bytes = copy Fs.files["card"]
  expect open("card", each(Access.all)).is_cut_short() and Fs.files["card"] == bytes
}

test "bytes that a failed sync left behind are saved before the next writer builds on them" {
  create_card()
  var first = open("card", :read_write)
  Fs.failing_syncs = 1
  with Card = take first {
    card.write(7, [Image { index: 0, bytes: filled(5) }])
    expect card.sync() fails _
  }

  _ = open("card", :read_write)
  Disk.restart(each(0..4))
  var last = open("card", :read_only)
  with Card = edit last { expect card.read(7, 0, 1) == filled(5) }
}
