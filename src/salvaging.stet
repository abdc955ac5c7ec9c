// How to read the pages that are left on a card which `open` refuses.
//
// The journal's readable entries say which commit to go back to. A page that's in them is taken
// from there. Any other is taken from its home, but only if it last changed before their round,
// since then it was the same throughout the round.
part of pager

pub data Losses {
  // This is also true if a page at home is newer than the journal.
  is_journal_damaged: Bool = false,
  // How many pages are unreadable, by group.
  unreadable: List<Int> = [],
}

// The round to go back to, and the latest copy of each slot in its readable entries.
data Kept { round: Size, pages: Map<Slot, Page> = Map() }

// Passes every home slot to `visit`, with its page unless that's scrambled.
fn read_homes(layout: Layout, visit: fn(Slot, Page?)) {
  for group in layout.journal_groups..layout.group_count() {
    images = card.read(group, 0, layout.group_size(group))
    for index in 0..layout.group_size(group) {
      slot = Slot { group, index }
      visit(slot, page.from_image(images.chunk(index, layout.geometry.page_size), slot))
    }
  }
}

fn read_kept(layout: Layout) -> Kept {
  remains = Journal.new(layout.geometry, layout.journal_groups).salvage()
  var kept = Kept { round: remains.round }
  for bytes in remains.entries {
    saved = decode_entry(layout, bytes) else break
    for slot, held in saved.pages { kept.pages[slot] = held }
  }

  // The journal may have lost every trace of its round. But a page that changed in some round shows
  // that all the earlier ones were written home.
  if kept.pages.is_empty() {
    read_homes(layout, (_, at_home) => {
      if at_home is some(found) { kept.round = max(kept.round, found.writes.last_round) }
    })
  }

  kept
}

fn is_journal_damaged(layout: Layout) -> Bool {
  _ = recover(layout) catch journal.Damage(_) | Damage(_) { return true }
  false
}

// Returns false if there's no such page, or it has been found already.
fn mark_found(edit is_found: List<Bool>, number: Int) -> Bool {
  if is_found.get(number) != false { return false }
  is_found[number] = true
  true
}

// Passes each readable page to `accept`, as they all were after one commit. A page that it doesn't
// accept is counted as unreadable, so each page that's missing has an unreadable slot to show for
// it.
pub fn salvage(layout: Layout, accept: fn(Page) -> Bool) -> Losses {
  kept = read_kept(layout)
  var is_found = List.filled(layout.home_page_count(), false)
  var losses = Losses {
    is_journal_damaged: is_journal_damaged(layout),
    unreadable: List.filled(layout.group_count(), 0),
  }

  for slot, saved in kept.pages {
    if not (mark_found(edit is_found, saved.number) and accept(saved)) {
      losses.unreadable[slot.group] += 1
    }
  }

  read_homes(layout, (slot, at_home) => {
    if kept.pages.has(slot) { return }
    if at_home is some(found) {
      // A move doesn't change a page's round, so a dropped one shows only as a second copy.
      if found.writes.last_round >= kept.round or is_found.get(found.number) == true {
        losses.is_journal_damaged = true
      } else if mark_found(edit is_found, found.number) and accept(found) {
        return
      }
    }

    losses.unreadable[slot.group] += 1
  })

  losses
}
