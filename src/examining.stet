// How to find out which records a card has whole, whether it's sound or damaged.
part of records

// The records are in the order of their keys.
pub data Findings {
  // Whether the other commands accept the card: its file is whole, and its records open. If so, it
  // has no losses and no broken records.
  is_sound: Bool,
  is_cut_short: Bool,
  losses: Losses = Losses {},
  broken: List<Text> = [],
  whole: List<Record> = [],
}

// The part of a value that one page has.
data Fragment { position: Int, bytes: List<u8> }

spec fn Fragment.is_part_of(self, value: [u8], piece_size: Int) -> Bool {
  start = @position * piece_size
  piece_size > 0
    and 0 <= start <= value.size
    and @bytes == value[start..min(start + piece_size, value.size)]
}

// Returns a record's value, if these fragments are sure to be all of it. A page doesn't say whether
// it's its record's last, but only the last can have room to spare.
fn join(fragments: [Fragment], piece_size: Int, is_any_page_missing: Bool) -> List<u8>? {
  require fragments.size > 0
  claim (result is none)
    == (any at, fragment in fragments { fragment.position != at }
      or (is_any_page_missing and fragments[fragments.size - 1].bytes.size == piece_size))

  // Whichever of its pages are missing, a value is never cut short.
  claim every value: List<u8> {
    if every fragment in fragments { fragment.is_part_of(value, piece_size) }
        and (is_any_page_missing or fragments.size * piece_size >= value.size) {
      result is none or result == value
    }
  }

  var joined = List<u8>()
  for at, fragment in fragments {
    invariant every value: List<u8> {
      if every each in fragments { each.is_part_of(value, piece_size) } {
        joined == value[..min(at * piece_size, value.size)]
      }
    }

    if fragment.position != at { return none }
    joined.extend(fragment.bytes)
  }

  may_go_on = fragments[fragments.size - 1].bytes.size == piece_size
  if may_go_on and is_any_page_missing { none } else { joined }
}

fn salvage(layout: Layout, is_cut_short: Bool) -> Findings {
  var fragments = Map<Text, List<Fragment>>()
  losses = pager.salvage(layout, page => {
    contents = page.contents else return true
    piece = decode_piece(contents) catch _ { return false }
    fragments.get_or_insert(piece.key, [])
      .push(Fragment { position: piece.position, bytes: piece.bytes })
    true
  })

  is_any_page_missing = losses.unreadable.any(count => count > 0)
  var findings = Findings { is_sound: false, is_cut_short, losses }
  for key in fragments.keys().sorted() {
    var found = fragments.swap_remove(key) else panic("it's one of the keys")
    found.sort_by(fragment => fragment.position)
    match join(found, piece_size_for(layout, key), is_any_page_missing) {
      some(value) => findings.whole.push(Record { key, value })
      none => findings.broken.push(key)
    }
  }

  findings
}

fn Records.all(self) -> List<Record> {
  @keys().map(key => Record { key, value: @get(key) else panic("a listed key has a value") })
}

// A card that opens is read just as any other command reads it. One whose file is cut short is
// damaged even then, though none of the missing pages was needed.
pub fn examine(layout: Layout, is_cut_short: Bool = false) -> Findings {
  claim card.write never called
  claim if succeeds and is_cut_short { not result.is_sound }

  whole = open(layout).all() catch journal.Damage(_) | pager.Damage(_) | Damage(_) {
    return salvage(layout, is_cut_short)
  }

  Findings { is_sound: not is_cut_short, is_cut_short, whole }
}
