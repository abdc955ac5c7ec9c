// Simulates a worn-out card, for any card: the chosen groups read as scrambled, whatever they hold.
import random
import ./card { Card }
import ./geometry { Geometry }

pub type Worn { page_size: Int, bad_groups: Set<Int> }

pub data NoSuchGroup { group: Int }

pub fn Worn.new(geometry: Geometry, bad_groups: [Int]) -> Worn {
  for group in bad_groups {
    if not (0 <= group < geometry.groups.size) { fail NoSuchGroup { group } }
  }

  Worn { page_size: geometry.page_size, bad_groups: Set.of(bad_groups) }
}

// What a scrambled page reads as. It's the same for the same seed, so give each page its own.
pub fn scrambled_page(seed: Int, page_size: Int) -> List<u8> {
  var rng = random.new(seed)
  rng.bytes(page_size)
}

pub Worn is Card {
  forward write, sync

  fn read(self, group: Int, first: Int, count: Int) -> Card.read {
    if not @bad_groups.has(group) { return Card.read(group, first, count) }

    var noise = List<u8>()
    for index in first..first + count {
      noise.append(scrambled_page(group * geometry.max_pages + index, @page_size))
    }

    :done(noise)
  }
}
