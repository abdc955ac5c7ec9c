// Simulates a worn-out card, for any card: the chosen groups read as scrambled, whatever they hold.
import random
import ./card { Card }
import ./geometry { Geometry }

pub type Worn { page_size: Int, bad_groups: Set<Int> }

pub data NoSuchGroup { group: Int }

pub fn Worn.new(geometry: Geometry, bad_groups: [Int]) -> Worn {
  for group in bad_groups {
    if not (0 <= group < geometry.groups.size) { fail NoSuchGroup { group } }
  }

  Worn { page_size: geometry.page_size, bad_groups: Set.of(bad_groups) }
}

pub Worn is Card {
  forward write, sync

  fn read(self, group: Int, first: Int, count: Int) -> Card.read {
    if not @bad_groups.has(group) { return Card.read(group, first, count) }

    // A page has the same noise each time that it's read.
    var noise = List<u8>()
    for index in first..first + count {
      var rng = random.new(group * geometry.max_pages + index)
      noise.append(rng.bytes(@page_size))
    }

    :done(noise)
  }
}
