// Simulates the cheap card's weakness, for any card: at a chosen write, the power fails, and every
// page of that write's group is scrambled.
import random
import ./card { Card, Image }
import ./geometry { Geometry }

// Counts from 1.
pub type WriteNumber = Int where it >= 1, "has to be 1 or more"

pub type Supply { page_size: Int, group_sizes: List<Int>, cut_at: WriteNumber?, writes: Int = 0 }

pub fn Supply.new(geometry: Geometry, cut_at: WriteNumber?) -> Supply {
  Supply {
    page_size: geometry.page_size,
    group_sizes: geometry.groups.map(group => group.size),
    cut_at,
  }
}

pub Supply is Card {
  forward read, sync

  fn write(edit self, group: Int, images: [Image]) -> Card.write {
    @writes += 1
    if @cut_at != @writes { return Card.write(group, images) }

    var rng = random.new(@writes)
    noise = List.filled_by(@group_sizes[group], index => {
      Image { index, bytes: rng.bytes(@page_size) }
    })

    outcome = Card.write(group, noise)
    if outcome is not :done { return outcome }
    match Card.sync() {
      :done => :failed(:power_cut(group))
      :failed(fault) => :failed(fault)
      :timed_out | :canceled | :malformed => :canceled
    }
  }
}
