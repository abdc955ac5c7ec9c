// A card in memory that is as cruel as card.stet allows.
import random
import ./card { Card, Image }
import ./geometry { Geometry }

// What a power cut does to the groups that were written since the last sync.
pub type Harm =
  | scramble_all  // Every page of each is scrambled.
  | lose_all      // The writes never happened.
  | keep_all      // The writes all happened.
  | by_group      // Each group gets one of those three.
  | by_page       // Each page does.

pub shared type FakeCard {
  page_size: Int,
  pub groups: List<List<List<u8>>>,
  // The groups that were written since the last sync, as they were at that sync.
  unsynced: Map<Int, List<List<u8>>> = Map(),
  // The group of each write so far.
  pub written: List<Int> = [],
  // How many more writes and syncs succeed before the power is cut.
  pub steps_left: Int? = none,
}

pub fn FakeCard.new(geometry: Geometry) -> FakeCard {
  blank = List.filled(geometry.page_size, u8(0))
  groups = geometry.groups.map(group => List.filled(group.size, blank))
  FakeCard { page_size: geometry.page_size, groups }
}

pub fn FakeCard.replace_with(edit self, geometry: Geometry) { self = FakeCard.new(geometry) }

fn FakeCard.has_power_for_step(edit self) -> Bool {
  left = @steps_left else return true
  @steps_left = left - 1
  left > 0
}

pub FakeCard is Card {
  fn read(self, group: Int, first: Int, count: Int) -> Card.read {
    :done(@groups[group][first..first + count].flatten())
  }

  fn write(edit self, group: Int, images: [Image]) -> Card.write {
    if not @unsynced.has(group) { @unsynced[group] = @groups[group] }
    @written.push(group)
    for image in images {
      if image.bytes.size != @page_size { panic("an image doesn't fill its page") }
      @groups[group][image.index] = image.bytes
    }

    if @has_power_for_step() { :done } else { :failed(:power_cut(group)) }
  }

  fn sync(edit self) -> Card.sync {
    if not @has_power_for_step() { return :failed(:broken("the power was cut during a sync")) }
    @unsynced.clear()
    :done
  }
}

pub fn FakeCard.is_synced(self) -> Bool { @unsynced.is_empty() }

pub fn FakeCard.scramble(edit self, group: Int) {
  var rng = random.new(group)
  for edit image in @groups[group] { image = rng.bytes(image.size) }
}

// Harms whatever wasn't synced, and turns the power back on.
pub fn FakeCard.restart(edit self, harm: Harm, seed: Int = 0) {
  var rng = random.new(seed)
  for group, old_pages in @unsynced {
    group_fate = rng.below(3)
    for index, old_page in old_pages {
      fate = match harm {
        :scramble_all => 0
        :lose_all => 1
        :keep_all => 2
        :by_group => group_fate
        :by_page => rng.below(3)
      }

      if fate == 0 { @groups[group][index] = rng.bytes(old_page.size) }
      if fate == 1 { @groups[group][index] = old_page }
    }
  }

  @unsynced.clear()
  @steps_left = none
}
