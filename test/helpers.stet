// What the programs in this folder share. It has no `main`, so it isn't run as a script.

import random
import regions { Ref, Region, RegionHeap, Tally }

pub type Numbers = RegionHeap<Int>

pub fn ensure(holds: Bool, what: Str) {
  if not holds { panic("expected that {what}") }
}

pub fn ensure_compacted<T: Owned>(
  edit heap: RegionHeap<T>,
  region: Region,
  kept: Size,
  dropped: Size,
) {
  compaction = heap.compact(region, budget: kept)
  if compaction != :compacted(Tally { kept, dropped }) {
    panic("expected that {kept} stay and {dropped} go")
  }
}

// Opens a region under the root, with one object.
pub fn lone_object(edit heap: Numbers, links: Size = 2) -> Ref {
  heap.allocate(heap.open(heap.root()), 0, links)
}

pub fn lone_objects(edit heap: Numbers, count: Size, links: Size = 2) -> List<Ref> {
  List.filled_by(count, _ => lone_object(edit heap, links))
}

// Adds objects that each link to the one before, and returns the last.
pub inline fn add_chain(edit heap: Numbers, region: Region, objects: Size, links: Size = 2) -> Ref {
  var last = heap.allocate(region, 0, links)
  for n in 1..objects {
    object = heap.allocate(region, n, links)
    heap.link(object, 0, last)
    last = object
  }

  last
}

// Returns a size below 2 to the given power. Each power of two is as likely as the next.
pub fn draw_size(edit rng: random.Rng, powers: Size) -> Size {
  low = 1 << rng.below(powers)
  low + rng.below(low)
}
