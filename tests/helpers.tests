// What the tests in this folder share.

import regions { Ref, Region, RegionHeap }

pub type Names = RegionHeap<Text>

// A value that can't be duplicated.
pub unique type Ticket { pub number: Int }

// Adds an object that has two links.
pub fn add(edit heap: Names, region: Region, name: Str) -> Ref {
  heap.allocate(region, name, links: 2)
}

// Returns what an object's first link points at.
pub fn next(heap: Names, object: Ref) -> Ref {
  heap.follow(object, 0) else panic("the link is empty")
}
