// Doubly linked lists of numbered items, which allocate nothing for a list. An item is in at most
// one list at a time. Each list is circular, so that its owner only has to keep the first item.

type Neighbors { previous: u32, next: u32 }

pub type Rings { neighbors: List<Neighbors> = [] }

// One list, from its oldest item to its newest.
pub data Ring { first: u32? = none }

pub fn Ring.is_empty(self) -> Bool { @first is none }

pub fn Rings.new() -> Rings { Rings {} }

// Adds an item that's in no list. Items are numbered from 0.
pub fn Rings.add_item(edit self) { @neighbors.push(Neighbors { previous: 0, next: 0 }) }

pub inline fn Rings.push(edit self, edit ring: Ring, item: u32) {
  if ring.first is some(first) {
    last = replace(edit @neighbors[first].previous, item)
    @neighbors[last].next = item
    @neighbors[item] = Neighbors { previous: last, next: first }
  } else {
    ring.first = item
    @neighbors[item] = Neighbors { previous: item, next: item }
  }
}

pub inline fn Rings.remove(edit self, edit ring: Ring, item: u32) {
  Neighbors { previous, next } = @neighbors[item]
  if next == item {
    ring.first = none
  } else {
    @neighbors[previous].next = next
    @neighbors[next].previous = previous
    if ring.first == item { ring.first = next }
  }
}

// Moves all of one list's items to the front of another.
pub inline fn Rings.move_all(edit self, edit from: Ring, edit to: Ring) {
  first = from.first.take() else return
  if to.first is some(second) {
    (last, end) = (@neighbors[first].previous, @neighbors[second].previous)
    (@neighbors[last].next, @neighbors[second].previous) = (second, last)
    (@neighbors[end].next, @neighbors[first].previous) = (first, end)
  }

  to.first = first
}

pub fn Rings.after(self, ring: Ring, item: u32) -> u32? {
  next = @neighbors[item].next
  if ring.first == next { none } else { next }
}

pub fn Rings.last(self, ring: Ring) -> u32? { @neighbors[try ring.first].previous }

pub fn Rings.before(self, ring: Ring, item: u32) -> u32? {
  if ring.first == item { none } else { @neighbors[item].previous }
}

pub fn Rings.items(self, ring: Ring) -> Items { Items { rings: self, ring, upcoming: ring.first } }

pub type Items { rings: read Rings, ring: Ring, upcoming: u32? }

pub Items is Iterator {
  fn next(edit self) -> u32? {
    item = try @upcoming
    @upcoming = @rings.after(@ring, item)
    item
  }
}
