// A heap of nested regions that counts only the links that cross between them.

pub module

import ./arena { Arena }

// Refers to an object.
pub type Ref { index: u32 }

// Why a call failed. A call that fails changes nothing.
pub type Problem = object_gone(Ref) | no_such_link(Ref, Int) | region_full

// Holds objects that each have a value of type T and a fixed number of links.
pub type RegionHeap<T: Owned> { arena: Arena<T> }

pub fn RegionHeap.new() -> RegionHeap<T> { RegionHeap { arena: Arena {} } }

// Adds an object with the given number of links, which start empty.
pub fn RegionHeap.allocate(edit self, take value: T, links: Size = 0) -> Ref fails Problem {
  if not @arena.has_room(1, links) { fail :region_full }
  Ref { index: @arena.add(value, links) }
}

pub fn RegionHeap.has(self, object: Ref) -> Bool { object.index < @arena.objects.size }

// Returns the value itself, so `if edit heap.get(object) is some(value)` can change it in place.
pub fn RegionHeap.get(self, object: Ref) -> edit T? {
  if @has(object) { @arena.objects[object.index].value } else { none }
}

pub fn RegionHeap.link_count(self, object: Ref) -> Size fails Problem {
  if not @has(object) { fail :object_gone(object) }
  @arena.objects[object.index].link_count
}

// Returns the object that a link points to, or none if the link is empty.
pub fn RegionHeap.follow(self, object: Ref, link: Int) -> Ref? fails Problem {
  match @arena.cells[@cell_of(object, link)] {
    :empty => none
    :local(index) => Ref { index }
  }
}

// Points a link at an object, in place of whatever it pointed at.
pub fn RegionHeap.link(edit self, object: Ref, link: Int, target: Ref) fails Problem {
  cell = @cell_of(object, link)
  if not @has(target) { fail :object_gone(target) }
  @arena.cells[cell] = :local(target.index)
}

// Empties a link.
pub fn RegionHeap.unlink(edit self, object: Ref, link: Int) fails Problem {
  cell = @cell_of(object, link)
  @arena.cells[cell] = :empty
}

fn RegionHeap.cell_of(self, object: Ref, link: Int) -> u32 fails Problem {
  if not @has(object) { fail :object_gone(object) }
  @arena.cell_of(object.index, link) else fail :no_such_link(object, link)
}
