// The memory of one region: its values in one list, and all their links in another. Freeing a
// region drops the two lists without reading the links.

import ./cell { Cell }
import ./cells { Cells }
import ./layout { Layout, Row }

// The most objects that a region can hold, and the most links, since both are numbered by a u32.
pub const max_size = 0xffff_ffff

// A region is large once it has this many objects.
pub const large_size = 4096

pub data Extent { objects: Size = 0, cells: Size = 0 }

// The generation counts the regions that have been freed from this arena.
pub data Arena<T: Owned> {
  generation: u32 = 0,
  // Until there are this many objects, one with the last run's width only has to be pushed.
  ready_for: u32 = 0,
  values: List<T> = [],
  // Those past the last object's are empty.
  cells: Cells = Cells.new(),
  layout: Layout = Layout.new(),
}

pub fn Arena.free(edit self) { self = Arena { generation: @generation + 1 } }

pub inline fn Arena.cell_count(self) -> Size { Size(@layout.tail.start_of(u32(@values.size))) }

pub inline fn Arena.extent(self) -> Extent {
  Extent { objects: @values.size, cells: @cell_count() }
}

pub inline fn Arena.has_room(self, objects: Size, links: Size, limit: Size) -> Bool {
  objects <= limit - @values.size and links <= limit - @cell_count()
}

pub inline fn Arena.is_ready_for(self, links: Size) -> Bool {
  links == @layout.tail.width and @values.size < @ready_for
}

// Adds an object that the arena is ready for, and returns its index.
pub inline fn Arena.push(edit self, take value: T) -> u32 {
  index = u32(@values.size)
  @values.push(value)
  index
}

// Says that link counts keep changing, and that there's room for another object all the same. The
// cells are never more than the limit.
pub inline fn Arena.can_chop(self, links: Size, limit: Size) -> Bool {
  @layout.is_choppy(@values.size)
    and @values.size < limit
    and @values.size != large_size
    and Int(@layout.tail.first_cell) + @layout.tail.width + links <= @cells.size()
}

// Adds an object that `can_chop` allows, with no branch on its link count, and returns its index.
pub inline fn Arena.chop(edit self, take value: T, links: Size) -> u32 {
  @layout.chop(u32(links))
  @ready_for = 0
  @push(value)
}

// Adds any object, with empty links, and returns its index.
pub inline fn Arena.add(edit self, take value: T, links: Size) -> u32 {
  @cells.grow_to(@cell_count() + links)
  @ready_for = 0
  @extend_layout(value, links)
}

// Does the same, and gets ready for more like it. A new region gets as many cells as are expected.
pub inline fn Arena.add_first_of_batch(
  edit self,
  take value: T,
  links: Size,
  expected: Size,
  limit: Size,
) -> u32 {
  needed = @cell_count() + links
  if @cells.size() < needed {
    wanted = min(if expected >= needed { expected } else { 2 * needed }, limit)
    @cells.add_spares(wanted - @cells.size())
    @cells.grow_to(needed)
  }

  index = @extend_layout(value, links)
  room = if links == 0 { limit } else { @values.size + u32(@cells.size() - needed) / u32(links) }

  // It stops short of the object that makes the region large, so that the heap sees that happen.
  @ready_for = u32(min(room, if index < large_size { min(large_size, limit) } else { limit }))
  index
}

inline fn Arena.extend_layout(edit self, take value: T, links: Size) -> u32 {
  if links != @layout.tail.width { @layout.start_run(u32(@values.size), u32(links)) }
  @push(value)
}

// Allocates for a region that's expected to reach some extent.
pub inline fn Arena.reserve(edit self, extent: Extent) {
  @values.reserve_exact(max(extent.objects - @values.size, 0))
  @cells.reserve(extent.cells)
}

// Allocates for one more object in smaller steps than a list takes by itself. That suits a region
// that copies trickle into, since it's probably long-lived.
pub inline fn Arena.reserve_for_copy(edit self, links: Size) {
  @reserve(Extent { objects: next_step(@values.size + 1), cells: next_step(@cell_count() + links) })
}

// Rounds up to one of eight steps between two powers of two.
inline fn next_step(size: Size) -> Size {
  step_bits = max(u64(size).bit_width() - 4, 3)
  ((size + (1 << step_bits) - 1) >> step_bits) << step_bits
}

// Gives back what was reserved and isn't used.
pub fn Arena.trim(edit self) {
  @ready_for = 0
  @values.shrink_to_fit()
  @cells.trim(@cell_count())
}

// Takes a value out of a region that's about to be freed. Higher indexes are no longer valid,
// and nor is its extent.
pub fn Arena.remove(edit self, object: u32) -> T {
  @ready_for = 0
  @values.swap_remove(object)
}

// Returns where an object's link is kept, or none if it has no such link.
pub inline fn Arena.cell_of(self, object: u32, link: Int) -> u32? {
  u32(try @layout.cell_of(object, link))
}

// Returns the object that a cell belongs to, and which of its links the cell is.
pub fn Arena.owner_of(self, at: u32) -> (u32, Int) {
  object = @layout.owner_of(at)
  (object, at - u32(@layout.row(object).start))
}

// Stores a link if the object is in the last run, and nothing records the link that was there.
// Otherwise it returns false, as it does if there's no such object or link.
pub inline fn Arena.try_store(edit self, object: u32, link: Int, packed: Cell) -> Bool {
  if object >= @values.size { return false }
  at = @layout.tail_cell_of(object, link) else return false
  if at >= u64(@cells.size()) or not @cells.at(Int(at)).is_plain() { return false }
  @cells.set(Int(at), packed)
  true
}

// Returns the cell of an object's link, or none if there's no such object or link.
pub inline fn Arena.try_load(self, object: u32, link: Int) -> Cell? {
  if object >= @values.size { return none }
  at = try @layout.cell_of(object, link)
  if at < u64(@cells.size()) { @cells.at(Int(at)) } else { none }
}
