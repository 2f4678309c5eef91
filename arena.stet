// The memory of one region: its values in one list, and all their links in another. Freeing a
// region drops the two lists without reading the links.

import ./cell { Cell, Link }
import ./cells { Cells }
import ./layout { Layout, Run, rows_are_in_order }

// The most objects that a region can hold, and the most links, since both are numbered by a u32.
pub const max_size = 0xffff_ffff

// A region is large once it has this many objects.
pub const large_size = 4096

// Names one of the objects that a region has ever had. None is used twice, and at an object a
// nanosecond they'd last for centuries.
pub type Serial = Int where 0 <= it

// This leaves a serial for each index.
type FirstSerial = Int where 0 <= it <= Int.max_value() - max_size

pub data Extent { objects: Size = 0, cells: Size = 0 }

// The generation counts the regions that have been freed from this arena.
pub data Arena<T: Owned> {
  generation: u32 = 0,
  // Until there are this many objects, one with the last run's width only has to be pushed.
  ready_for: u32 = 0,
  // The serial of the object at index 0. Any that's lower has expired.
  first_serial: FirstSerial = 0,
  values: List<T> = [],
  // Those past the last object's are empty.
  cells: Cells = Cells.new(),
  layout: Layout = Layout.new(),
  // How many objects have been added. There are fewer values while some are being copied out.
  count: ProofOnly<Size> = proof_only(0),
} where values.size <= max_size

pub fn Arena.free(edit self) {
  claim @is_blank() and @generation == old @generation + 1

  self = Arena { generation: @generation + 1 }
}

pub inline fn Arena.serial_of(self, index: u32) -> Serial { @first_serial + index }

// Returns none if no object has that serial now.
pub inline fn Arena.index_of(self, serial: Serial) -> u32? {
  index = serial - @first_serial
  if 0 <= index < @values.size { u32(index) } else { none }
}

pub inline fn Arena.cell_count(self) -> Size { Size(@layout.tail.start_of(u32(@values.size))) }

pub inline fn Arena.extent(self) -> Extent {
  Extent { objects: @values.size, cells: @cell_count() }
}

pub inline fn Arena.has_room(self, objects: Size, links: Size, limit: Size) -> Bool {
  objects <= limit - @values.size and links <= limit - @cell_count()
}

pub inline fn Arena.is_ready_for(self, links: Size) -> Bool {
  links == @layout.tail.width and @values.size < @ready_for
}

// Adds an object that the arena is ready for, and returns its index.
pub inline fn Arena.push(edit self, take value: T) -> u32 {
  spec links = (old self).layout.tail.width

  claim every limit: Size {
    if (old self).is_whole(limit) and (old self).is_ready_for(links) {
      @is_whole(limit) and @has_added(old self, value, links, result)
    }
  }

  index = u32(@values.size)
  @values.push(value)
  @count = proof_only(@values.size)
  index
}

// Says that link counts keep changing, and that there's room for another object all the same. The
// cells are never more than the limit. It says no now and then, so that the heap sees the region
// become large, and sees a run of objects that use up no cells.
pub inline fn Arena.can_chop(self, links: Size, limit: Size) -> Bool {
  @layout.is_choppy(@values.size)
    and @values.size < limit
    and @values.size % large_size != 0
    and Int(@layout.tail.first_cell) + @layout.tail.width + links <= @cells.size()
}

// Adds an object that `can_chop` allows, with no branch on its link count, and returns its index.
internal inline fn Arena.chop(
  edit self,
  take value: T,
  links: Size,
  limit: ProofOnly<Size>,
) -> u32 {
  proved require @is_whole(limit) and @can_chop(links, limit)
  claim @is_whole(limit) and @has_added(old self, value, links, result) and @ready_for == 0

  @layout.chop(u32(links))
  @ready_for = 0
  @push(value)
}

// Adds any object, with empty links, and returns its index.
internal inline fn Arena.add(edit self, take value: T, links: Size, limit: ProofOnly<Size>) -> u32 {
  proved require @is_whole(limit) and @can_take(links, limit)
  claim @is_whole(limit) and @has_added(old self, value, links, result) and @ready_for == 0

  @cells.grow_to(@cell_count() + links)
  @ready_for = 0
  @extend_layout(value, links)
}

// Does the same, and gets ready for more like it. A new region gets as many cells as are expected.
internal inline fn Arena.add_first_of_batch(
  edit self,
  take value: T,
  links: Size,
  expected: Size,
  limit: Size,
) -> u32 {
  proved require @is_whole(limit) and @can_take(links, limit)
  claim @is_whole(limit) and @has_added(old self, value, links, result)

  needed = @cell_count() + links
  if @cells.size() < needed {
    wanted = min(if expected >= needed { expected } else { 2 * needed }, limit)
    @cells.add_spares(wanted - @cells.size())
    @cells.grow_to(needed)
  }

  index = @extend_layout(value, links)
  room = if links == 0 { limit } else { @values.size + u32(@cells.size() - needed) / u32(links) }

  // It stops short of the object that makes the region large, so that the heap sees that happen.
  @ready_for = u32(min(room, if index < large_size { min(large_size, limit) } else { limit }))
  index
}

inline fn Arena.extend_layout(edit self, take value: T, links: Size) -> u32 {
  proved require @layout.tail.first_object <= @values.size == @count
  claim @has_added(old self, value, links, result) and identical(@cells, old @cells)
  claim @layout.tail.first_object <= result
    and @layout.tail.width == links
    and @ready_for == old @ready_for

  if links != @layout.tail.width { @layout.start_run(u32(@values.size), u32(links)) }
  @push(value)
}

// Allocates for a region that's expected to reach some extent.
pub inline fn Arena.reserve(edit self, extent: Extent) {
  claim identical(self, old self)

  @values.reserve_exact(max(extent.objects - @values.size, 0))
  @cells.reserve(extent.cells)
}

// Allocates for one more object in smaller steps than a list takes by itself. That suits a region
// that copies trickle into, since it's probably long-lived.
pub inline fn Arena.reserve_for_copy(edit self, links: Size) {
  claim identical(self, old self)

  @reserve(Extent { objects: next_step(@values.size + 1), cells: next_step(@cell_count() + links) })
}

// Rounds up to one of eight steps between two powers of two.
inline fn next_step(size: Size) -> Size {
  step_bits = max(u64(size).bit_width() - 4, 3)
  ((size + (1 << step_bits) - 1) >> step_bits) << step_bits
}

// Gives back what was reserved and isn't used.
pub fn Arena.trim(edit self) {
  claim @is_no_readier_than(old self)

  @ready_for = 0
  @values.shrink_to_fit()
  @cells.trim(@cell_count())
}

// Takes a value out of a region that's about to be freed. Higher indexes are no longer valid,
// and nor is its extent.
pub fn Arena.remove(edit self, object: u32) -> T {
  claim object < old @values.size and identical(result, (old @values)[object])
  claim @values.size == old @values.size - 1
    and every at in 0..object { identical(@values[at], (old @values)[at]) }
  claim identical(self, Arena { ..old self, values: @values, ready_for: 0 })

  @ready_for = 0
  @values.swap_remove(object)
}

// Moves some objects, whose indexes are in order, to new lists of just their size, and drops the
// rest. They get serials that haven't been used, and their links are empty.
internal fn Arena.keep_only(edit self, kept: [u32], limit: ProofOnly<Size>) {
  proved require @is_whole(limit) and are_indexes(kept, @count)
  claim @is_whole(limit) and @has_kept(old self, kept)
  claim every cell: u32 { @cells.link(cell) == :empty }

  blank = Arena<T> { generation: @generation, first_serial: @first_serial + @values.size }
  Arena { values, layout, .. } = replace(edit self, blank)
  @reserve(Extent { objects: kept.size, cells: kept.sum(index => Int(layout.row(index).size)) })
  for at, value in take picked(values, kept) {
    invariant @is_whole(limit) and @has_kept(old self, kept[..at])
    invariant every cell: u32 { @cells.link(cell) == :empty }

    // The kept rows fit, since none starts later than it did.
    invariant @cells_used() <= layout.start_of(if at == 0 { 0 } else { kept[at - 1] + 1 })

    proof {
      rows_are_in_order(layout, if at == 0 { 0 } else { kept[at - 1] + 1 }, kept[at])
      rows_are_in_order(layout, kept[at] + 1, old @count)
    }

    _ = @add(value, layout.row(kept[at]).size, limit)
  }
}

// Returns the values at some indexes, which are in order, without looking at the others.
fn picked<T: Owned>(take values: List<T>, indexes: [u32]) -> List<T> {
  proved require are_indexes(indexes, values.size)
  claim result.size == indexes.size
  claim every at, index in indexes { identical(result[at], (old values)[index]) }

  proof indexes_rise(indexes, values.size)
  for at, index in indexes {
    invariant values.size == old values.size
    invariant every done in 0..at { identical(values[done], (old values)[indexes[done]]) }
    invariant every left in at..indexes.size {
      identical(values[indexes[left]], (old values)[indexes[left]])
    }

    values.swap(at, index)
  }

  values.truncate(indexes.size)
  values
}

// Returns where an object's link is kept, or none if it has no such link.
pub inline fn Arena.cell_of(self, object: u32, link: Int) -> u32? {
  u32(try @layout.cell_of(object, link))
}

// Returns the object that a cell belongs to, and which of its links the cell is.
pub fn Arena.owner_of(self, at: u32) -> (u32, Int) {
  claim 0 <= result.1 < @layout.width_of(result.0) and at == @layout.start_of(result.0) + result.1

  object = @layout.owner_of(at)
  (object, at - u32(@layout.row(object).start))
}

// Stores a link if the object is in the last run, and nothing records the link that was there.
// Otherwise it returns false, as it does if there's no such object or link.
pub inline fn Arena.try_store(edit self, serial: Serial, link: Int, packed: Cell) -> Bool {
  spec cell = (old self).layout.start_of(serial - old @first_serial) + link

  claim if not result { identical(self, old self) }
  claim if result and packed.link() is some(stored) {
    @index_of(serial) is some(object)
      and @has_link(object, link)
      and @has_set(old self, cell, stored)
      and (old self).cells.link(cell) is not :crossing(_)
  }

  object = @index_of(serial) else return false
  at = @layout.tail_cell_of(object, link) else return false
  if at >= u64(@cells.size()) or not @cells.at(Int(at)).is_plain() { return false }
  @cells.set(Int(at), packed)
  true
}

pub inline fn Arena.set_link(edit self, at: u32, link: Link) {
  claim @has_set(old self, at, link)

  @cells.set_link(at, link)
}

// Returns the cell of an object's link, or none if there's no such object or link.
pub inline fn Arena.try_load(self, serial: Serial, link: Int) -> Cell? {
  claim if result is not none {
    @index_of(serial) is some(object) and @has_link(object, link)
  }

  claim if result is some(found) and found.link() is some(stored) {
    stored == @cells.link(@layout.start_of(serial - @first_serial) + link)
  }

  at = try @layout.cell_of(try @index_of(serial), link)
  if at < u64(@cells.size()) { @cells.at(Int(at)) } else { none }
}

// Claims are written in these terms, which are never compiled.

pub spec fn Arena.cells_used(self) -> Int { @layout.start_of(@count) }

pub spec fn Arena.has_link(self, object: u32, link: Int) -> Bool {
  object < @values.size and 0 <= link < @layout.width_of(object)
}

pub spec fn Arena.can_take(self, links: Int, limit: Int) -> Bool {
  @count < limit and @cells_used() + links <= limit
}

// Every object has its cells, as has each that the arena is ready for, and none is past the limit.
pub spec fn Arena.is_sound(self, limit: Int) -> Bool {
  opaque

  @layout.tail.first_object <= @count <= limit <= max_size
    and @values.size <= @count
    and @cells_used() <= @cells.size() <= limit
    and (@ready_for <= @count
      or (@ready_for <= limit and @layout.start_of(@ready_for) <= @cells.size()))
    and every at: u32 { at < @cells_used() or @cells.link(at) == :empty }
}

pub spec fn Arena.is_whole(self, limit: Int) -> Bool { @is_sound(limit) and @values.size == @count }

pub spec fn Arena.is_blank(self) -> Bool {
  @count == 0
    and @values.is_empty()
    and @ready_for == 0
    and @cells.size() == 0
    and @layout.tail == Run {}
}

// Each index still goes with the same Ref.
pub spec fn Arena.same_handles(self, before: Arena<T>) -> Bool {
  @generation == before.generation and @first_serial == before.first_serial
}

// No handle that had expired has come back.
pub spec fn Arena.is_no_earlier_than(self, before: Arena<T>) -> Bool {
  @generation > before.generation
    or (@generation == before.generation and @first_serial >= before.first_serial)
}

// There's one more object, and the others are as they were.
pub spec fn Arena.has_added(self, before: Arena<T>, value: T, links: Int, index: u32) -> Bool {
  index == before.count
    and @count == index + 1
    and identical(@values, before.values + [value])
    and @same_handles(before)
    and @cells.same_links(before.cells)
    and @cells_used() == before.cells_used() + links
    and every object in 0..=index { @layout.start_of(object) == before.layout.start_of(object) }
}

pub spec fn Arena.has_grown_from(self, before: Arena<T>) -> Bool {
  @same_handles(before)
    and @count >= before.count
    and @values.size >= before.values.size
    and (every index, value in before.values { identical(@values[index], value) })
    and every object in 0..=before.count {
      @layout.start_of(object) == before.layout.start_of(object)
    }
}

pub spec fn Arena.has_only_lost_values_since(self, before: Arena<T>) -> Bool {
  @same_handles(before) and @count == before.count and identical(@layout, before.layout)
}

// These are some of the indexes below a count, in order.
pub spec fn are_indexes(indexes: [u32], count: Int) -> Bool {
  (every index in indexes { index < count }) and every j in 0..indexes.size {
    every i in 0..j { indexes[i] < indexes[j] }
  }
}

pub proof fn indexes_rise(indexes: [u32], count: Size) {
  require are_indexes(indexes, count)
  claim every at, index in indexes { at <= index }
  claim indexes.size <= count
}

// Just these objects are left, with their values and link counts, and no earlier serial is in use.
pub spec fn Arena.has_kept(self, before: Arena<T>, kept: [u32]) -> Bool {
  @generation == before.generation
    and @first_serial == before.first_serial + before.count
    and @values.size == @count == kept.size
    and every at, index in kept {
      index < before.values.size
        and identical(@values[at], before.values[index])
        and @layout.width_of(at) == before.layout.width_of(index)
    }
}

// One cell has changed.
pub spec fn Arena.has_set(self, before: Arena<T>, at: Int, link: Link) -> Bool {
  @cells.has_set(before.cells, at, link)
    and identical(self, Arena { ..before, cells: @cells })
    and every limit: Size {
      if before.is_sound(limit) and at < before.cells_used() { @is_sound(limit) }
    }
}

// It may have given back spare cells, or stopped being ready for objects, and that's all.
pub spec fn Arena.is_no_readier_than(self, before: Arena<T>) -> Bool {
  identical(self, Arena { ..before, ready_for: @ready_for, cells: @cells })
    and (@ready_for == 0 or identical(self, before))
    and @cells.size() <= before.cells.size()
    and every limit: Size {
      if before.is_whole(limit) { @is_whole(limit) and @cells.same_links(before.cells) }
    }
}
