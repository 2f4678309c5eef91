// The memory of one region: its objects in one list, and all their links in another. Freeing a
// region drops the two lists without reading the links.

import hint
import ./cell { Cell, Link }
import ./recycling

// The most objects that a region can hold, and the most links, since both are numbered by a u32.
pub const max_size = 0xffff_ffff

// An object's links are `link_count` cells in a row.
pub data Object<T: Owned> { value: T, first_cell: u32, link_count: u32 }

// The generation counts the regions that have been freed from this arena.
pub data Arena<T: Owned> {
  generation: u32 = 0,
  objects: List<Object<T>> = [],
  cells: List<Cell> = [],
  // The links that don't fit in their cells, which takes a billion objects or borders.
  wide_links: Box<Map<u32, Link>>? = none,
}

pub fn Arena.free(edit self) {
  @generation += 1
  recycling.clear(edit @objects)
  recycling.clear(edit @cells)
  @wide_links = none
}

pub fn Arena.has_room(self, objects: Size, links: Size, limit: Size) -> Bool {
  objects <= limit - @objects.size and links <= limit - @cells.size
}

// Adds an object whose links are empty, and returns its index.
pub fn Arena.add(edit self, take value: T, link_count: Size) -> u32 {
  index = u32(@objects.size)
  @objects.push(Object { value, first_cell: u32(@cells.size), link_count: u32(link_count) })
  @cells.grow_by(link_count, cell.empty)
  index
}

// Takes an object out of a region that's about to be freed. Higher indexes are no longer valid.
pub fn Arena.remove(edit self, object: u32) -> Object<T> {
  recycling.swap_remove(edit @objects, object)
}

// Returns where an object's link is kept, or none if it has no such link.
pub fn Arena.cell_of(self, object: u32, link: Int) -> u32? {
  found = @objects[object]
  if 0 <= link < found.link_count { found.first_cell + u32(link) } else { none }
}

// Returns the object that a cell belongs to, and which of its links the cell is.
pub fn Arena.owner_of(self, at: u32) -> (u32, Int) {
  object = @objects.partition_point(each => each.first_cell <= at) - 1
  (u32(object), at - @objects[object].first_cell)
}

pub inline fn Arena.link_at(self, at: u32) -> Link { @cells[at].link() else @wide_link_at(at) }

// Stores a link, and returns the one that was there.
pub inline fn Arena.replace_link(edit self, at: u32, link: Link) -> Link {
  if @cells[at] != cell.wide and Cell.of(link) is some(packed) {
    return replace(edit @cells[at], packed).link() else panic("it isn't wide")
  }

  @replace_wide_link(at, link)
}

fn Arena.wide_link_at(self, at: u32) -> Link {
  hint.no_inline()
  @wide_links?.get(at) else panic("a wide cell has its link in the map")
}

fn Arena.replace_wide_link(edit self, at: u32, link: Link) -> Link {
  hint.no_inline()
  previous = @link_at(at)
  var links = @wide_links.take() else Box.of(Map<u32, Link>())
  @cells[at] = Cell.of(link) else cell.wide
  if @cells[at] == cell.wide { links[at] = link } else { links.swap_remove(at) }
  @wide_links = links
  previous
}
