// The links of one region. They're private to this module, and `at` is its only way to read one, so
// a claim that `at` isn't called says that no link is looked at.

import ./cell { Cell, Link, empty_cell }

// The most cells that are emptied ahead of need, so that they're still in the cache when used.
const max_spare = 2048

// Copying from here is quicker than filling.
const empty_cells = [empty_cell; max_spare]

pub type Cells {
  packed: List<Cell> = [],
  // The links that don't fit in their cells, which takes a billion objects or borders. An entry
  // means nothing once its cell has been overwritten.
  wide_links: Box<Map<u32, Link>>? = none,
}

pub fn Cells.new() -> Cells { Cells {} }

pub inline fn Cells.size(self) -> Size { @packed.size }

pub inline fn Cells.at(self, at: Int) -> Cell { @packed[at] }

pub inline fn Cells.link_at(self, at: u32) -> Link { @at(at).link() else @wide_link_at(at) }

pub inline fn Cells.set(edit self, at: Int, packed: Cell) { @packed[at] = packed }

pub inline fn Cells.set_link(edit self, at: u32, link: Link) {
  if Cell.of(link) is some(packed) { @set(at, packed) } else { @set_wide_link(at, link) }
}

// Adds empty cells until there are at least `size`.
pub inline fn Cells.grow_to(edit self, size: Size) { @packed.grow_to(size, empty_cell) }

// Adds empty cells, but no more than will stay in the cache.
pub inline fn Cells.add_spares(edit self, count: Size) {
  @packed.extend(empty_cells.first_items(count))
}

pub inline fn Cells.reserve(edit self, size: Size) {
  @packed.reserve_exact(max(size - @packed.size, 0))
}

// Gives back the memory of all but the first cells.
pub fn Cells.trim(edit self, size: Size) {
  @packed.truncate(size)
  @packed.shrink_to_fit()
}

// Drops these cells, and takes the memory of some others. Both are then empty.
pub inline fn Cells.take_memory(edit self, edit other: Cells) {
  swap(edit @packed, edit other.packed)
  @packed.clear()
  other.packed.clear()
}

fn Cells.wide_link_at(self, at: u32) -> Link {
  @wide_links?.get(at) else panic("a wide cell has its link in the map")
}

fn Cells.set_wide_link(edit self, at: u32, link: Link) {
  var links = @wide_links.take() else Box.of(Map<u32, Link>())
  links[at] = link
  @wide_links = links
  @set(at, cell.wide)
}
