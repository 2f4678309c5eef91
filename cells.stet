// The links of one region. They're private to this module, and `at` is its only way to read one, so
// a claim that `at` isn't called says that no link is looked at.

import ./cell { Cell, Link, empty_cell }

// The most cells that are emptied ahead of need, so that they're still in the cache when used.
const max_spare = 2048

// Copying from here is quicker than filling.
const empty_cells = [empty_cell; max_spare]

pub type Cells {
  packed: List<Cell> = [],
  // The links that don't fit in their cells, which takes a billion objects or borders. An entry
  // means nothing once its cell has been overwritten.
  wide_links: Box<Map<u32, Link>>? = none,
}

pub fn Cells.new() -> Cells {
  claim result.size() == 0

  Cells {}
}

pub inline fn Cells.size(self) -> Size { @packed.size }

pub inline fn Cells.at(self, at: Int) -> Cell {
  claim 0 <= at < @size() and if result.link() is some(link) { link == @link(at) } else { true }

  @packed[at]
}

pub inline fn Cells.link_at(self, at: u32) -> Link {
  claim at < @size() and result == @link(at)

  @at(at).link() else @wide_link_at(at)
}

pub inline fn Cells.set(edit self, at: Int, packed: Cell) {
  claim if packed.link() is some(link) { @has_set(old self, at, link) }

  @packed[at] = packed
}

pub inline fn Cells.set_link(edit self, at: u32, link: Link) {
  claim @has_set(old self, at, link)

  if Cell.of(link) is some(packed) { @set(at, packed) } else { @set_wide_link(at, link) }
}

// Adds empty cells until there are at least `size`.
pub inline fn Cells.grow_to(edit self, size: Size) {
  claim @size() == max((old self).size(), size) and @same_links(old self)

  @packed.grow_to(size, empty_cell)
}

// Adds empty cells, but no more than will stay in the cache.
pub inline fn Cells.add_spares(edit self, count: Size) {
  claim (old self).size() <= @size() <= (old self).size() + count and @same_links(old self)

  @packed.extend(empty_cells.first_items(count))
}

pub inline fn Cells.reserve(edit self, size: Size) {
  claim identical(self, old self)

  @packed.reserve_exact(max(size - @packed.size, 0))
}

// Gives back the memory of all but the first cells.
pub fn Cells.trim(edit self, size: Size) {
  claim @size() == min((old self).size(), size)
  claim every at: u32 {
    @link(at) == if at < size { (old self).link(at) } else { :empty }
  }

  @packed.truncate(size)
  @packed.shrink_to_fit()
}

// Drops these cells, and takes the memory of some others. Both are then empty.
pub inline fn Cells.take_memory(edit self, edit other: Cells) {
  claim @size() == 0 and other.size() == 0

  swap(edit @packed, edit other.packed)
  @packed.clear()
  other.packed.clear()
}

fn Cells.wide_link_at(self, at: u32) -> Link {
  @wide_links?.get(at) else panic("a wide cell has its link in the map")
}

fn Cells.set_wide_link(edit self, at: u32, link: Link) {
  var links = @wide_links.take() else Box.of(Map<u32, Link>())
  links[at] = link
  @wide_links = links
  @set(at, cell.wide)
}

// Claims are written in these terms, which are never compiled.

// A cell that hasn't been added yet is empty.
pub spec fn Cells.link(self, at: Int) -> Link {
  opaque

  claim if at >= @size() { result == :empty }

  if not (0 <= at < @packed.size) { return :empty }
  @packed[at].link()
    else (if @wide_links is some(links) and at <= u32.max_value() {
      links.get(u32(at)) else :empty
    } else {
      :empty
    })
}

pub spec fn Cells.same_links(self, before: Cells) -> Bool {
  every at: u32 { @link(at) == before.link(at) }
}

pub spec fn Cells.has_set(self, before: Cells, at: Int, link: Link) -> Bool {
  0 <= at < @size() == before.size()
    and @link(at) == link
    and every other: u32 { other == at or @link(other) == before.link(other) }
}
