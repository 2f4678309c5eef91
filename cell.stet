// How one link is stored.

import ./crossings { Spot }

// Nothing counts a link inside a region, or one into the root, which never closes and contains
// every region. Those have their target's index. Any other has the spot where it's recorded.
pub type Link = empty | local(u32) | root(u32) | crossing(Spot)

// A Link in four bytes. The top two bits say what kind it is, and the rest hold its number.
pub type Cell { bits: u32 }

// Each kind of link has numbers below this. One with a larger number has to be kept elsewhere.
pub const number_limit: u32 = 0x3fff_ffff

const root_base: u32 = 0x4000_0000
const first_base: u32 = 0x8000_0000
const later_base: u32 = 0xc000_0000

pub const empty_cell = Cell { bits: number_limit }

// Stands in for a link that doesn't fit.
pub const wide = Cell { bits: later_base + number_limit }

pub inline fn Cell.of(link: Link) -> Cell? {
  claim if result is some(cell) { cell.link() == link }

  match link {
    :empty => empty_cell
    :local(index) if index < number_limit => Cell.local(index)
    :root(index) if index < number_limit => Cell.root(index)
    :crossing(:first(border)) if border < number_limit => Cell { bits: first_base + border }
    :crossing(:later(at)) if at < number_limit => Cell { bits: later_base + u32(at) }
    else => none
  }
}

pub inline fn Cell.local(index: u32) -> Cell {
  require index < number_limit

  Cell { bits: index }
}

pub inline fn Cell.root(index: u32) -> Cell {
  require index < number_limit

  Cell { bits: root_base + index }
}

// Returns none for `wide`.
pub inline fn Cell.link(self) -> Link? {
  if @bits < number_limit { return :local(@bits) }
  if @bits == number_limit { return :empty }
  if @bits < first_base { return :root(@bits - root_base) }
  if @bits < later_base { return :crossing(:first(@bits - first_base)) }
  if self == wide { none } else { :crossing(:later(@bits - later_base)) }
}

pub inline fn Cell.local_index(self) -> u32? {
  if @bits < number_limit { @bits } else { none }
}

// Says that the cell can be overwritten without telling anything else.
pub fn Cell.is_plain(self) -> Bool { @bits < first_base }
