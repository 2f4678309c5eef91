// How one link is stored.

import ./crossings { Spot }

// Nothing counts a link inside a region, or one into the root, which never closes and contains
// every region. Those have their target's index. Any other has the spot where it's recorded.
pub type Link = empty | local(u32) | root(u32) | crossing(Spot)

// A Link in four bytes. The top two bits say what kind it is, and the rest hold its number.
pub type Cell { bits: u32 }

const root_base: u32 = 0x4000_0000
const first_base: u32 = 0x8000_0000
const later_base: u32 = 0xc000_0000

// A link whose number is this large doesn't fit, and has to be kept elsewhere.
pub const number_limit: u32 = 0x3fff_ffff

// Stands in for a link that doesn't fit.
pub const wide = Cell { bits: 0xffff_ffff }

pub const empty = Cell { bits: 0 }

pub inline fn Cell.of(link: Link) -> Cell? {
  tested claim if result is some(cell) { cell.link() == link }

  match link {
    :empty => empty
    :local(index) => numbered(1, index)
    :root(index) => numbered(root_base, index)
    :crossing(:first(border)) => numbered(first_base, border)
    :crossing(:later(at)) => numbered(later_base, at)
  }
}

inline fn numbered(base: u32, number: Size) -> Cell? {
  if number < number_limit { Cell { bits: base + u32(number) } } else { none }
}

// Returns none for `wide`.
pub inline fn Cell.link(self) -> Link? {
  if @bits == 0 { return :empty }
  if @bits < root_base { return :local(@bits - 1) }
  if @bits < first_base { return :root(@bits - root_base) }
  if @bits < later_base { return :crossing(:first(@bits - first_base)) }
  if self == wide { none } else { :crossing(:later(@bits - later_base)) }
}

// Says that the cell can be overwritten without telling anything else.
pub fn Cell.is_plain(self) -> Bool { @bits < first_base }
