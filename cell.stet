// How one link is stored.

// The two numbers above the last border mark the cells that have none.
const empty_mark: u32 = 0xffff_ffff
const local_mark: u32 = 0xffff_fffe

pub type BorderId = u32 where it < local_mark

// A local link has its target's index, and nothing counts it. A link to another region has the
// border that records it, and its position there.
pub type Link = empty | local(u32) | crossing(BorderId, u32)

// A Link in eight bytes, where the variant takes twelve.
pub type Cell { border: u32, number: u32 }

pub fn Cell.of(link: Link) -> Cell {
  tested claim result.link() == link

  match link {
    :empty => Cell { border: empty_mark, number: 0 }
    :local(index) => Cell { border: local_mark, number: index }
    :crossing(border, at) => Cell { border, number: at }
  }
}

pub fn Cell.link(self) -> Link {
  if @border == local_mark { return :local(@number) }
  if @border == empty_mark { :empty } else { :crossing(@border, @number) }
}
