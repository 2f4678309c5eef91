// Records the links that cross each border. A border's first link is kept with its count, since
// most have no other. The rest are in small blocks that all borders share, so one number is enough
// to find a link, and a border gives up any number of them in one step.

import ./rings { Ring, Rings }

const block_size = 8

pub type BorderId = u32

// Where a link is recorded. A later link's number counts through all the blocks.
pub type Spot = first(BorderId) | later(Size)

// A link that leaves its region: where it's kept there, and the object that it points to.
pub data Crossing { cell: u32, object: u32 }

const unused = Crossing { cell: 0, object: 0 }

// Every block but the newest is full.
type Tally { count: u32 = 0, first: Crossing = unused, blocks: Ring = Ring {}, newest: u32 = 0 }

type BlockOwner = border(BorderId) | nobody

type Block { border: BorderId, links: [Crossing; block_size] }

pub type Crossings {
  tallies: List<Tally> = [],
  blocks: List<Block> = [],
  block_rings: Rings<BlockOwner> = Rings.new(),
  vacant_blocks: Ring = Ring {},
}

pub fn Crossings.new() -> Crossings { Crossings {} }

// Adds a border with no links. Borders are numbered from 0.
pub fn Crossings.add_border(edit self) { @tallies.push(Tally {}) }

pub fn Crossings.count(self, border: BorderId) -> u32 { @tallies[border].count }

pub inline fn Crossings.border_of(self, spot: Spot) -> BorderId {
  match spot {
    :first(border) => border
    :later(at) => @blocks[at / block_size].border
  }
}

pub inline fn Crossings.at(self, spot: Spot) -> edit Crossing {
  match spot {
    :first(border) => @tallies[border].first
    :later(at) => @blocks[at / block_size].links[at % block_size]
  }
}

pub inline fn Crossings.add(edit self, border: BorderId, crossing: Crossing) -> Spot {
  count = @tallies[border].count
  @tallies[border].count = count + 1
  if count == 0 {
    @tallies[border].first = crossing
    return :first(border)
  }

  position = (count - 1) % block_size
  if position == 0 { @add_block(border) }
  block = @tallies[border].newest
  @blocks[block].links[position] = crossing
  :later(Int(block) * block_size + position)
}

// Forgets a link. If another one takes its spot, this returns the cell that has to be told.
pub inline fn Crossings.remove(edit self, spot: Spot) -> u32? {
  border = @border_of(spot)
  @tallies[border].count -= 1
  Tally { count, newest, .. } = @tallies[border]
  if count == 0 { return none }

  position = (count - 1) % block_size
  last = @blocks[newest].links[position]
  if position == 0 { @remove_block(border) }
  if spot == :later(Int(newest) * block_size + position) { return none }
  @at(spot) = last
  last.cell
}

// Forgets all of a border's links, without reading them.
pub inline fn Crossings.clear(edit self, border: BorderId) {
  @tallies[border].count = 0
  @block_rings.move_all(
    edit @tallies[border].blocks,
    edit @vacant_blocks,
    proof_only(:border(border)),
    proof_only(:nobody),
  )
}

// Goes through a border's links, and returns the first that passes a test.
pub inline fn Crossings.find(self, border: BorderId, test: fn(Crossing) -> Bool) -> Crossing? {
  tally = @tallies[border]
  if tally.count == 0 { return none }
  if test(tally.first) { return tally.first }

  var left = Int(tally.count) - 1
  for block in @block_rings.items(tally.blocks) {
    for crossing in @blocks[block].links.first_items(left) {
      if test(crossing) { return crossing }
    }

    left -= block_size
  }

  none
}

fn Crossings.add_block(edit self, border: BorderId) {
  block = if @vacant_blocks.first is some(vacant) {
    @block_rings.remove(edit @vacant_blocks, vacant, proof_only(:nobody))
    @blocks[vacant].border = border
    vacant
  } else {
    @blocks.push(Block { border, links: [unused; block_size] })
    @block_rings.add_item()
    u32(@blocks.size - 1)
  }

  @block_rings.push(edit @tallies[border].blocks, block, proof_only(:border(border)))
  @tallies[border].newest = block
}

fn Crossings.remove_block(edit self, border: BorderId) {
  edit tally = @tallies[border]
  @block_rings.remove(edit tally.blocks, tally.newest, proof_only(:border(border)))
  @block_rings.push(edit @vacant_blocks, tally.newest, proof_only(:nobody))
  if @block_rings.last(tally.blocks) is some(block) { tally.newest = block }
}
