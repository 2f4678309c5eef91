// Records the links that cross each border. A border's first link is kept with its count, since
// most have no other. The rest are in small blocks that all borders share, so one number is enough
// to find a link, and a border gives up any number of them in one step.

import ./rings { Ring, Rings }

const block_size = 8

pub type BorderId = u32

// Where a link is recorded. A later link's number counts through all the blocks.
pub type Spot = first(BorderId) | later(Size)

// A link that leaves its region: where it's kept there, and the object that it points to.
pub data Crossing { cell: u32, object: u32 }

const unused = Crossing { cell: 0, object: 0 }

// One border's links. Every block but the newest is full.
type Ledger { count: u32 = 0, first: Crossing = unused, blocks: Ring = Ring {}, newest: u32 = 0 }

type BlockOwner = border(BorderId) | nobody

type Block { border: BorderId, links: [Crossing; block_size] }

// The blocks that all borders share.
type Pool {
  blocks: List<Block> = [],
  rings: Rings<BlockOwner> = Rings.new(),
  vacant: Ring = Ring {},
}

pub type Crossings { ledgers: List<Ledger> = [], pool: Pool = Pool {} }
  claim @blocks_fit_counts()

pub fn Crossings.new() -> Crossings {
  claim result.border_count() == 0

  Crossings {}
}

// Adds a border with no links. Borders are numbered from 0.
pub fn Crossings.add_border(edit self) {
  claim @border_count() == (old self).border_count() + 1
  claim every spot: Spot { @record(spot) == (old self).record(spot) }

  @ledgers.push(Ledger {})
}

pub fn Crossings.count(self, border: BorderId) -> u32 {
  claim (result > 0) == @has_links(border)

  @ledgers[border].count
}

pub inline fn Crossings.border_of(self, spot: Spot) -> BorderId {
  claim if @record(spot) is some(record) { result == record.border }

  match spot {
    :first(border) => border
    :later(at) => @pool.blocks[at / block_size].border
  }
}

pub inline fn Crossings.at(self, spot: Spot) -> Crossing {
  claim if @record(spot) is some(record) { result == record.crossing }

  match spot {
    :first(border) => @ledgers[border].first
    :later(at) => @pool.blocks[at / block_size].links[at % block_size]
  }
}

// Records another link of the same border in a spot.
pub inline fn Crossings.replace(edit self, spot: Spot, crossing: Crossing) {
  claim @border_count() == (old self).border_count()
  claim if (old self).record(spot) is some(was) {
    @record(spot) == Record { border: was.border, crossing }
  }

  claim every other: Spot { other == spot or @record(other) == (old self).record(other) }

  match spot {
    :first(border) => @ledgers[border].first = crossing
    :later(at) => @pool.blocks[at / block_size].links[at % block_size] = crossing
  }
}

pub inline fn Crossings.add(edit self, border: BorderId, crossing: Crossing) -> Spot {
  claim @border_count() == (old self).border_count()
  claim (old self).record(result) is none and @record(result) == Record { border, crossing }
  claim every other: Spot {
    other == result or @record(other) == (old self).record(other)
  }

  count = @ledgers[border].count
  @ledgers[border].count = count + 1
  if count == 0 {
    @ledgers[border].first = crossing
    return :first(border)
  }

  position = (count - 1) % block_size
  if position == 0 { @pool.lend_block(edit @ledgers[border], border) }
  block = @ledgers[border].newest
  @pool.blocks[block].links[position] = crossing
  :later(Int(block) * block_size + position)
}

// Forgets a link. If another one takes its spot, this returns the cell that has to be told.
internal inline fn Crossings.remove(edit self, spot: Spot) -> u32? {
  spec last = (old self).last_beside(spot)

  proved require @record(spot) is not none
  claim @border_count() == (old self).border_count()
  claim (old self).record(last)?.border == (old self).record(spot)?.border and @record(last) is none
  claim if spot == last {
    result is none
  } else {
    @record(spot) == (old self).record(last) and result == @record(spot)?.crossing.cell
  }

  claim every other: Spot {
    other == spot or other == last or @record(other) == (old self).record(other)
  }

  border = @border_of(spot)
  prove @record(last)?.border == border
  spec before = self
  @ledgers[border].count -= 1
  Ledger { count, newest, .. } = @ledgers[border]
  if count == 0 { return none }

  position = (count - 1) % block_size
  moved = @pool.blocks[newest].links[position]
  if position == 0 { @pool.take_block_back(edit @ledgers[border], border) }
  prove last == :later(Int(newest) * block_size + position)
  prove @record(last) is none
  prove every block: u32 {
    every at in 0..block_size {
      (block == newest and at == position)
        or @record_in_block(block, at) == before.record_in_block(block, at)
    }
  }

  if spot == :later(Int(newest) * block_size + position) { return none }
  @replace(spot, moved)
  moved.cell
}

// Forgets all of a border's links, without reading them.
pub inline fn Crossings.clear(edit self, border: BorderId) {
  claim @border_count() == (old self).border_count()
  claim every spot: Spot {
    was = (old self).record(spot)
    @record(spot) == if was?.border == border { none } else { was }
  }

  @ledgers[border].count = 0
  @pool.rings.move_all(
    edit @ledgers[border].blocks,
    edit @pool.vacant,
    proof_only(:border(border)),
    proof_only(:nobody),
  )
}

// Returns the spot of a border's next link, starting from its first.
internal inline fn Crossings.after(self, spot: Spot) -> Spot? {
  spec border = @record(spot)?.border

  proved require border is not none
  claim if result is some(next) {
    @record(next)?.border == border and @index_of(next) == @index_of(spot) + 1
  }

  claim every other: Spot {
    if @record(other)?.border == border and other != spot {
      @index_of(other) != @index_of(spot)
        and (result is not none or @index_of(other) < @index_of(spot))
    }
  }

  ledger = @ledgers[@border_of(spot)]
  if ledger.count == 1 { return none }
  :later(at) = spot else return :later(Int(try ledger.blocks.first) * block_size)
  if at == Int(ledger.newest) * block_size + (ledger.count - 2) % block_size { return none }
  if at % block_size < block_size - 1 { return :later(at + 1) }
  :later(Int(try @pool.rings.after(ledger.blocks, u32(at / block_size))) * block_size)
}

fn Pool.lend_block(edit self, edit ledger: Ledger, border: BorderId) {
  spec size = (old self).rings.size_of(:border(border))

  proved require @is_sound() and ledger.blocks.first == @rings.first_of(:border(border))
  claim @is_sound() and @has_blocks(ledger, border, size + 1)
  claim ledger.count == old ledger.count and ledger.first == old ledger.first
  claim (old self).rings.owner_of(ledger.newest) is none
    or (old self).rings.owner_of(ledger.newest) == :nobody
  claim @blocks.size >= old @blocks.size
  claim every at, block in old @blocks { at == ledger.newest or @blocks[at] == block }
  claim every block: u32 {
    block == ledger.newest
      or (@rings.owner_of(block) == :nobody and (old self).rings.owner_of(block) == :nobody)
      or @rings.same_seat((old self).rings, block)
  }

  claim every other: BorderId {
    other == border or @rings.same_list((old self).rings, :border(other))
  }

  block = if @vacant.first is some(vacant) {
    @rings.remove(edit @vacant, vacant, proof_only(:nobody))
    @blocks[vacant].border = border
    vacant
  } else {
    @blocks.push(Block { border, links: [unused; block_size] })
    @rings.add_item()
    u32(@blocks.size - 1)
  }

  @rings.push(edit ledger.blocks, block, proof_only(:border(border)))
  ledger.newest = block
}

fn Pool.take_block_back(edit self, edit ledger: Ledger, border: BorderId) {
  spec size = (old self).rings.size_of(:border(border))

  proved require @is_sound() and ledger.blocks.first == @rings.first_of(:border(border))
  proved require @rings.is_at(ledger.newest, :border(border), size - 1)
  claim @is_sound() and @blocks == old @blocks and @has_blocks(ledger, border, size - 1)
  claim ledger.count == old ledger.count and ledger.first == old ledger.first
  claim @rings.owner_of(old ledger.newest) == :nobody
  claim every block: u32 {
    block == old ledger.newest or @rings.same_seat((old self).rings, block)
  }

  claim every other: BorderId {
    other == border or @rings.same_list((old self).rings, :border(other))
  }

  @rings.remove(edit ledger.blocks, ledger.newest, proof_only(:border(border)))
  @rings.push(edit @vacant, ledger.newest, proof_only(:nobody))
  if @rings.last(ledger.blocks) is some(block) { ledger.newest = block }
}

// Claims are written in these terms, which are never compiled.

pub spec data Record { border: BorderId, crossing: Crossing }

pub spec fn Crossings.border_count(self) -> Int { @ledgers.size }

pub spec fn Crossings.has_links(self, border: BorderId) -> Bool {
  @record(:first(border)) is not none
}

// Returns the link that's recorded in a spot, or none if the spot isn't in use.
pub spec fn Crossings.record(self, spot: Spot) -> Record? {
  opaque

  claim if result is some(record) {
    record.border < @ledgers.size and @ledgers[record.border].count > 0
  }

  claim if spot is :first(border) {
    result?.border
      == if border < @ledgers.size and @ledgers[border].count > 0 { some(border) } else { none }
  }

  match spot {
    :first(border) => if border < @ledgers.size and @ledgers[border].count > 0 {
      Record { border, crossing: @ledgers[border].first }
    } else {
      none
    }
    :later(at) => @record_in_block(at / block_size, at % block_size)
  }
}

spec fn Crossings.record_in_block(self, block: Int, position: Int) -> Record? {
  require 0 <= position < block_size

  if not (0 <= block < @pool.blocks.size and block <= u32.max_value()) { return none }
  Block { border, links } = @pool.blocks[block]
  is_in_use = @pool.rings.owner_of(u32(block)) == :border(border)
    and border < @ledgers.size
    and 1 + @pool.rings.position(u32(block)) * block_size + position < @ledgers[border].count
  if is_in_use { Record { border, crossing: links[position] } } else { none }
}

// Returns how many of its border's links come before a spot.
pub spec fn Crossings.index_of(self, spot: Spot) -> Int {
  opaque

  claim if @record(spot) is some(record) {
    result >= 0 and (result == 0) == (spot == :first(record.border))
  }

  :later(at) = spot else return 0
  1 + @pool.rings.position(u32.wrap(at / block_size)) * block_size + at % block_size
}

// Returns the last spot in use of the border that a spot belongs to.
pub spec fn Crossings.last_beside(self, spot: Spot) -> Spot {
  opaque

  border = @record(spot)?.border else return spot
  ledger = @ledgers.get(border) else return spot
  if ledger.count <= 1 { return :first(border) }
  :later(Int(ledger.newest) * block_size + (ledger.count - 2) % block_size)
}

spec fn Pool.is_sound(self) -> Bool {
  @blocks.size == @rings.item_count()
    and @vacant.first == @rings.first_of(:nobody)
    and every block: u32 {
      if @rings.owner_of(block) is some(:border(border)) { @blocks[block].border == border }
    }
}

spec fn Pool.has_blocks(self, ledger: Ledger, border: BorderId, size: Int) -> Bool {
  ledger.blocks.first == @rings.first_of(:border(border))
    and @rings.size_of(:border(border)) == size
    and (size == 0 or @rings.is_at(ledger.newest, :border(border), size - 1))
}

// Each border has just the blocks that its later links need, and knows the last of them.
spec fn Crossings.blocks_fit_counts(self) -> Bool {
  opaque

  @pool.is_sound() and every border: BorderId {
    ledger = @ledgers.get(border) else Ledger {}
    @pool.has_blocks(ledger, border, (Int(ledger.count) + block_size - 2) / block_size)
  }
}
