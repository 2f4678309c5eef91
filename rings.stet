// Doubly linked lists of numbered items, which allocate nothing for a list. An item is in at most
// one list at a time. Each list is circular, so that its owner only has to keep the first item.
//
// Proofs name each list by an Owner, which takes no room when the program runs.

type Neighbors { previous: u32, next: u32 }

// Whose list an item is in, how far along it is, and how long that list is.
spec data Seat<Owner: Key + Copy + Owned> { owner: Owner? = none, position: Int = 0, size: Int = 0 }

pub type Rings<Owner: Key + Copy + Owned> {
  neighbors: List<Neighbors> = [],
  seats: ProofOnly<List<Seat<Owner>>> = proof_only([]),
  firsts: ProofOnly<SpecMap<Owner, u32>> = proof_only(SpecMap<Owner, u32>()),
}
  claim @seats.size == @neighbors.size
  claim every owner: Owner {
    if @first_of(owner) is some(first) {
      @owner_of(first) == owner and @position(first) == 0
    } else {
      @size_of(owner) == 0
    }
  }
  claim every item: u32 {
    if @owner_of(item) is some(owner) {
      item < @item_count() and 0 <= @position(item) < @size_of(owner)
    }
  }
  claim @has_one_item_in_each_seat()
  claim @is_linked_in_order()

// One list, from its oldest item to its newest unless it's been turned.
pub data Ring { first: u32? = none }

pub fn Ring.is_empty(self) -> Bool { @first is none }

pub fn Rings.new() -> Rings<Owner> {
  claim result.item_count() == 0
  claim every owner: Owner { result.first_of(owner) is none }

  Rings {}
}

// Adds an item that's in no list. Items are numbered from 0.
pub fn Rings.add_item(edit self) {
  claim @item_count() == (old self).item_count() + 1
  claim every item: u32 { @same_seat(old self, item) }
  claim every owner: Owner { @same_list(old self, owner) }

  @neighbors.push(Neighbors { previous: 0, next: 0 })
  @seats = proof_only(@seats + [Seat<Owner> {}])
}

internal inline fn Rings.push(edit self, edit ring: Ring, item: u32, owner: ProofOnly<Owner>) {
  spec size = (old self).size_of(owner)

  proved require ring.first == @first_of(owner) and @owner_of(item) is none
  claim @item_count() == (old self).item_count()
  claim ring.first == @first_of(owner) and @size_of(owner) == size + 1
  claim @owner_of(item) == owner and @position(item) == size
  claim every other: u32 { other == item or @same_seat(old self, other) }
  claim every other: Owner { other == owner or @same_list(old self, other) }

  if ring.first is some(first) {
    last = replace(edit @neighbors[first].previous, item)
    @neighbors[last].next = item
    @neighbors[item] = Neighbors { previous: last, next: first }
  } else {
    ring.first = item
    @neighbors[item] = Neighbors { previous: item, next: item }
    @firsts = proof_only(@firsts.with_entry(owner, item))
  }

  @seats = proof_only(
    @seats
      .map(seat => if seat.owner == owner { Seat { ..seat, size: size + 1 } } else { seat })
      .with_item_at(item, Seat<Owner> { owner, position: size, size: size + 1 }),
  )
}

internal inline fn Rings.remove(edit self, edit ring: Ring, item: u32, owner: ProofOnly<Owner>) {
  spec gap = (old self).position(item)

  proved require ring.first == @first_of(owner) and @owner_of(item) == owner
  claim @item_count() == (old self).item_count()
  claim ring.first == @first_of(owner) and @size_of(owner) == (old self).size_of(owner) - 1
  claim @owner_of(item) is none
  claim every other: u32 {
    other == item or @owner_of(other) == (old self).owner_of(other)
  }

  claim every other: u32 {
    if other != item and (@owner_of(other) != owner or (old self).position(other) < gap) {
      @position(other) == (old self).position(other)
    }
  }

  claim every other: Owner { other == owner or @same_list(old self, other) }

  Neighbors { previous, next } = @neighbors[item]
  if next == item {
    ring.first = none
    @firsts = proof_only(@firsts.without(owner))
  } else {
    @neighbors[previous].next = next
    @neighbors[next].previous = previous
    if ring.first == item {
      ring.first = next
      @firsts = proof_only(@firsts.with_entry(owner, next))
    }
  }

  @seats = proof_only(
    @seats
      .map(seat => if seat.owner == owner { seat.closing_up(gap) } else { seat })
      .with_item_at(item, Seat<Owner> {}),
  )
}

// Moves all of one list's items to the front of another.
internal inline fn Rings.move_all(
  edit self,
  edit from: Ring,
  edit to: Ring,
  giver: ProofOnly<Owner>,
  taker: ProofOnly<Owner>,
) {
  spec moved = (old self).size_of(giver)
  spec size = moved + (old self).size_of(taker)

  proved require giver != taker and from.first == @first_of(giver) and to.first == @first_of(taker)
  claim @item_count() == (old self).item_count()
  claim from.first is none and @first_of(giver) is none
  claim to.first == @first_of(taker) and @size_of(taker) == size
  claim every item: u32 {
    was = (old self).owner_of(item)
    if was == giver or was == taker { @owner_of(item) == taker } else { @same_seat(old self, item) }
  }

  claim every other: Owner {
    other == giver or other == taker or @same_list(old self, other)
  }

  first = from.first.take() else return
  if to.first is some(second) {
    (last, end) = (@neighbors[first].previous, @neighbors[second].previous)
    (@neighbors[last].next, @neighbors[second].previous) = (second, last)
    (@neighbors[end].next, @neighbors[first].previous) = (first, end)
  }

  to.first = first
  @firsts = proof_only(@firsts.without(giver).with_entry(taker, first))
  @seats = proof_only(
    @seats.map(seat => if seat.owner == giver {
      Seat { ..seat, owner: taker, size }
    } else if seat.owner == taker {
      Seat { ..seat, position: seat.position + moved, size }
    } else {
      seat
    })
  )
}

// Turns a list until an item is its last, which brings those that followed it to the front.
internal inline fn Rings.turn_to(edit self, edit ring: Ring, item: u32, owner: ProofOnly<Owner>) {
  spec count = (old self).position(item) + 1

  proved require ring.first == @first_of(owner) and @owner_of(item) == owner
  claim @item_count() == (old self).item_count()
  claim ring.first == @first_of(owner) and @size_of(owner) == (old self).size_of(owner)
  claim every other: u32 { @owner_of(other) == (old self).owner_of(other) }
  claim every other: Owner { other == owner or @same_list(old self, other) }

  first = @neighbors[item].next
  ring.first = first
  @firsts = proof_only(@firsts.with_entry(owner, first))
  @seats =
    proof_only(@seats.map(seat => if seat.owner == owner { seat.turned_by(count) } else { seat }))
}

pub fn Rings.after(self, ring: Ring, item: u32) -> u32? {
  claim if @owner_of(item) is some(owner) and ring.first == @first_of(owner) {
    @is_at(result, owner, @position(item) + 1)
  }

  next = @neighbors[item].next
  if ring.first == next { none } else { next }
}

pub fn Rings.last(self, ring: Ring) -> u32? {
  claim (result is none) == (ring.first is none)
  claim if ring.first is some(first) and @owner_of(first) is some(owner) and @position(first) == 0 {
    @is_at(result, owner, @size_of(owner) - 1)
  }

  @neighbors[try ring.first].previous
}

pub fn Rings.before(self, ring: Ring, item: u32) -> u32? {
  claim if @owner_of(item) is some(owner) and ring.first == @first_of(owner) {
    @is_at(result, owner, @position(item) - 1)
  }

  if ring.first == item { none } else { @neighbors[item].previous }
}

pub fn Rings.items(self, ring: Ring) -> Items<Owner> {
  Items { rings: self, ring, upcoming: ring.first }
}

pub data Items<Owner: Key + Copy + Owned> { rings: read Rings<Owner>, ring: Ring, upcoming: u32? }

pub Items<Owner: Key + Copy + Owned> is Iterator {
  fn next(edit self) -> u32? {
    item = try @upcoming
    @upcoming = @rings.after(@ring, item)
    item
  }
}

// Claims are written in these terms, which are never compiled.

pub spec fn Rings.item_count(self) -> Int { @neighbors.size }

pub spec fn Rings.owner_of(self, item: u32) -> Owner? { @seat(item).owner }

pub spec fn Rings.position(self, item: u32) -> Int { @seat(item).position }

pub spec fn Rings.first_of(self, owner: Owner) -> u32? { @firsts.get(owner) }

pub spec fn Rings.size_of(self, owner: Owner) -> Int {
  if @first_of(owner) is some(first) { @seat(first).size } else { 0 }
}

// Says that this is the item at a position in a list, or is none because that's past either end.
pub spec fn Rings.is_at(self, item: u32?, owner: Owner, position: Int) -> Bool {
  match item {
    some(found) => @owner_of(found) == owner and @position(found) == position
    none => position == -1 or position == @size_of(owner)
  }
}

pub spec fn Rings.same_seat(self, before: Rings<Owner>, item: u32) -> Bool {
  @owner_of(item) == before.owner_of(item) and @position(item) == before.position(item)
}

pub spec fn Rings.same_list(self, before: Rings<Owner>, owner: Owner) -> Bool {
  @first_of(owner) == before.first_of(owner) and @size_of(owner) == before.size_of(owner)
}

spec fn Rings.seat(self, item: u32) -> Seat<Owner> {
  if item < @seats.size { @seats[item] } else { Seat<Owner> {} }
}

spec fn Seat.closing_up(self, gap: Int) -> Seat<Owner> {
  position = if @position > gap { @position - 1 } else { @position }
  Seat { ..self, position, size: @size - 1 }
}

spec fn Seat.turned_by(self, count: Int) -> Seat<Owner> {
  Seat { ..self, position: @position - count + (if @position < count { @size } else { 0 }) }
}

spec fn Rings.has_one_item_in_each_seat(self) -> Bool {
  every a: u32 {
    every b: u32 {
      if @owner_of(a) is not none and @owner_of(a) == @owner_of(b) and a != b {
        @position(a) != @position(b)
      }
    }
  }
}

spec fn Rings.is_linked_in_order(self) -> Bool {
  opaque

  every item: u32 {
    if @owner_of(item) is some(owner) and item < @neighbors.size {
      @seat(item).size == @size_of(owner)
        and @follows(@neighbors[item].next, item)
        and @follows(item, @neighbors[item].previous)
    }
  }
}

spec fn Rings.follows(self, later: u32, earlier: u32) -> Bool {
  next = @position(earlier) + 1
  @owner_of(later) == @owner_of(earlier)
    and @position(later) == if next == @seat(earlier).size { 0 } else { next }
}
