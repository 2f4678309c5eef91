// How regions nest, and which links cross between them. This module can't see objects or the links
// inside a region, so nothing that it does takes longer when there are more of them.

part dependents, groups, head_starts, holds, keepers, removing, searching, surveys, waiting
part proofs/graph, proofs/groups, proofs/keepers

import ./crossings { BorderId, Crossing, Crossings, Spot }
import ./forest { Forest }
import ./hints { Hints }
import ./linked_borders { LinkedBorders }
import ./numbering { Numbering }
import ./rings { Ring, Rings }

// A region's place in the heap's tables.
pub type Slot = u32

// Where an object is.
pub data Place { slot: Slot, index: u32 }

pub type State = open | waiting | freed

pub const root_slot: Slot = 0

// All the links from one region into another. It exists while there are any, except that a region's
// border with its parent lasts as long as the region does. The root never closes, and no link can
// come from outside it, so no border leads to it.
pub type Border { source: Slot, target: Slot }

type Node {
  state: State = :freed,
  to_parent: BorderId? = none,
  keeper: BorderId? = none,
  // Most regions have few borders, and these two are found without hashing.
  shortcuts: [BorderId?; 2] = [none, none],
  outgoing: Ring = Ring {},
  // Incoming borders are split by their source's state, so one from an open region takes one step
  // to find.
  from_open: Ring = Ring {},
  from_waiting: Ring = Ring {},
  variables: Ring = Ring {},
  variable_count: u32 = 0,
}

// One of a region's two lists of incoming borders.
type Side = from_open(Slot) | from_waiting(Slot)

pub type Graph {
  nodes: List<Node> = [],
  pub readonly borders: List<Border> = [],
  crossings: Crossings = Crossings.new(),
  vacant_borders: List<BorderId> = [],
  by_source: Rings<Slot> = Rings.new(),
  by_target: Rings<Side> = Rings.new(),
  linked_borders: LinkedBorders = LinkedBorders.new(),
  // Finds a border by its source and target, unless it's the source's `to_parent` or a shortcut.
  border_ids: Map<(Slot, Slot), BorderId> = Map(),
  pub readonly holds: List<Place?> = [],
  by_place: Rings<Slot> = Rings.new(),
  // Each region that has a keeper is a child of that border's source.
  keepers: Forest = Forest.new(),
  // These two only make searches for keepers quicker. There are signposts for the regions that
  // there were at the last survey.
  hints: Hints = Hints.new(),
  signposts: List<Signpost> = [],
  // The waiting regions that have come loose since the last `settle`.
  loose: List<Slot> = [],
  // The regions whose state was changed by the last `start_waiting` or `settle`.
  pub readonly changed: List<Slot> = [],
  // A work list, which is kept here to save allocating it.
  work: List<Slot> = [],
}

pub fn Graph.new() -> Graph {
  claim result.is_sound()
    and result.is_settled()
    and result.slot_count() == 0
    and result.holds == []
  claim every spot: Spot { result.link_in(spot) is none }

  Graph {}
}

// Opens a region in a slot that's been freed, or in the first that's never been used.
internal fn Graph.add_region(edit self, slot: Slot, parent: Slot) {
  proved require @is_sound() and slot <= @slot_count() and @state_of(slot) == :freed
  proved require parent == root_slot or (slot != root_slot and @state_of(parent) == :open)
  claim @is_sound()
    and @loose == old @loose
    and @slot_count() == max((old self).slot_count(), slot + 1)
  claim @state_of(slot) == :open and @parent_of(slot) == parent
  claim every other: Slot { other == slot or @same_region(old self, other) }
  claim @same_links(old self) and @holds == old @holds

  if slot == @nodes.size {
    @nodes.push(Node {})
    @keepers.add_node()
    @linked_borders.add_region()
    @hints.add_region()
  }

  @nodes[slot].state = :open
  if parent != root_slot { @nodes[slot].to_parent = @add_border(slot, parent) }
}

pub fn Graph.state(self, slot: Slot) -> State { @nodes[slot].state }

pub fn Graph.parent(self, slot: Slot) -> Slot? {
  if @nodes[slot].to_parent is some(border) { return @borders[border].target }
  if slot == root_slot { none } else { root_slot }
}

pub inline fn Graph.target_of(self, spot: Spot) -> Place {
  claim if @link_in(spot) is some(link) { result == link.target }

  Place { slot: @borders[@crossings.border_of(spot)].target, index: @crossings.at(spot).object }
}

// Records a link from a region's cell to an object in another.
internal inline fn Graph.add_crossing(edit self, source: Slot, cell: u32, target: Place) -> Spot {
  proved require @is_sound() and @can_border(source, target.slot)
  claim @is_sound() and @same_regions(old self) and @holds == old @holds
  claim (old self).link_in(result) is none and @link_in(result) == Crossed { source, cell, target }
  claim every other: Spot {
    other == result or @link_in(other) == (old self).link_in(other)
  }

  border = @shortcut(source, target.slot) else @find_or_add_border(source, target.slot)
  if @crossings.count(border) == 0 { @linked_borders.add(border, target.slot) }
  @crossings.add(border, Crossing { cell, object: target.index })
}

// Points a link at another object in the same region as before.
internal fn Graph.retarget(edit self, spot: Spot, object: u32) {
  proved require @is_sound() and @link_in(spot) is not none
  claim @is_sound() and @same_regions(old self) and @holds == old @holds
  claim if (old self).link_in(spot) is some(was) {
    @link_in(spot) == Crossed { ..was, target: Place { slot: was.target.slot, index: object } }
  }

  claim every other: Spot {
    other == spot or @link_in(other) == (old self).link_in(other)
  }

  @crossings.replace(spot, Crossing { cell: @crossings.at(spot).cell, object })
}

// Forgets a link. If another one takes its spot, this returns the cell that has to be told.
internal fn Graph.remove_crossing(edit self, spot: Spot) -> u32? {
  spec last = (old self).last_beside(spot)

  proved require @is_sound() and @link_in(spot) is not none
  claim @is_sound() and @same_regions(old self) and @holds == old @holds
  claim (old self).link_in(last)?.source == (old self).link_in(spot)?.source
    and @link_in(last) is none
  claim if spot == last {
    result is none
  } else {
    @link_in(spot) == (old self).link_in(last) and result == @link_in(spot)?.cell
  }

  claim every other: Spot {
    other == spot or other == last or @link_in(other) == (old self).link_in(other)
  }

  border = @crossings.border_of(spot)
  moved = @crossings.remove(spot)
  if @crossings.count(border) == 0 { @linked_borders.remove(border, @borders[border].target) }
  if @crossings.count(border) == 0 and not @leads_to_parent(border) {
    spec before = self
    @remove_border(border)
    proof stays_listed(before, self)
  }

  moved
}

// Forgets all of an open region's links, without reading them. Call `settle` once those that are
// still wanted have been added again.
internal fn Graph.remove_links_from(edit self, slot: Slot) {
  proved require @is_sound() and @state_of(slot) == :open
  claim @is_sound() and @same_regions(old self) and @holds == old @holds
  claim every spot: Spot {
    was = (old self).link_in(spot)
    @link_in(spot) == if was?.source == slot { none } else { was }
  }

  parent = @parent(slot)
  @remove_borders_from(slot)
  proof stays_listed(old self, self)
  prove @is_sound()
  if parent is some(above) and above != root_slot {
    @nodes[slot].to_parent = @add_border(slot, above)
  }
}

inline fn Graph.remove_borders_from(edit self, slot: Slot) {
  proved require @is_wired()
  claim @is_wired() and @has_lost_borders_from(old self, slot) and @same_states(old self)
  claim every id: BorderId { @border(id)?.source != slot }

  while @nodes[slot].outgoing.first is some(border) {
    invariant @is_wired() and @has_lost_borders_from(old self, slot) and @same_states(old self)

    @remove_border(border)
  }
}

inline fn Graph.next_outgoing(self, slot: Slot, border: BorderId) -> BorderId? {
  @by_source.after(@nodes[slot].outgoing, border)
}

fn Graph.leads_to_parent(self, border: BorderId) -> Bool {
  @nodes[@borders[border].source].to_parent == border
}

inline fn Graph.shortcut(self, source: Slot, target: Slot) -> BorderId? {
  claim if result is some(id) and @lookups_agree() { @border(id) == Border { source, target } }

  for shortcut in @nodes[source].shortcuts {
    if shortcut is some(border) and @borders[border].target == target { return border }
  }

  none
}

inline fn Graph.find_border(self, source: Slot, target: Slot) -> BorderId? {
  claim if result is some(id) and @lookups_agree() { @border(id) == Border { source, target } }

  if @shortcut(source, target) is some(border) { return border }
  if @nodes[source].to_parent is some(border) and @borders[border].target == target {
    return border
  }

  if @border_ids.is_empty() { none } else { @border_ids.get((source, target)) }
}

fn Graph.find_or_add_border(edit self, source: Slot, target: Slot) -> BorderId {
  proved require @is_wired() and @can_border(source, target)
  claim @is_wired() and @has_gained_border(old self, result, Border { source, target })
  claim (old self).border(result) is none or (old self).border(result) == @border(result)

  if @find_border(source, target) is some(border) { return border }
  border = @add_border(source, target)
  if edit @nodes[source].shortcuts.first_where(each => each is none) is some(shortcut) {
    shortcut = border
  } else {
    @border_ids[(source, target)] = border
  }

  border
}

fn Graph.add_border(edit self, source: Slot, target: Slot) -> BorderId {
  proved require @is_wired() and @can_border(source, target)
  claim @is_wired() and @has_gained_border(old self, result, Border { source, target })
  claim (old self).border(result) is none and identical(@border_ids, old @border_ids)
  claim every slot: Slot { @node(slot).shortcuts == (old self).node(slot).shortcuts }

  id = @join_source(source, target)
  @join_target(id)
  id
}

inline fn Graph.join_source(edit self, source: Slot, target: Slot) -> BorderId {
  proved require @is_wired() and @can_border(source, target)
  claim @is_wired_but_for_sides() and @keepers_agree() and @sides_agree_but_for(result)
  claim (old self).border(result) is none and @border(result) == Border { source, target }
  claim @same_borders_but(old self, result) and @same_records(old self)
  claim @nodes.size == old @nodes.size
  claim every slot: Slot {
    @node(slot) == Node { ..(old self).node(slot), outgoing: @node(slot).outgoing }
  }

  id = @vacant_borders.pop() else {
    @borders.push(Border { source, target })
    @crossings.add_border()
    @by_source.add_item()
    @by_target.add_item()
    @linked_borders.add_border()
    BorderId.of(@borders.size - 1) else panic("the heap has run out of border numbers")
  }

  @borders[id] = Border { source, target }
  @by_source.push(edit @nodes[source].outgoing, id, proof_only(source))
  id
}

fn Graph.remove_border(edit self, id: BorderId) {
  proved require @is_wired() and @border(id) is not none
  claim @is_wired() and @same_states(old self) and @has_noted_loose_since(old self)
  claim @border(id) is none and @same_borders_but(old self, id)
  claim @holds == old @holds and @work == old @work and @changed == old @changed
  claim every spot: Spot {
    was = (old self).crossings.record(spot)
    @crossings.record(spot) == if was?.border == id { none } else { was }
  }

  claim every slot: Slot {
    was = (old self).node(slot)
    @node(slot).to_parent == (if was.to_parent == id { none } else { was.to_parent })
      and @node(slot).keeper == (if was.keeper == id { none } else { was.keeper })
      and @node(slot).variables == was.variables
      and (@node(slot).from_open == was.from_open or (old self).side_of(id) == :from_open(slot))
  }

  @leave_target(id)
  @leave_source(id)
}

inline fn Graph.leave_source(edit self, id: BorderId) {
  proved require @is_wired_but_for_sides() and @keepers_agree() and @sides_agree_but_for(id)
  proved require @border(id) is some(border) and @node(border.target).keeper != id
  claim @is_wired() and @border(id) is none and @same_borders_but(old self, id)
  claim @nodes.size == old @nodes.size
  claim every spot: Spot {
    was = (old self).crossings.record(spot)
    @crossings.record(spot) == if was?.border == id { none } else { was }
  }

  claim every slot: Slot {
    (was, now) = ((old self).node(slot), @node(slot))
    to_parent = if was.to_parent == id { none } else { was.to_parent }
    now == Node { ..was, to_parent, outgoing: now.outgoing, shortcuts: now.shortcuts }
  }

  Border { source, target } = @borders[id]
  @by_source.remove(edit @nodes[source].outgoing, id, proof_only(source))
  if @nodes[source].to_parent == id {
    @nodes[source].to_parent = none
  } else if edit @nodes[source].shortcuts.first_where(each => each == id) is some(shortcut) {
    shortcut = none
  } else {
    @border_ids.swap_remove((source, target))
  }

  if @crossings.count(id) > 0 { @linked_borders.remove(id, target) }
  @crossings.clear(id)
  @vacant_borders.push(id)
}

inline fn Graph.join_target(edit self, id: BorderId) {
  proved require @is_wired_but_for_sides() and @keepers_agree() and @border(id) is not none
  proved require @sides_agree_but_for(id)
  claim @is_wired() and @same_but_sides(old self)
  claim every slot: Slot {
    if (old self).has_anchor(slot) { @has_anchor(slot) }
  }

  Border { source, target } = @borders[id]
  if @nodes[source].state == :open {
    @note_anchor(target)
    @by_target.push(edit @nodes[target].from_open, id, proof_only(:from_open(target)))
  } else {
    @by_target.push(edit @nodes[target].from_waiting, id, proof_only(:from_waiting(target)))
  }
}

inline fn Graph.leave_target(edit self, id: BorderId) {
  proved require @is_wired() and @border(id) is not none
  claim @is_wired_but_for_sides() and @keepers_agree() and @sides_agree_but_for(id)
  claim @same_states(old self) and @has_noted_loose_since(old self)
  claim every slot: Slot {
    was = (old self).node(slot)
    @node(slot).to_parent == was.to_parent
      and @node(slot).keeper == (if was.keeper == id { none } else { was.keeper })
      and @node(slot).variables == was.variables
      and (@node(slot).from_open == was.from_open or (old self).side_of(id) == :from_open(slot))
  }

  Border { source, target } = @borders[id]
  if @nodes[source].state == :open {
    @by_target.remove(edit @nodes[target].from_open, id, proof_only(:from_open(target)))
    @note_if_loose(target)
  } else {
    _ = @stop_keeping(id)
    @by_target.remove(edit @nodes[target].from_waiting, id, proof_only(:from_waiting(target)))
  }
}

// Claims are written in these terms, which are never compiled.

// A link that crosses a border, as the graph has recorded it.
pub spec data Crossed { source: Slot, cell: u32, target: Place }

pub spec fn Graph.slot_count(self) -> Int { @nodes.size }

pub spec fn Graph.state_of(self, slot: Slot) -> State { @node(slot).state }

pub spec fn Graph.parent_of(self, slot: Slot) -> Slot {
  if @node(slot).to_parent is some(id) and id < @borders.size {
    @borders[id].target
  } else {
    root_slot
  }
}

pub spec fn Graph.place_of(self, variable: u32) -> Place? {
  if variable < @holds.size { @holds[variable] } else { none }
}

// Returns none if the spot isn't in use.
pub spec fn Graph.link_in(self, spot: Spot) -> Crossed? {
  record = @crossings.record(spot) else return none
  if record.border >= @borders.size { return none }
  Border { source, target } = @borders[record.border]
  Crossing { cell, object } = record.crossing
  Crossed { source, cell, target: Place { slot: target, index: object } }
}

pub spec fn Graph.last_beside(self, spot: Spot) -> Spot { @crossings.last_beside(spot) }

pub spec fn Graph.can_border(self, source: Slot, target: Slot) -> Bool {
  @state_of(source) != :freed
    and @state_of(target) != :freed
    and target != source
    and target != root_slot
}

pub spec fn Graph.same_region(self, before: Graph, slot: Slot) -> Bool {
  @state_of(slot) == before.state_of(slot) and @parent_of(slot) == before.parent_of(slot)
}

pub spec fn Graph.same_regions(self, before: Graph) -> Bool {
  @slot_count() == before.slot_count() and every slot: Slot { @same_region(before, slot) }
}

pub spec fn Graph.same_links(self, before: Graph) -> Bool {
  every spot: Spot { @link_in(spot) == before.link_in(spot) }
}
