// How regions nest, and which links cross between them. This module can't see objects or the links
// inside a region, so nothing that it does takes longer when there are more of them.

part groups, holds, keepers

import ./crossings { BorderId, Crossing, Crossings, Spot }
import ./forest { Forest }
import ./numbering { Numbering }
import ./rings { Ring, Rings }

// A region's place in the heap's tables.
pub type Slot = u32

// Where an object is.
pub data Place { slot: Slot, index: u32 }

pub fn Place.key(self) -> u64 { (u64(@slot) << 32) | @index }

pub fn Place.of_key(key: u64) -> Place { Place { slot: u32(key >> 32), index: u32.wrap(key) } }

pub type State = open | waiting | freed

pub const root_slot: Slot = 0

// All the links from one region into another. It exists while there are any, except that a region's
// border with its parent lasts as long as the region does. The root never closes, and no link can
// come from outside it, so no border leads to it.
pub type Border { source: Slot, target: Slot }

type Node {
  state: State = :freed,
  to_parent: BorderId? = none,
  keeper: BorderId? = none,
  // Most regions have few borders, and these two are found without hashing.
  shortcuts: [BorderId?; 2] = [none, none],
  outgoing: Ring = Ring {},
  // Incoming borders are split by their source's state, so an open visitor is found in one step.
  from_open: Ring = Ring {},
  from_waiting: Ring = Ring {},
  variables: Ring = Ring {},
  variable_count: u32 = 0,
}

// One of a region's two lists of incoming borders.
type Side = from_open(Slot) | from_waiting(Slot)

pub type Graph {
  nodes: List<Node> = [],
  pub readonly borders: List<Border> = [],
  crossings: Crossings = Crossings.new(),
  vacant_borders: List<BorderId> = [],
  by_source: Rings<Slot> = Rings.new(),
  by_target: Rings<Side> = Rings.new(),
  // Finds a border by its source and target, unless it's the source's `to_parent` or a shortcut.
  border_ids: Map<(Slot, Slot), BorderId> = Map(),
  pub readonly holds: List<Place?> = [],
  by_place: Rings<Slot> = Rings.new(),
  // Each region that has a keeper is a child of that border's source.
  keepers: Forest = Forest.new(),
  // The waiting regions that have come loose since the last `settle`.
  loose: List<Slot> = [],
  // A work list, which is kept here to save allocating it.
  work: List<Slot> = [],
}

pub fn Graph.new() -> Graph { Graph {} }

// Opens a region in a slot that's been freed, or in the first that's never been used.
pub fn Graph.add_region(edit self, slot: Slot, parent: Slot) {
  if slot == @nodes.size {
    @nodes.push(Node {})
    @keepers.add_node()
  }

  @nodes[slot].state = :open
  if parent != root_slot { @nodes[slot].to_parent = @add_border(slot, parent) }
}

pub fn Graph.state(self, slot: Slot) -> State { @nodes[slot].state }

pub fn Graph.parent(self, slot: Slot) -> Slot? {
  if @nodes[slot].to_parent is some(border) { return @borders[border].target }
  if slot == root_slot { none } else { root_slot }
}

pub inline fn Graph.target_of(self, spot: Spot) -> Place {
  Place { slot: @borders[@crossings.border_of(spot)].target, index: @crossings.at(spot).object }
}

// Records a link from a region's cell to an object in another.
pub inline fn Graph.add_crossing(edit self, source: Slot, cell: u32, target: Place) -> Spot {
  border = @shortcut(source, target.slot) else @find_or_add_border(source, target.slot)
  @crossings.add(border, Crossing { cell, object: target.index })
}

// Points a link at another object in the same region as before.
pub fn Graph.retarget(edit self, spot: Spot, object: u32) {
  @crossings.replace(spot, Crossing { cell: @crossings.at(spot).cell, object })
}

// Forgets a link. If another one takes its spot, this returns the cell that has to be told.
pub fn Graph.remove_crossing(edit self, spot: Spot) -> u32? {
  border = @crossings.border_of(spot)
  moved = @crossings.remove(spot)
  if @crossings.count(border) == 0 and not @leads_to_parent(border) { @remove_border(border) }
  moved
}

inline fn Graph.next_outgoing(self, slot: Slot, border: BorderId) -> BorderId? {
  @by_source.after(@nodes[slot].outgoing, border)
}

fn Graph.leads_to_parent(self, border: BorderId) -> Bool {
  @nodes[@borders[border].source].to_parent == border
}

inline fn Graph.shortcut(self, source: Slot, target: Slot) -> BorderId? {
  for shortcut in @nodes[source].shortcuts {
    if shortcut is some(border) and @borders[border].target == target { return border }
  }

  none
}

fn Graph.find_or_add_border(edit self, source: Slot, target: Slot) -> BorderId {
  if @nodes[source].to_parent is some(border) and @borders[border].target == target {
    return border
  }

  if not @border_ids.is_empty() and @border_ids.get((source, target)) is some(border) {
    return border
  }

  border = @add_border(source, target)
  if edit @nodes[source].shortcuts.first_where(each => each is none) is some(shortcut) {
    shortcut = border
  } else {
    @border_ids[(source, target)] = border
  }

  border
}

fn Graph.add_border(edit self, source: Slot, target: Slot) -> BorderId {
  id = @vacant_borders.pop() else {
    @borders.push(Border { source, target })
    @crossings.add_border()
    @by_source.add_item()
    @by_target.add_item()
    BorderId.of(@borders.size - 1) else panic("the heap has run out of border numbers")
  }

  @borders[id] = Border { source, target }
  @by_source.push(edit @nodes[source].outgoing, id, proof_only(source))
  @join_target(id)
  id
}

fn Graph.remove_border(edit self, id: BorderId) {
  Border { source, target } = @borders[id]
  @by_source.remove(edit @nodes[source].outgoing, id, proof_only(source))
  @leave_target(id)
  if @nodes[source].to_parent == id {
    @nodes[source].to_parent = none
  } else if edit @nodes[source].shortcuts.first_where(each => each == id) is some(shortcut) {
    shortcut = none
  } else {
    @border_ids.swap_remove((source, target))
  }

  @crossings.clear(id)
  @vacant_borders.push(id)
}

inline fn Graph.join_target(edit self, id: BorderId) {
  Border { source, target } = @borders[id]
  if @nodes[source].state == :open {
    @by_target.push(edit @nodes[target].from_open, id, proof_only(:from_open(target)))
  } else {
    @by_target.push(edit @nodes[target].from_waiting, id, proof_only(:from_waiting(target)))
  }
}

inline fn Graph.leave_target(edit self, id: BorderId) {
  Border { source, target } = @borders[id]
  if @nodes[source].state == :open {
    @by_target.remove(edit @nodes[target].from_open, id, proof_only(:from_open(target)))
    @note_if_loose(target)
  } else {
    @by_target.remove(edit @nodes[target].from_waiting, id, proof_only(:from_waiting(target)))
    _ = @stop_keeping(id)
  }
}
