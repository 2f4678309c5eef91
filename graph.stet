// How regions nest, and which links cross between them. This module can't see objects or the links
// inside a region, so nothing that it does takes longer when there are more of them.

part groups, holds, keepers

import ./cell { BorderId }
import ./forest { Forest }
import ./recycling
import ./rings { Ring, Rings }

// A region's place in the heap's tables.
pub type Slot = u32

pub type State = open | waiting | freed

// A link that leaves its region: where it's kept there, and the object that it points to.
pub data Crossing { cell: u32, object: u32 }

// All the links from one region into another. It exists while there are any, except that a region's
// border with its parent lasts as long as the region does.
pub type Border {
  pub readonly source: Slot,
  pub readonly target: Slot,
  pub readonly crossings: List<Crossing> = [],
}

type Node {
  state: State = :freed,
  to_parent: BorderId? = none,
  keeper: BorderId? = none,
  // Most regions have few borders, and these two are found without hashing.
  shortcuts: [BorderId?; 2] = [none, none],
  outgoing: Ring = Ring {},
  // Incoming borders are split by their source's state, so an open visitor is found in one step.
  from_open: Ring = Ring {},
  from_waiting: Ring = Ring {},
  variables: Ring = Ring {},
  variable_count: u32 = 0,
}

pub type Graph {
  nodes: List<Node> = [],
  pub readonly borders: List<Border> = [],
  vacant_borders: List<BorderId> = [],
  by_source: Rings = Rings.new(),
  by_target: Rings = Rings.new(),
  // Finds a border by its source and target, unless it's the source's `to_parent` or a shortcut.
  border_ids: Map<(Slot, Slot), BorderId> = Map(),
  holds: List<Place?> = [],
  by_place: Rings = Rings.new(),
  // Each region that has a keeper is a child of that border's source.
  keepers: Forest = Forest.new(),
  // The waiting regions that have come loose since the last `settle`.
  loose: List<Slot> = [],
  // A work list, which is kept here to save allocating it.
  work: List<Slot> = [],
}

pub fn Graph.new() -> Graph { Graph {} }

// Opens a region in a slot that's been freed, or in the first that's never been used.
pub fn Graph.add_region(edit self, slot: Slot, parent: Slot?) {
  if slot == @nodes.size {
    @nodes.push(Node {})
    @keepers.add_node()
  }

  @nodes[slot].state = :open
  if parent is some(target) {
    border = @add_border(slot, target)
    @nodes[slot].to_parent = border
  }
}

pub fn Graph.state(self, slot: Slot) -> State { @nodes[slot].state }

pub fn Graph.parent(self, slot: Slot) -> Slot? { @borders[try @nodes[slot].to_parent].target }

// Records a link, and returns its border and its position there.
pub fn Graph.add_crossing(
  edit self,
  source: Slot,
  target: Slot,
  crossing: Crossing,
) -> (BorderId, u32) {
  border = @border_between(source, target)
  edit crossings = @borders[border].crossings
  crossings.push(crossing)
  (border, u32(crossings.size - 1))
}

// Points a link at another object in the same region as before.
pub fn Graph.retarget(edit self, border: BorderId, at: u32, object: u32) {
  @borders[border].crossings[at].object = object
}

// Forgets a link. If another one takes its position, this returns the cell that has to be told.
pub fn Graph.remove_crossing(edit self, border: BorderId, at: u32) -> u32? {
  edit crossings = @borders[border].crossings
  recycling.swap_remove(edit crossings, at)
  if at < crossings.size { return crossings[at].cell }
  if crossings.is_empty() and not @leads_to_parent(border) { @remove_border(border) }
  none
}

// `change` mustn't add or remove a border.
fn Graph.each_outgoing(edit self, slot: Slot, change: fn(edit Graph, BorderId)) {
  ring = @nodes[slot].outgoing
  var upcoming = ring.first
  while upcoming is some(border) {
    upcoming = @by_source.after(ring, border)
    change(edit self, border)
  }
}

fn Graph.leads_to_parent(self, border: BorderId) -> Bool {
  @nodes[@borders[border].source].to_parent == border
}

inline fn Graph.border_between(edit self, source: Slot, target: Slot) -> BorderId {
  for shortcut in @nodes[source].shortcuts {
    if shortcut is some(border) and @borders[border].target == target { return border }
  }

  @find_or_add_border(source, target)
}

fn Graph.find_or_add_border(edit self, source: Slot, target: Slot) -> BorderId {
  if @nodes[source].to_parent is some(border) and @borders[border].target == target {
    return border
  }

  if not @border_ids.is_empty() and @border_ids.get((source, target)) is some(border) {
    return border
  }

  border = @add_border(source, target)
  if edit @nodes[source].shortcuts.first_where(each => each is none) is some(shortcut) {
    shortcut = border
  } else {
    @border_ids[(source, target)] = border
  }

  border
}

fn Graph.add_border(edit self, source: Slot, target: Slot) -> BorderId {
  id = @vacant_borders.pop() else {
    @borders.push(Border { source, target })
    @by_source.add_item()
    @by_target.add_item()
    BorderId.of(@borders.size - 1) else panic("the heap has run out of border numbers")
  }

  @borders[id].source = source
  @borders[id].target = target
  @by_source.push(edit @nodes[source].outgoing, id)
  @join_target(id)
  id
}

fn Graph.remove_border(edit self, id: BorderId) {
  Border { source, target, .. } = @borders[id]
  @by_source.remove(edit @nodes[source].outgoing, id)
  @leave_target(id)
  if @nodes[source].to_parent == id {
    @nodes[source].to_parent = none
  } else if edit @nodes[source].shortcuts.first_where(each => each == id) is some(shortcut) {
    shortcut = none
  } else {
    @border_ids.swap_remove((source, target))
  }

  recycling.clear(edit @borders[id].crossings)
  @vacant_borders.push(id)
}

inline fn Graph.join_target(edit self, id: BorderId) {
  Border { source, target, .. } = @borders[id]
  if @nodes[source].state == :open {
    @by_target.push(edit @nodes[target].from_open, id)
  } else {
    @by_target.push(edit @nodes[target].from_waiting, id)
  }
}

inline fn Graph.leave_target(edit self, id: BorderId) {
  Border { source, target, .. } = @borders[id]
  if @nodes[source].state == :open {
    @by_target.remove(edit @nodes[target].from_open, id)
    @note_if_loose(target)
  } else {
    @by_target.remove(edit @nodes[target].from_waiting, id)
    _ = @stop_keeping(id)
  }
}
