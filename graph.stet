// How regions nest, and which links cross between them. This module can't see objects or the links
// inside a region, so nothing that it does takes longer when there are more of them.

part keepers

import ./cell { BorderId }
import ./forest { Forest }
import ./recycling

// A region's place in the heap's tables.
pub type Slot = u32

pub type State = open | waiting | freed

// A link that leaves its region: where it's kept there, and the object that it points to.
pub data Crossing { cell: u32, object: u32 }

// All the links from one region into another. It exists while there are any, except that a region's
// border with its parent lasts as long as the region does.
pub type Border {
  pub readonly source: Slot,
  pub readonly target: Slot,
  pub readonly crossings: List<Crossing> = [],
  // Its positions in the source's outgoing list and the target's incoming one.
  at_source: u32 = 0,
  at_target: u32 = 0,
}

type Node {
  state: State = :freed,
  to_parent: BorderId? = none,
  keeper: BorderId? = none,
  outgoing: List<BorderId> = [],
  // Incoming borders are split by their source's state, so an open visitor is found in one step.
  from_open: List<BorderId> = [],
  from_waiting: List<BorderId> = [],
}

pub type Graph {
  nodes: List<Node> = [],
  pub readonly borders: List<Border> = [],
  vacant_borders: List<BorderId> = [],
  // Finds a border by its source and target. Those with a parent are found by `to_parent` instead.
  border_ids: Map<(Slot, Slot), BorderId> = Map(),
  // Each region that has a keeper is a child of that border's source.
  keepers: Forest = Forest.new(),
  // The waiting regions that have come loose since the last `settle`.
  loose: List<Slot> = [],
  // A work list, which is kept here to save allocating it.
  work: List<Slot> = [],
}

pub fn Graph.new() -> Graph { Graph {} }

// Opens a region in a slot that's been freed, or in the first that's never been used.
pub fn Graph.add_region(edit self, slot: Slot, parent: Slot?) {
  if slot == @nodes.size {
    @nodes.push(Node {})
    @keepers.add_node()
  }

  @nodes[slot].state = :open
  if parent is some(target) {
    border = @add_border(slot, target)
    @nodes[slot].to_parent = border
  }
}

pub fn Graph.state(self, slot: Slot) -> State { @nodes[slot].state }

pub fn Graph.parent(self, slot: Slot) -> Slot? { @borders[try @nodes[slot].to_parent].target }

// Records a link, and returns its border and its position there.
pub fn Graph.add_crossing(
  edit self,
  source: Slot,
  target: Slot,
  crossing: Crossing,
) -> (BorderId, u32) {
  border = @border_between(source, target)
  edit crossings = @borders[border].crossings
  crossings.push(crossing)
  (border, u32(crossings.size - 1))
}

// Points a link at another object in the same region as before.
pub fn Graph.retarget(edit self, border: BorderId, at: u32, object: u32) {
  @borders[border].crossings[at].object = object
}

// Forgets a link. If another one takes its position, this returns the cell that has to be told.
pub fn Graph.remove_crossing(edit self, border: BorderId, at: u32) -> u32? {
  edit crossings = @borders[border].crossings
  recycling.swap_remove(edit crossings, at)
  if at < crossings.size { return crossings[at].cell }
  if crossings.is_empty() and not @leads_to_parent(border) { @remove_border(border) }
  none
}

// Returns some regions and all that are nested in them.
pub fn Graph.families(self, tops: [Slot]) -> Set<Slot> {
  var group = Set.of(tops), next = 0
  while next < group.size {
    slot = group.key_at(next)
    @each_incoming(slot, border => {
      if @leads_to_parent(border) { group.add(@borders[border].source) }
    })

    next += 1
  }

  group
}

// Maps each region in a result of `families` to its nearest ancestor that isn't in it.
pub fn Graph.homes(self, group: Set<Slot>) -> Map<Slot, Slot> {
  var homes = Map<Slot, Slot>()
  for top in group {
    parent = @parent(top) else panic("the root never closes")
    if group.has(parent) { continue }
    for slot in @families([top]) { homes[slot] = parent }
  }

  homes
}

// Returns the borders by which links enter a set of regions from outside it.
pub fn Graph.entrances(self, group: Set<Slot>) -> List<BorderId> {
  var entrances = List<BorderId>()
  for slot in group {
    @each_incoming(slot, border => {
      if not group.has(@borders[border].source) { entrances.push(border) }
    })
  }

  entrances
}

pub fn Graph.crossing_count(self, borders: [BorderId]) -> Size {
  borders.sum(border => @borders[border].crossings.size)
}

fn Graph.each_incoming(self, slot: Slot, visit: fn(BorderId)) {
  for border in @nodes[slot].from_open { visit(border) }
  for border in @nodes[slot].from_waiting { visit(border) }
}

fn Graph.leads_to_parent(self, border: BorderId) -> Bool {
  @nodes[@borders[border].source].to_parent == border
}

fn Graph.border_between(edit self, source: Slot, target: Slot) -> BorderId {
  if @nodes[source].to_parent is some(border) and @borders[border].target == target {
    return border
  }

  if @border_ids.get((source, target)) is some(border) { return border }
  border = @add_border(source, target)
  @border_ids[(source, target)] = border
  border
}

fn Graph.add_border(edit self, source: Slot, target: Slot) -> BorderId {
  id = @vacant_borders.pop() else {
    @borders.push(Border { source, target })
    BorderId.of(@borders.size - 1) else panic("the heap has run out of border numbers")
  }

  edit border = @borders[id]
  border.source = source
  border.target = target
  border.at_source = u32(@nodes[source].outgoing.size)
  @nodes[source].outgoing.push(id)
  @join_target(id)
  id
}

fn Graph.remove_border(edit self, id: BorderId) {
  Border { source, target, at_source, .. } = @borders[id]
  if remove_at(edit @nodes[source].outgoing, at_source) is some(moved) {
    @borders[moved].at_source = at_source
  }

  @leave_target(id)
  @stop_keeping(id)
  if not @leads_to_parent(id) { @border_ids.swap_remove((source, target)) }
  recycling.clear(edit @borders[id].crossings)
  @vacant_borders.push(id)
}

// Returns the one of its target's two lists that a border belongs in.
fn Graph.incoming_list(self, id: BorderId) -> edit List<BorderId> {
  is_open = @nodes[@borders[id].source].state == :open
  edit node = @nodes[@borders[id].target]
  if is_open { node.from_open } else { node.from_waiting }
}

fn Graph.join_target(edit self, id: BorderId) {
  @borders[id].at_target = u32(@incoming_list(id).size)
  @incoming_list(id).push(id)
}

fn Graph.leave_target(edit self, id: BorderId) {
  at = @borders[id].at_target
  if remove_at(edit @incoming_list(id), at) is some(moved) { @borders[moved].at_target = at }
  if @nodes[@borders[id].source].state == :open { @note_if_loose(@borders[id].target) }
}

// Removes a border from a list, and returns the one that took its position, if any did.
fn remove_at(edit borders: List<BorderId>, at: u32) -> BorderId? {
  recycling.swap_remove(edit borders, at)
  borders.get(at)
}
