// How regions nest, and which links cross between them. This module can't see objects or the links
// inside a region, so nothing that it does takes longer when there are more of them.

// A region's place in the heap's tables.
pub type Slot = u32

pub type BorderId = u32

// The root has no parent, and so no border with one.
const no_border: BorderId = 0xffff_ffff

// A link that leaves its region: where it's kept there, and the object that it points to.
pub data Crossing { cell: u32, object: u32 }

// All the links from one region into another. It exists while there are any, except that a region's
// border with its parent lasts as long as the region does.
pub type Border {
  pub readonly source: Slot,
  pub readonly target: Slot,
  pub readonly crossings: List<Crossing> = [],
  // Its positions in the source's outgoing list and the target's incoming one.
  at_source: u32 = 0,
  at_target: u32 = 0,
}

type Node {
  to_parent: BorderId = no_border,
  outgoing: List<BorderId> = [],
  incoming: List<BorderId> = [],
}

pub type Graph {
  nodes: List<Node> = [],
  pub readonly borders: List<Border> = [],
  vacant_borders: List<BorderId> = [],
  // Finds a border by its source and target. Those with a parent are found by `to_parent` instead.
  border_ids: Map<(Slot, Slot), BorderId> = Map(),
}

pub fn Graph.new() -> Graph { Graph {} }

pub fn Graph.add_region(edit self, parent: Slot?) -> Slot {
  slot = u32(@nodes.size)
  @nodes.push(Node {})
  if parent is some(target) {
    border = @add_border(slot, target)
    @nodes[slot].to_parent = border
  }

  slot
}

pub fn Graph.parent(self, slot: Slot) -> Slot? {
  border = @nodes[slot].to_parent
  if border == no_border { none } else { @borders[border].target }
}

// Records a link, and returns its border and its position there.
pub fn Graph.add_crossing(
  edit self,
  source: Slot,
  target: Slot,
  crossing: Crossing,
) -> (BorderId, u32) {
  border = @border_between(source, target)
  edit crossings = @borders[border].crossings
  crossings.push(crossing)
  (border, u32(crossings.size - 1))
}

// Forgets a link. If another one takes its position, this returns the cell that has to be told.
pub fn Graph.remove_crossing(edit self, border: BorderId, at: u32) -> u32? {
  edit crossings = @borders[border].crossings
  crossings.swap_remove(at)
  if at < crossings.size { return crossings[at].cell }
  if crossings.is_empty() and not @leads_to_parent(border) { @remove_border(border) }
  none
}

// Returns a region and all that are nested in it, with each parent before its children.
pub fn Graph.family(self, top: Slot) -> List<Slot> {
  var family: List<Slot> = [top], next = 0
  while next < family.size {
    for border in @nodes[family[next]].incoming {
      if @leads_to_parent(border) { family.push(@borders[border].source) }
    }

    next += 1
  }

  family
}

// Returns the borders by which links enter a set of regions from outside it.
pub fn Graph.entrances(self, group: Set<Slot>) -> List<BorderId> {
  var entrances = List<BorderId>()
  for slot in group {
    for border in @nodes[slot].incoming {
      if not group.has(@borders[border].source) { entrances.push(border) }
    }
  }

  entrances
}

pub fn Graph.crossing_count(self, borders: [BorderId]) -> Size {
  borders.sum(border => @borders[border].crossings.size)
}

fn Graph.leads_to_parent(self, border: BorderId) -> Bool {
  @nodes[@borders[border].source].to_parent == border
}

fn Graph.border_between(edit self, source: Slot, target: Slot) -> BorderId {
  if @parent(source) == target { return @nodes[source].to_parent }
  if @border_ids.get((source, target)) is some(border) { return border }
  border = @add_border(source, target)
  @border_ids[(source, target)] = border
  border
}

fn Graph.add_border(edit self, source: Slot, target: Slot) -> BorderId {
  id = @vacant_borders.pop() else {
    if @borders.size == no_border { panic("the heap has run out of border numbers") }
    @borders.push(Border { source, target })
    u32(@borders.size - 1)
  }

  edit border = @borders[id]
  border.source = source
  border.target = target
  border.at_source = u32(@nodes[source].outgoing.size)
  border.at_target = u32(@nodes[target].incoming.size)
  @nodes[source].outgoing.push(id)
  @nodes[target].incoming.push(id)
  id
}

fn Graph.remove_border(edit self, id: BorderId) {
  Border { source, target, at_source, at_target, .. } = @borders[id]
  if remove_at(edit @nodes[source].outgoing, at_source) is some(moved) {
    @borders[moved].at_source = at_source
  }

  if remove_at(edit @nodes[target].incoming, at_target) is some(moved) {
    @borders[moved].at_target = at_target
  }

  @border_ids.swap_remove((source, target))
  @vacant_borders.push(id)
}

// Removes a border from a list, and returns the one that took its position, if any did.
fn remove_at(edit borders: List<BorderId>, at: u32) -> BorderId? {
  borders.swap_remove(at)
  borders.get(at)
}
