// What has to hold of a graph's tables, and what each step leaves alone.

part of graph

// Every public call keeps this.
pub spec fn Graph.is_sound(self) -> Bool {
  opaque

  @is_sound_but_for_nesting() and @open_regions_have_open_parents() and @work.is_empty()
}

spec fn Graph.is_sound_but_for_nesting(self) -> Bool {
  @is_wired() and @borders_are_used() and @targets_survive() and @loose_regions_are_listed()
}

// The tables agree with one another.
spec fn Graph.is_wired(self) -> Bool {
  @is_wired_but_for_sides() and @sides_agree() and @keepers_agree()
}

spec fn Graph.is_wired_but_for_sides(self) -> Bool {
  @sizes_agree()
    and @nodes_have_their_rings()
    and @sources_agree()
    and @vacancies_are_real()
    and @lookups_agree()
    and @holds_agree()
    and @linked_borders_agree()
}

spec fn Graph.node(self, slot: Slot) -> Node {
  if slot < @nodes.size { @nodes[slot] } else { Node {} }
}

// Returns none if the border isn't in use.
spec fn Graph.border(self, id: BorderId) -> Border? {
  if @by_source.owner_of(id) is not none and id < @borders.size { @borders[id] } else { none }
}

spec fn Graph.ends_of(self, id: BorderId) -> Border {
  if id < @borders.size { @borders[id] } else { Border { source: root_slot, target: root_slot } }
}

spec fn Graph.sizes_agree(self) -> Bool {
  @borders.size == @crossings.border_count() == @by_source.item_count() == @by_target.item_count()
    and @holds.size == @by_place.item_count()
    and @nodes.size == @keepers.ancestry.size()
    and @nodes.size <= 1 << 32
}

spec fn Graph.nodes_have_their_rings(self) -> Bool {
  opaque

  every slot: Slot {
    node = @node(slot)
    node.outgoing.first == @by_source.first_of(slot)
      and node.from_open.first == @by_target.first_of(:from_open(slot))
      and node.from_waiting.first == @by_target.first_of(:from_waiting(slot))
      and node.variables.first == @by_place.first_of(slot)
      and node.variable_count == @by_place.size_of(slot)
  }
}

spec fn Graph.sources_agree(self) -> Bool {
  opaque

  every id: BorderId {
    match @border(id) {
      some(Border { source, target }) => @by_source.owner_of(id) == source
        and @state_of(source) != :freed
        and root_slot < target < @nodes.size
        and target != source
      none => not @crossings.has_links(id)
    }
  }
}

spec fn Graph.sides_agree(self) -> Bool {
  opaque

  every id: BorderId { @by_target.owner_of(id) == @side_of(id) }
}

spec fn Graph.side_of(self, id: BorderId) -> Side? {
  border = @border(id) else return none
  if @state_of(border.source) == :open {
    :from_open(border.target)
  } else {
    :from_waiting(border.target)
  }
}

spec fn Graph.vacancies_are_real(self) -> Bool {
  opaque

  are_distinct(@vacant_borders)
    and every id in @vacant_borders { id < @borders.size and @border(id) is none }
}

pub spec fn are_distinct(numbers: [u32]) -> Bool {
  every j in 0..numbers.size {
    every i in 0..j { numbers[i] != numbers[j] }
  }
}

// Each of the ways to find a border finds the right one, and no two find the same.
spec fn Graph.lookups_agree(self) -> Bool {
  opaque

  by_node = every slot: Slot {
    Node { to_parent, shortcuts, .. } = @node(slot)
    @is_from(to_parent, slot)
      and @is_from(shortcuts[0], slot)
      and @is_from(shortcuts[1], slot)
      and (shortcuts[0] is none or shortcuts[0] != shortcuts[1])
      and (to_parent is none or (to_parent != shortcuts[0] and to_parent != shortcuts[1]))
  }

  by_map = every key: (Slot, Slot) {
    if @border_ids.get(key) is some(id) {
      @border(id) == Border { source: key.0, target: key.1 } and not @node(key.0).names(id)
    }
  }

  by_node and by_map and @node(root_slot).to_parent is none
}

spec fn Node.names(self, id: BorderId) -> Bool {
  @to_parent == id or @shortcuts[0] == id or @shortcuts[1] == id
}

spec fn Graph.is_from(self, id: BorderId?, source: Slot) -> Bool {
  if id is some(known) { @border(known)?.source == source } else { true }
}

spec fn Graph.holds_agree(self) -> Bool {
  opaque

  every variable: u32 {
    match @place_of(variable) {
      some(place) => @by_place.owner_of(variable) == place.slot and @state_of(place.slot) != :freed
      none => @by_place.owner_of(variable) is none
    }
  }
}

spec fn Graph.linked_borders_agree(self) -> Bool {
  opaque

  every id: BorderId {
    @linked_borders.target_of(id)
      == if @crossings.has_links(id) { some(@ends_of(id).target) } else { none }
  }
}

// A keeper is a border into a waiting region from another, which is its parent in the forest.
spec fn Graph.keepers_agree(self) -> Bool {
  opaque

  every slot: Slot {
    match @node(slot).keeper {
      some(id) => @border(id) is some(Border { source, target })
        and target == slot
        and @kept_from(slot) == source
        and @state_of(slot) == :waiting
        and @state_of(source) == :waiting
      none => @kept_from(slot) is none
    }
  }
}

spec fn Graph.kept_from(self, slot: Slot) -> Slot? { @keepers.ancestry.parent(slot) }

spec fn Graph.borders_are_used(self) -> Bool {
  opaque

  every id: BorderId {
    if @border(id) is some(border) {
      @crossings.has_links(id) or @node(border.source).to_parent == id
    }
  }
}

spec fn Graph.targets_survive(self) -> Bool {
  opaque

  every id: BorderId {
    if @border(id) is some(border) { @state_of(border.target) != :freed }
  }
}

spec fn Graph.open_regions_have_open_parents(self) -> Bool {
  opaque

  every slot: Slot { not @has_closed_parent(slot) }
}

spec fn Graph.has_closed_parent(self, slot: Slot) -> Bool {
  @state_of(slot) == :open
    and @parent_of(slot) != root_slot
    and @state_of(@parent_of(slot)) != :open
}

spec fn Graph.has_anchor(self, slot: Slot) -> Bool {
  @node(slot).variables.first is not none or @node(slot).from_open.first is not none
}

spec fn Graph.has_come_loose(self, slot: Slot) -> Bool {
  @state_of(slot) == :waiting and @node(slot).keeper is none and not @has_anchor(slot)
}

spec fn Graph.loose_regions_are_listed(self) -> Bool {
  opaque

  every slot: Slot {
    if @has_come_loose(slot) { @is_listed(slot, 0) }
  }
}

// Says that a region is in the loose list, at or after a position.
spec fn Graph.is_listed(self, slot: Slot, from: Int) -> Bool {
  any i in max(from, 0)..@loose.size { @loose[i] == slot }
}

// The loose list has only grown, and has gained each region that came loose.
spec fn Graph.has_noted_loose_since(self, before: Graph) -> Bool {
  @loose.size >= before.loose.size
    and (every i, slot in before.loose { @loose[i] == slot })
    and every slot: Slot {
      if @has_come_loose(slot) and not before.has_come_loose(slot) {
        @is_listed(slot, before.loose.size)
      }
    }
}

proof fn stays_listed(before: Graph, after: Graph) {
  require before.loose_regions_are_listed() and after.has_noted_loose_since(before)
  claim after.loose_regions_are_listed()
}

spec fn Graph.same_states(self, before: Graph) -> Bool {
  @nodes.size == before.nodes.size and every slot: Slot { @state_of(slot) == before.state_of(slot) }
}

spec fn Graph.same_borders_but(self, before: Graph, id: BorderId) -> Bool {
  every other: BorderId { other == id or @border(other) == before.border(other) }
}

spec fn Graph.same_records(self, before: Graph) -> Bool {
  every spot: Spot { @crossings.record(spot) == before.crossings.record(spot) }
}

spec fn Graph.same_parent_borders(self, before: Graph) -> Bool {
  every slot: Slot { @node(slot).to_parent == before.node(slot).to_parent }
}

// Only keepers, the order in which they're looked for and the lists of slots have changed.
spec fn Graph.same_but_keepers(self, before: Graph) -> Bool {
  identical(@borders, before.borders)
    and identical(@crossings, before.crossings)
    and identical(@vacant_borders, before.vacant_borders)
    and identical(@by_source, before.by_source)
    and identical(@linked_borders, before.linked_borders)
    and identical(@border_ids, before.border_ids)
    and identical(@holds, before.holds)
    and identical(@by_place, before.by_place)
    and @nodes.size == before.nodes.size
    and every slot: Slot {
      Node { keeper, from_waiting, .. } = @node(slot)
      @node(slot) == Node { ..before.node(slot), keeper, from_waiting }
    }
}

// A border is now in use, and nothing else has changed but that its target may have an anchor.
spec fn Graph.has_gained_border(self, before: Graph, id: BorderId, border: Border) -> Bool {
  @border(id) == border
    and @same_borders_but(before, id)
    and @same_states(before)
    and @same_parent_borders(before)
    and @same_records(before)
    and @holds == before.holds
    and @loose == before.loose
    and @work == before.work
    and every slot: Slot {
      if @has_come_loose(slot) { before.has_come_loose(slot) }
    }
}

// Some of a region's outgoing borders have gone, with their links and any keepers that they were.
spec fn Graph.has_lost_borders_from(self, before: Graph, source: Slot) -> Bool {
  borders = every id: BorderId {
    @border(id) == before.border(id)
      or (@border(id) is none and before.border(id)?.source == source)
  }

  records = every spot: Spot {
    was = before.crossings.record(spot)
    @crossings.record(spot)
      == if was is some(record) and @border(record.border) is not none { was } else { none }
  }

  nodes = every slot: Slot {
    (was, now) = (before.node(slot), @node(slot))
    now.to_parent == @if_in_use(was.to_parent)
      and now.keeper == @if_in_use(was.keeper)
      and now.variables == was.variables
      and (now.from_open == was.from_open or before.state_of(source) == :open)
  }

  borders
    and records
    and nodes
    and @has_noted_loose_since(before)
    and @holds == before.holds
    and @work == before.work
    and @changed == before.changed
}

spec fn Graph.if_in_use(self, id: BorderId?) -> BorderId? {
  if id is some(known) and @border(known) is not none { id } else { none }
}

// A border is on neither side of its target, and the others are where they should be.
spec fn Graph.sides_agree_but_for(self, missing: BorderId) -> Bool {
  every id: BorderId {
    @by_target.owner_of(id) == if id == missing { none } else { @side_of(id) }
  }
}

spec fn Graph.same_but_sides(self, before: Graph) -> Bool {
  @nodes.size == before.nodes.size and every slot: Slot {
    Node { from_open, from_waiting, .. } = @node(slot)
    @node(slot) == Node { ..before.node(slot), from_open, from_waiting }
  }
}

spec fn Graph.same_but_variables(self, before: Graph) -> Bool {
  @nodes.size == before.nodes.size and every slot: Slot {
    Node { variables, variable_count, .. } = @node(slot)
    @node(slot) == Node { ..before.node(slot), variables, variable_count }
  }
}

pub proof fn nothing_dangles(graph: Graph) {
  require graph.is_sound()
  claim every spot: Spot {
    if graph.link_in(spot) is some(link) { graph.can_border(link.source, link.target.slot) }
  }

  claim every variable: u32 {
    if graph.place_of(variable) is some(place) { graph.state_of(place.slot) != :freed }
  }

  claim every slot: Slot {
    parent = graph.parent_of(slot)
    if parent != root_slot {
      graph.can_border(slot, parent)
        and (graph.state_of(slot) == :waiting or graph.state_of(parent) == :open)
    }
  }

  claim graph.parent_of(root_slot) == root_slot
}
