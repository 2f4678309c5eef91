// The waiting regions that an open one leads to. Only these can be freed by compacting it.

part of graph

// Returns those that it leads to without going through another open region.
internal fn Graph.waiting_beyond(self, slot: Slot) -> Numbering {
  proved require @is_sound()
  claim @is_all_beyond(result.keys, slot)

  var found = Numbering.new(), next = 0
  @add_waiting_targets(edit found, slot)
  while next < found.size() {
    invariant every source: Slot {
      if found.keys[..next].has(source) { @has_waiting_targets(found.keys, source) }
    }

    @add_waiting_targets(edit found, u32(found.keys[next]))
    next += 1
  }

  found
}

// Adds the waiting regions that one links to, and its parent if that's waiting.
internal fn Graph.add_waiting_targets(self, edit found: Numbering, source: Slot) {
  proved require @is_sound()
  claim @has_gained_targets((old found).keys, found.keys, source)
  claim @has_waiting_targets(found.keys, source)

  var upcoming = @nodes[source].outgoing.first
  spec var position = 0
  while upcoming is some(border) {
    invariant position >= 0 and @by_source.is_at(upcoming, source, position)
    invariant @has_gained_targets((old found).keys, found.keys, source)
    invariant every id: BorderId {
      is_passed = @by_source.owner_of(id) == source and @by_source.position(id) < position
      if is_passed and @state_of(@ends_of(id).target) == :waiting {
        found.keys.has(@ends_of(id).target)
      }
    }

    prove @borders_on(source, @ends_of(border).target)
    target = @borders[border].target
    if @nodes[target].state == :waiting { found.add(target) }
    upcoming = @next_outgoing(source, border)
    spec position += 1
  }
}

// Says that a variable points into a region, or that it has a visitor or a child that's neither
// `slot` nor one of those that are `beyond` it. This stops at the first.
internal fn Graph.is_held_apart_from(self, host: Slot, slot: Slot, beyond: Numbering) -> Bool {
  proved require @is_sound()
  claim result == @is_needed_apart_from(host, slot, beyond.keys)

  prove if @node(host).variables.first is some(first) { @place_of(first)?.slot == host }
  if not @nodes[host].variables.is_empty() { return true }
  var upcoming = @first_incoming(host)
  while upcoming is some(border) {
    invariant @is_incoming(upcoming, host)
    invariant every id: BorderId {
      if @comes_in_before(id, upcoming, host) {
        @ends_of(id).source == slot or beyond.keys.has(@ends_of(id).source)
      }
    }

    source = @borders[border].source
    prove @borders_on(source, host)
    if source != slot and not beyond.has(source) { return true }
    upcoming = @next_incoming(host, border)
  }

  false
}

// Claims are written in these terms, which are never compiled.

// One region has a link into another, or is its child. Neither counts if the other is the root.
pub spec fn Graph.borders_on(self, source: Slot, target: Slot) -> Bool {
  opaque

  any id: BorderId { @border(id) == Border { source, target } }
}

pub proof fn borders_are_links_or_nesting(graph: Graph) {
  require graph.is_sound()
  claim every spot: Spot {
    if graph.link_in(spot) is some(link) { graph.borders_on(link.source, link.target.slot) }
  }

  claim every child: Slot {
    graph.parent_of(child) == root_slot or graph.borders_on(child, graph.parent_of(child))
  }

  claim every source: Slot {
    every target: Slot {
      if graph.borders_on(source, target) {
        graph.can_border(source, target)
          and (graph.parent_of(source) == target or any spot: Spot {
            graph.link_in(spot) is some(link)
              and link.source == source
              and link.target.slot == target
          })
      }
    }
  }

  prove every id: BorderId {
    if graph.border(id) is some(Border { source, target }) and graph.parent_of(source) != target {
      graph.link_in(:first(id)) is some(link)
        and link.source == source
        and link.target.slot == target
    }
  }
}

pub spec fn Graph.are_waiting(self, slots: [u64]) -> Bool {
  every key in slots { key <= u32.max_value() and @state_of(u32(key)) == :waiting }
}

pub spec fn Graph.has_waiting_targets(self, slots: [u64], source: Slot) -> Bool {
  every target: Slot {
    if @borders_on(source, target) and @state_of(target) == :waiting { slots.has(target) }
  }
}

pub spec fn Graph.has_gained_targets(self, before: [u64], slots: [u64], source: Slot) -> Bool {
  before.is_prefix_of(slots) and every key in slots {
    before.has(key)
      or (key <= u32.max_value()
        and @state_of(u32(key)) == :waiting
        and @borders_on(source, u32(key)))
  }
}

// These regions are waiting, and neither they nor `slot` lead to any other that is.
pub spec fn Graph.is_all_beyond(self, slots: [u64], slot: Slot) -> Bool {
  @are_waiting(slots) and every source: Slot {
    if source == slot or slots.has(source) { @has_waiting_targets(slots, source) }
  }
}

pub spec fn Graph.is_needed_apart_from(self, host: Slot, slot: Slot, beyond: [u64]) -> Bool {
  (any variable: u32 { @place_of(variable)?.slot == host }) or any source: Slot {
    @borders_on(source, host) and source != slot and not beyond.has(source)
  }
}
