// Why the search for keepers saves every loose region that anything else leads to.

part of graph

// Returns the region that a region's keepers lead back to.
spec fn Graph.top_of(self, slot: Slot) -> Slot { @keepers.ancestry.root(slot) }

spec fn Graph.is_safe(self, slot: Slot) -> Bool { @has_anchor(@top_of(slot)) }

spec fn Graph.same_keepers(self, before: Graph) -> Bool {
  @same_but_keepers(before)
    and @nodes == before.nodes
    and @keepers.ancestry == before.keepers.ancestry
    and @loose == before.loose
    and @work == before.work
}

// Only keepers have changed, and any region that's without one is waiting its turn.
spec fn Graph.is_ready_to_search(self, before: Graph) -> Bool {
  @is_wired() and @loose_regions_are_listed() and @same_but_keepers(before)
}

spec fn Graph.joins_waiting_regions(self, id: BorderId) -> Bool {
  @border(id) is some(Border { source, target })
    and @state_of(source) == :waiting
    and @state_of(target) == :waiting
}

spec fn Graph.work_is_safe(self) -> Bool {
  every slot in @work { @is_safe(slot) }
}

// No region has come loose, stopped being safe, or been given to a loose one to keep.
spec fn Graph.has_only_saved_since(self, before: Graph) -> Bool {
  @is_wired()
    and @same_but_keepers(before)
    and @loose == before.loose
    and (every slot: Slot {
      if @has_come_loose(slot) { before.has_come_loose(slot) }
    })
    and (every slot: Slot {
      if before.is_safe(slot) { @is_safe(slot) }
    })
    and every slot: Slot {
      if @kept_from(slot) is some(source) and @has_come_loose(source) {
        before.kept_from(slot) == source
      }
    }
}

// Just one region has stopped being loose.
spec fn Graph.has_saved(self, before: Graph, saved: Slot) -> Bool {
  @has_only_saved_since(before)
    and @work == before.work
    and @is_safe(saved)
    and not @has_come_loose(saved)
    and every slot: Slot {
      slot == saved or @has_come_loose(slot) == before.has_come_loose(slot)
    }
}

// The work list has gained the regions that were saved, and no unsafe one.
spec fn Graph.has_adopted_since(self, before: Graph) -> Bool {
  @has_only_saved_since(before)
    and (every slot in before.work { @work.has(slot) })
    and (every slot in @work { before.work.has(slot) or @is_safe(slot) })
    and every slot: Slot {
      if before.has_come_loose(slot) and not @has_come_loose(slot) { @work.has(slot) }
    }
}

// A border's source has been saved, and its target is still loose.
spec fn Graph.has_missed(self, before: Graph, id: BorderId) -> Bool {
  @border(id) is some(Border { source, target })
    and before.has_come_loose(source)
    and not @has_come_loose(source)
    and @has_come_loose(target)
}

spec fn Graph.has_no_safe_source(self, slot: Slot) -> Bool {
  every id: BorderId {
    if @border(id) is some(border) and border.target == slot { not @is_safe(border.source) }
  }
}

// A region is stranded if only loose regions point at it.
spec fn Graph.is_stranded_if_loose(self, slot: Slot) -> Bool {
  every id: BorderId {
    if @border(id) is some(border) and border.target == slot and @has_come_loose(slot) {
      @has_come_loose(border.source)
    }
  }
}

// Any loose region that keeps another has yet to be looked at.
spec fn Graph.has_let_go_up_to(self, looked: Int) -> Bool {
  opaque

  every slot: Slot {
    if @kept_from(slot) is some(source) and @has_come_loose(source) { @is_listed(source, looked) }
  }
}

// So has any that a safe region points at.
spec fn Graph.has_found_all_keepers_up_to(self, looked: Int) -> Bool {
  opaque

  every id: BorderId {
    if @border(id) is some(Border { source, target })
        and @has_come_loose(target)
        and @is_safe(source) {
      @is_listed(target, looked)
    }
  }
}

spec fn Graph.loose_regions_keep_none(self) -> Bool {
  every slot: Slot {
    if @kept_from(slot) is some(source) { not @has_come_loose(source) }
  }
}

// The regions that are still loose keep no others, and only loose ones point at them.
spec fn Graph.has_finished_search(self) -> Bool {
  @loose_regions_keep_none() and every slot: Slot { @is_stranded_if_loose(slot) }
}

// Once every loose region has let go, any other region that borders on one is safe.
proof fn nothing_left_to_let_go(graph: Graph) {
  require graph.is_wired() and graph.has_let_go_up_to(graph.loose.size)
  claim graph.loose_regions_keep_none()
  claim every id: BorderId {
    if graph.border(id) is some(Border { source, target }) and graph.has_come_loose(target) {
      graph.has_come_loose(source) or graph.is_safe(source)
    }
  }

  prove graph.loose_regions_keep_none()
  prove every slot: Slot {
    if graph.state_of(slot) == :waiting { graph.has_come_loose(slot) or graph.is_safe(slot) }
  } by {
    prove if graph.kept_from(slot) is not none {
      graph.kept_from(graph.keepers.ancestry.below_root(slot)) == graph.top_of(slot)
    }
  }
}

// Says that no variable, and no link or child outside some regions, leads into them.
pub spec fn Graph.is_unvisited(self, slots: [u64]) -> Bool {
  variables = every variable: u32 {
    if @place_of(variable) is some(place) { not slots.has(place.slot) }
  }

  links = every spot: Spot {
    if @link_in(spot) is some(link) and slots.has(link.target.slot) { slots.has(link.source) }
  }

  children = every slot: Slot {
    if @state_of(slot) != :freed and slots.has(@parent_of(slot)) { slots.has(slot) }
  }

  variables and links and children
}

// Closed regions that only one another lead to don't outlast `settle`.
pub proof fn unvisited_are_freed(graph: Graph, slots: [u64]) {
  require graph.is_sound() and graph.is_settled() and graph.is_unvisited(slots)
  require every slot: Slot {
    if slots.has(slot) { graph.state_of(slot) != :open }
  }

  claim every slot: Slot {
    if slots.has(slot) { graph.state_of(slot) == :freed }
  } by {
    if slots.has(slot) { unvisited_is_freed(graph, slots, slot) }
  }
}

proof fn unvisited_is_freed(graph: Graph, slots: [u64], slot: Slot) {
  require graph.is_sound() and graph.is_settled() and graph.is_unvisited(slots) and slots.has(slot)
  require every each: Slot {
    if slots.has(each) { graph.state_of(each) != :open }
  }

  decreases graph.keepers.ancestry.depth(slot)
  claim graph.state_of(slot) == :freed

  prove every id: BorderId {
    if graph.border(id) is some(border) and border.target == slot { slots.has(border.source) }
  } by {
    prove graph.crossings.has_links(id) == (graph.link_in(:first(id)) is not none)
  }

  prove not graph.has_anchor(slot)

  if graph.kept_from(slot) is some(source) { unvisited_is_freed(graph, slots, source) }
}
