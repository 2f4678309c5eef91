// Removes regions from the graph, once nothing leads to them.

part of graph

pub fn Graph.is_settled(self) -> Bool { @loose.is_empty() }

// Removes every waiting region that nothing leads to, and lists those in `changed`.
internal fn Graph.settle(edit self) {
  proved require @is_sound()
  claim @is_sound() and @is_settled() and @has_freed_changed_since(old self)

  @search()
  @changed.clear()
  while @loose.pop() is some(slot) {
    invariant @is_wired()
      and @borders_are_used()
      and @loose_regions_are_listed()
      and @work.is_empty()
    invariant @has_freed_changed_since(old self) and @only_loose_lead_to_doomed()

    if @is_loose(slot) { @remove_loose(slot) }
  }
}

inline fn Graph.remove_loose(edit self, slot: Slot) {
  proved require @is_wired()
    and @borders_are_used()
    and @only_loose_lead_to_doomed()
    and @has_come_loose(slot)
  claim @is_wired() and @borders_are_used() and @only_loose_lead_to_doomed()
  claim @has_only_freed_since(old self) and @has_noted_loose_since(old self) and @work == old @work
  claim @changed == old @changed + [slot]
  claim every other: Slot {
    @state_of(other) == if other == slot { :freed } else { (old self).state_of(other) }
  }

  @remove_region(slot)
  prove every other: Slot { @node(other).keeper == (old self).node(other).keeper }
  prove every other: Slot {
    other == slot or @has_come_loose(other) == (old self).has_come_loose(other)
  }

  @changed.push(slot)
}

// Removes a region that nothing points at and that has no children, or else returns false. Call
// `settle` next.
internal inline fn Graph.remove_if_unvisited(edit self, slot: Slot) -> Bool {
  proved require @is_sound()
  claim if result {
    @is_sound() and @has_only_freed_since(old self)
  } else {
    identical(self, old self)
  }

  claim if result {
    every other: Slot {
      @state_of(other) == if other == slot { :freed } else { (old self).state_of(other) }
    }
  }

  if @is_anchored(slot) or not @nodes[slot].from_waiting.is_empty() { return false }
  prove every id: BorderId { @border(id)?.target != slot }
  @remove_region(slot)
  proof stays_listed(old self, self)
  true
}

// Any incoming borders are from other loose regions, and go when those do.
inline fn Graph.remove_region(edit self, slot: Slot) {
  proved require @is_wired() and @borders_are_used()
  proved require @node(slot).keeper is none and @node(slot).variables.first is none
  claim @is_wired() and @has_lost_borders_from(old self, slot) and @has_only_freed_since(old self)
  claim every other: Slot {
    @state_of(other) == if other == slot { :freed } else { (old self).state_of(other) }
  }

  claim every id: BorderId { @border(id)?.source != slot }

  @remove_borders_from(slot)
  @nodes[slot].state = :freed
}

// Claims are written in these terms, which are never compiled.

// Some regions may have been freed, along with their links. Nothing else has changed.
pub spec fn Graph.has_only_freed_since(self, before: Graph) -> Bool {
  @slot_count() == before.slot_count()
    and @holds == before.holds
    and (every slot: Slot { @state_of(slot) == :freed or @same_region(before, slot) })
    and every spot: Spot {
      was = before.link_in(spot)
      @link_in(spot)
        == if was is some(link) and @state_of(link.source) != :freed { was } else { none }
    }
}

// The regions that were freed had been waiting, and each is listed once in `changed`.
pub spec fn Graph.has_freed_changed_since(self, before: Graph) -> Bool {
  @has_only_freed_since(before) and are_distinct(@changed) and every slot: Slot {
    if @changed.has(slot) {
      before.state_of(slot) == :waiting and @state_of(slot) == :freed
    } else {
      @state_of(slot) == before.state_of(slot)
    }
  }
}

// A region is doomed if it's loose or freed. Removing the loose ones then leaves nothing dangling.
spec fn Graph.only_loose_lead_to_doomed(self) -> Bool {
  opaque

  @loose_regions_keep_none() and every id: BorderId {
    if @border(id) is some(Border { source, target })
        and (@has_come_loose(target) or @state_of(target) == :freed) {
      @has_come_loose(source)
    }
  }
}
