// Starts regions waiting. Their borders then stop anchoring the regions that they lead to, so any
// of those may come loose.

part of graph

// Call this once for each close, before `start_waiting` on each region that it names.
pub inline fn Graph.start_close(edit self) { @hints.start_close() }

// Makes a region and all that are nested in it wait, and lists those that were open in `changed`.
// Call `settle` next.
internal fn Graph.start_waiting(edit self, top: Slot) {
  proved require @is_sound() and top != root_slot
  claim @is_sound() and @has_closed_since(old self, top) and @state_of(top) != :open
  claim @has_only_closed_below(old self, top)

  @changed.clear()

  // A region that's already waiting has no open children.
  if @nodes[top].state != :open { return }
  var slot = top
  loop {
    invariant @is_sound_but_for_nesting() and @has_closed_since(old self, top)
    invariant @has_only_closed_below(old self, top)
    invariant @is_to_close(slot, top) and (slot == top or @state_of(top) == :waiting)
    invariant are_distinct(@work) and not @work.has(slot) and not @work.has(top)
    invariant every next in @work { @is_to_close(next, top) }
    invariant every other: Slot {
      if @has_closed_parent(other) { other == slot or @work.has(other) }
    }

    @add_open_children_to_work(slot)
    @mark_waiting(slot)
    @changed.push(slot)
    slot = @work.pop() else return
  }
}

inline fn Graph.add_open_children_to_work(edit self, slot: Slot) {
  proved require @is_wired() and slot != root_slot and are_distinct(@work)
  proved require every other in @work { @parent_of(other) != slot }
  claim are_distinct(@work)
  claim every other: Slot {
    @work.has(other)
      == ((old @work).has(other) or (@state_of(other) == :open and @parent_of(other) == slot))
  }

  claim @work.has(slot) == (old @work).has(slot)

  spec var position = 0
  var upcoming = @nodes[slot].from_open.first
  while upcoming is some(border) {
    invariant position >= 0 and @by_target.is_at(upcoming, :from_open(slot), position)
    invariant are_distinct(@work)
    invariant every other: Slot {
      is_found = @node(other).to_parent is some(id)
        and @by_target.owner_of(id) == :from_open(slot)
        and @by_target.position(id) < position
      @work.has(other) == ((old @work).has(other) or is_found)
    }

    if @leads_to_parent(border) { @work.push(@borders[border].source) }
    upcoming = @by_target.after(@nodes[slot].from_open, border)
    spec position += 1
  }
}

inline fn Graph.mark_waiting(edit self, slot: Slot) {
  proved require @is_sound_but_for_nesting() and @state_of(slot) == :open
  claim @is_sound_but_for_nesting()
    and @same_parent_borders(old self)
    and @nodes.size == old @nodes.size
  claim every other: Slot {
    @state_of(other) == if other == slot { :waiting } else { (old self).state_of(other) }
  }

  @move_to_waiting_side(slot)
  @nodes[slot].state = :waiting
  @hints.note_waiting(slot)
  @note_if_loose(slot)
}

inline fn Graph.move_to_waiting_side(edit self, slot: Slot) {
  proved require @is_wired() and @state_of(slot) == :open
  claim @is_wired_but_for_sides() and @same_but_sides(old self) and @has_noted_loose_since(old self)
  claim @has_moved_sides(slot, @by_source.size_of(slot))

  spec var position = 0
  var upcoming = @nodes[slot].outgoing.first
  while upcoming is some(border) {
    invariant @is_wired_but_for_sides()
      and @same_but_sides(old self)
      and @has_noted_loose_since(old self)
    invariant position >= 0 and @by_source.is_at(upcoming, slot, position)
    invariant @has_moved_sides(slot, position)

    target = @borders[border].target
    @by_target.remove(edit @nodes[target].from_open, border, proof_only(:from_open(target)))
    @by_target.push(edit @nodes[target].from_waiting, border, proof_only(:from_waiting(target)))
    @note_if_loose(target)
    upcoming = @next_outgoing(slot, border)
    spec position += 1
  }
}

// Claims are written in these terms, which are never compiled.

// The regions in `changed` have started to wait, and nothing else has changed. Each is `top`, or
// has its parent among them.
pub spec fn Graph.has_closed_since(self, before: Graph, top: Slot) -> Bool {
  @slot_count() == before.slot_count()
    and @holds == before.holds
    and @same_links(before)
    and (every slot: Slot { @parent_of(slot) == before.parent_of(slot) })
    and not @changed.has(root_slot)
    and every slot: Slot {
      if @changed.has(slot) {
        before.state_of(slot) == :open
          and @state_of(slot) == :waiting
          and (slot == top or @changed.has(@parent_of(slot)))
      } else {
        @state_of(slot) == before.state_of(slot)
      }
    }
}

// Each region that's nested in one of these is among them too.
pub spec fn Graph.includes_children(self, slots: [u64]) -> Bool {
  every slot: Slot {
    if @state_of(slot) != :freed and slots.has(@parent_of(slot)) { slots.has(slot) }
  }
}

pub spec fn Graph.has_only_closed_among(self, before: Graph, slots: [u64]) -> Bool {
  every slot: Slot {
    if before.state_of(slot) == :open and not slots.has(slot) { @state_of(slot) == :open }
  }
}

// Each region that has stopped being open is `top`, or is nested in it at some depth.
pub spec fn Graph.has_only_closed_below(self, before: Graph, top: Slot) -> Bool {
  every slots: List<u64> {
    if slots.has(top) and before.includes_children(slots) { @has_only_closed_among(before, slots) }
  }
}

spec fn Graph.is_to_close(self, slot: Slot, top: Slot) -> Bool {
  @state_of(slot) == :open and slot != root_slot and (slot == top or @changed.has(@parent_of(slot)))
}

// An open region's first borders are on the waiting side of their targets.
spec fn Graph.has_moved_sides(self, slot: Slot, count: Int) -> Bool {
  every id: BorderId {
    is_moved = @by_source.owner_of(id) == slot and @by_source.position(id) < count
    @by_target.owner_of(id)
      == if is_moved { some(Side.from_waiting(@ends_of(id).target)) } else { @side_of(id) }
  }
}
