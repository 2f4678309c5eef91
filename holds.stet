// Where variables point. Each region has a ring of those that point into it, so moving a variable
// makes and removes no border.

part of graph

// Returns none if the variable has been released.
pub fn Graph.held_by(self, variable: u32) -> Place? { @holds[variable] }

// Starts a variable that's been released, or the first that's never been used.
internal fn Graph.hold(edit self, variable: u32, place: Place) {
  proved require @is_sound() and @place_of(variable) is none and @state_of(place.slot) != :freed
  claim @is_sound() and @has_set_hold(old self, variable, place) and @loose == old @loose
  claim @holds.size == max(old @holds.size, variable + 1)

  if variable == @holds.size {
    @holds.push(none)
    @by_place.add_item()
  }

  @holds[variable] = place
  @note_anchor(place.slot)
  @join(variable, place.slot)
  prove @is_wired()
}

internal inline fn Graph.move_hold(edit self, variable: u32, place: Place) {
  proved require @is_sound() and @state_of(place.slot) != :freed
  claim @is_sound() and @has_set_hold(old self, variable, place)
  claim @holds.size == old @holds.size and (old self).place_of(variable) is not none

  left = @held_slot(variable)
  if left == place.slot {
    @holds[variable] = place
    return
  }

  @note_anchor(place.slot)
  @change_rings(variable, left, place)

  // A cursor usually moves along a link that has another leading back.
  if not @is_loose(left) { return }
  if @shortcut(place.slot, left) is some(border) {
    @keep_by_anchored(border)
  } else {
    @loose.push(left)
    prove @is_listed(left, @loose.size - 1)
  }
}

inline fn Graph.change_rings(edit self, variable: u32, left: Slot, place: Place) {
  proved require @is_wired() and @place_of(variable)?.slot == left
  proved require @state_of(place.slot) != :freed and place.slot != left
  claim @is_wired() and @same_but_variables(old self) and @has_anchor(place.slot)
  claim @holds == (old @holds).with_item_at(variable, place)
  claim every slot: Slot {
    if slot != left and @has_come_loose(slot) { (old self).has_come_loose(slot) }
  }

  @holds[variable] = place
  if @nodes[left].variable_count == 1 and @nodes[place.slot].variable_count == 0 {
    var ring = Ring {}
    @by_place.move_all(
      edit @nodes[left].variables,
      edit ring,
      proof_only(left),
      proof_only(place.slot),
    )
    @nodes[place.slot].variables = ring
    (@nodes[left].variable_count, @nodes[place.slot].variable_count) = (0, 1)
  } else {
    @leave(variable, left)
    @join(variable, place.slot)
  }
}

internal fn Graph.release(edit self, variable: u32) {
  proved require @is_sound()
  claim @is_sound() and @has_set_hold(old self, variable, none) and @holds.size == old @holds.size

  left = @held_slot(variable)
  @leave(variable, left)
  @holds[variable] = none
  @note_if_loose(left)
}

fn Graph.held_slot(self, variable: u32) -> Slot {
  @holds[variable]?.slot else panic("the variable hasn't been released")
}

inline fn Graph.join(edit self, variable: u32, slot: Slot) {
  @by_place.push(edit @nodes[slot].variables, variable, proof_only(slot))
  @nodes[slot].variable_count += 1
}

inline fn Graph.leave(edit self, variable: u32, slot: Slot) {
  @by_place.remove(edit @nodes[slot].variables, variable, proof_only(slot))
  @nodes[slot].variable_count -= 1
}

// One variable has changed, and no other, nor any region or link.
pub spec fn Graph.has_set_hold(self, before: Graph, variable: u32, place: Place?) -> Bool {
  @place_of(variable) == place
    and (every other: u32 {
      other == variable or @place_of(other) == before.place_of(other)
    })
    and @same_regions(before)
    and @same_links(before)
}
