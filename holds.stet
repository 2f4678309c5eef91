// Where variables point. Each region has a ring of those that point into it, so moving a variable
// makes and removes no border.

part of graph

// Returns none if the variable has been released.
pub fn Graph.held_by(self, variable: u32) -> Place? { @holds[variable] }

// Starts a variable that's been released, or the first that's never been used.
pub fn Graph.hold(edit self, variable: u32, place: Place) {
  if variable == @holds.size {
    @holds.push(none)
    @by_place.add_item()
  }

  @holds[variable] = place
  @join(variable, place.slot)
}

pub inline fn Graph.move_hold(edit self, variable: u32, place: Place) {
  left = @held_slot(variable)
  @holds[variable] = place
  if left == place.slot { return }
  if @nodes[left].variable_count == 1 and @nodes[place.slot].variable_count == 0 {
    var ring = Ring {}
    @by_place.move_all(
      edit @nodes[left].variables,
      edit ring,
      proof_only(left),
      proof_only(place.slot),
    )
    @nodes[place.slot].variables = ring
    (@nodes[left].variable_count, @nodes[place.slot].variable_count) = (0, 1)
  } else {
    @leave(variable, left)
    @join(variable, place.slot)
  }

  // A cursor usually moves along a link that has another leading back.
  if not @is_loose(left) { return }
  if @shortcut(place.slot, left) is some(border) {
    @keep_by_anchored(border)
  } else {
    @loose.push(left)
  }
}

pub fn Graph.release(edit self, variable: u32) {
  left = @held_slot(variable)
  @leave(variable, left)
  @holds[variable] = none
  @note_if_loose(left)
}

fn Graph.held_slot(self, variable: u32) -> Slot {
  @holds[variable]?.slot else panic("the variable hasn't been released")
}

inline fn Graph.join(edit self, variable: u32, slot: Slot) {
  @by_place.push(edit @nodes[slot].variables, variable, proof_only(slot))
  @nodes[slot].variable_count += 1
}

inline fn Graph.leave(edit self, variable: u32, slot: Slot) {
  @by_place.remove(edit @nodes[slot].variables, variable, proof_only(slot))
  @nodes[slot].variable_count -= 1
}
