// Where variables point. Each region has a ring of those that point into it, so moving a variable
// makes and removes no border.

part of graph

// Returns none if the variable has been released.
pub fn Graph.held_by(self, variable: u32) -> Place? { @holds[variable] }

// Starts a variable that's been released, or the first that's never been used.
pub fn Graph.hold(edit self, variable: u32, place: Place) {
  if variable == @holds.size {
    @holds.push(none)
    @by_place.add_item()
  }

  @take_hold(variable, place)
}

pub inline fn Graph.move_hold(edit self, variable: u32, place: Place) {
  left = @held_slot(variable)
  if left == place.slot {
    @holds[variable] = place
  } else {
    @leave(variable, left)
    @take_hold(variable, place)
    @note_if_loose(left)
  }
}

pub fn Graph.release(edit self, variable: u32) {
  left = @held_slot(variable)
  @leave(variable, left)
  @holds[variable] = none
  @note_if_loose(left)
}

fn Graph.held_slot(self, variable: u32) -> Slot {
  @holds[variable]?.slot else panic("the variable hasn't been released")
}

inline fn Graph.take_hold(edit self, variable: u32, place: Place) {
  @holds[variable] = place
  @by_place.push(edit @nodes[place.slot].variables, variable)
  @nodes[place.slot].variable_count += 1
}

inline fn Graph.leave(edit self, variable: u32, slot: Slot) {
  @by_place.remove(edit @nodes[slot].variables, variable)
  @nodes[slot].variable_count -= 1
}
