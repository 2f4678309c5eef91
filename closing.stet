// Requests to close regions.

part of regions

// A waiting region has been asked to close, and is freed once no variable or open region leads to
// it. Until then its objects can be read, changed and linked, but it takes no new ones.
pub type State = graph.State

// How a request to close ended.
pub type Outcome = freed | waiting

pub fn RegionHeap.state(self, region: Region) -> State {
  if @has_region(region) { @graph.state(region.slot) } else { :freed }
}

// Closes a region and all that are nested in it. If it's visited, it waits.
pub fn RegionHeap.close(edit self, region: Region) -> Outcome fails Problem {
  @close_together([region])
}

// Closes several regions as one, so that the links between them aren't visits. They may be
// anywhere in the heap, and may repeat or be nested in one another.
pub fn RegionHeap.close_together(edit self, regions: [Region]) -> Outcome fails Problem {
  for region in regions {
    if @slot_of(region) == root_slot { fail :root_stays_open }
  }

  for region in regions { @graph.start_waiting(region.slot) }
  @free_unreachable()
  if regions.any(region => @has_region(region)) { :waiting } else { :freed }
}

// Each call that may have removed a border ends with this.
fn RegionHeap.free_unreachable(edit self) {
  if @graph.is_settled() { return }
  @graph.settle(slot => {
    edit arena = @arenas[slot]
    arena.free()
    if arena.generation < last_generation { @vacant_slots.push(slot) }
  })
}
