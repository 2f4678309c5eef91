// Requests to close regions.

part of regions

// A waiting region has been asked to close, and is freed once no variable or open region leads to
// it. Until then its objects can be read, changed and linked, but it takes no new ones.
pub type State = graph.State

// How a request to close ended.
pub type Outcome =
  // Nothing visited the regions, and they're gone.
  | freed
  // This many objects were copied out, their visitors point at the copies, and the regions are
  // gone.
  | copied(Size)
  // Nothing moved. Each region is freed when no variable or open region leads to it.
  | waiting(Refusal)

// Why a request has to wait. If it's over budget, `visit` is the one that took it over.
pub data Refusal { reason: Reason, visit_count: Size, visit: Visit }

pub type Reason = over_budget(Size) | parent_full(Region)

pub fn RegionHeap.state(self, region: Region) -> State {
  if @core.has_region(region) { @core.graph.state(region.slot) } else { :freed }
}

// Closes a region and all that are nested in it. If the visitors reach at most `budget` objects
// inside, those are copied to the parent, and otherwise it waits. To try a waiting region with
// another budget, close it again.
pub fn RegionHeap.close(edit self, region: Region, budget: Size = 0) -> Outcome fails Problem {
  claim succeeds == (old self).can_close(region)
  claim if fails { identical(self, old self) }

  @close_together([region], budget)
}

// Closes several regions as one, so that the links between them aren't visits. They may be
// anywhere in the heap, and may repeat or be nested in one another. They share the budget, and
// each object is copied to its region's nearest ancestor that the request doesn't cover.
pub fn RegionHeap.close_together(edit self, regions: [Region], budget: Size = 0) -> Outcome
    fails Problem {
  claim succeeds == regions.all(region => (old self).can_close(region))
  claim if fails { identical(self, old self) }
  claim if succeeds and result is :copied(count) { count <= budget }

  // A close that frees reads no link, and no record of one that crosses a border.
  claim if succeeds and result is :freed { Cells.at never called and Crossings.at never called }

  // Unless the outcome is a copy, no object moves and no link or variable is changed.
  claim if succeeds and result is not :copied(_) {
    Arena.remove never called
      and Arena.push never called
      and Cells.set never called
      and Graph.move_hold never called
      and Graph.retarget never called
      and identical(@core.graph.holds, old @core.graph.holds)
      and @core.variable_generations == old @core.variable_generations
  }

  for region in regions {
    if @core.slot_of(region) == root_slot { fail :root_stays_open }
  }

  if regions is [region] and @core.graph.remove_if_unvisited(region.slot) {
    seal(edit @core.arenas[region.slot], region.slot, edit @core.forecast)
    vacate(
      edit @core.arenas[region.slot],
      region.slot,
      edit @core.forecast,
      edit @core.vacant_slots,
    )
    @core.free_unreachable()
    return :freed
  }

  for region in regions {
    @core.graph.start_waiting(region.slot)
    for slot in @core.graph.changed { seal(edit @core.arenas[slot], slot, edit @core.forecast) }
  }

  @core.free_unreachable()
  if not regions.any(region => @core.has_region(region)) { return :freed }

  // With no budget, the first visit is too much.
  if budget == 0
      and regions is [region]
      and @core.graph.arrivals_at_leaf(region.slot) is some((visit_count, first)) {
    return :waiting(Refusal { reason: :over_budget(0), visit_count, visit: @core.visit_of(first) })
  }

  var group = Group.new()
  for region in regions {
    if @core.has_region(region) { @core.graph.add_family(edit group, region.slot) }
  }

  plan = @core.plan_copy(group, budget) catch refusal { return :waiting(refusal) }
  @core.copy_out(plan)
  @core.free_unreachable()
  :copied(plan.reached.size())
}

// Stops a region from taking objects.
inline fn seal<T: Owned>(edit arena: Arena<T>, slot: Slot, edit forecast: Forecast<T>) {
  arena.ready_for = 0
  if forecast.latest == slot { forecast.review(edit arena) }
  forecast.note_closed(arena)
}

// Each call that may have removed a border ends with this.
inline fn Core.free_unreachable(edit self) {
  if not @graph.is_settled() { @settle() }
}

fn Core.settle(edit self) {
  claim never uses Cells.at
  claim @generations_only_grew_since(old self)

  @graph.settle()
  for slot in @graph.changed {
    vacate(edit @arenas[slot], slot, edit @forecast, edit @vacant_slots)
  }
}

inline fn vacate<T: Owned>(
  edit arena: Arena<T>,
  slot: Slot,
  edit forecast: Forecast<T>,
  edit vacant_slots: List<Slot>,
) {
  forecast.salvage(slot, edit arena)
  arena.free()
  if arena.generation < last_generation { vacant_slots.push(slot) }
}
