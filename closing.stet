// Requests to close regions.

part of regions

// A waiting region has been asked to close, and is freed once no variable or open region leads to
// it. Until then its objects can be read, changed and linked, but it takes no new ones.
pub type State = graph.State

// How a request to close ended.
pub type Outcome =
  // Nothing visited the regions, and they're gone.
  | freed
  // This many objects were copied out, their visitors point at the copies, and the regions are
  // gone.
  | copied(Size)
  // Nothing moved. Each region is freed when no variable or open region leads to it.
  | waiting(Refusal)

// Why a request has to wait. If it's over budget, `visit` is the one that took it over.
pub data Refusal { reason: Reason, visit_count: Size, visit: Visit }

pub type Reason = over_budget(Size) | parent_full(Region)

pub fn RegionHeap.state(self, region: Region) -> State {
  if @core.has_region(region) { @core.graph.state(region.slot) } else { :freed }
}

// Closes a region and all that are nested in it. If the visitors reach at most `budget` objects
// inside, those are copied to the parent, and otherwise it waits. To try a waiting region with
// another budget, close it again.
pub fn RegionHeap.close(edit self, region: Region, budget: Size = 0) -> Outcome fails Problem {
  claim succeeds == (old self).can_close(region)
  claim if fails { identical(self, old self) }

  @close_together([region], budget)
}

// Closes several regions as one, so that the links between them aren't visits. They may be
// anywhere in the heap, and may repeat or be nested in one another. They share the budget, and
// each object is copied to its region's nearest ancestor that the request doesn't cover.
pub fn RegionHeap.close_together(edit self, regions: [Region], budget: Size = 0) -> Outcome
    fails Problem {
  claim succeeds == regions.all(region => (old self).can_close(region))
  claim if fails { identical(self, old self) }
  claim if succeeds and result is :copied(count) { count <= budget }

  // A close that frees reads no link, and no record of one that crosses a border.
  claim if succeeds and result is :freed { Cells.at never called and Crossings.at never called }

  // Unless the outcome is a copy, no object moves and no link or variable is changed.
  claim if succeeds and result is not :copied(_) {
    Arena.remove never called
      and Arena.push never called
      and Cells.set never called
      and Graph.move_hold never called
      and Graph.retarget never called
      and identical(@core.graph.holds, old @core.graph.holds)
      and @core.variable_generations == old @core.variable_generations
  }

  for region in regions {
    if @core.slot_of(region) == root_slot { fail :root_stays_open }
  }

  if regions is [region] and @core.free_if_unvisited(region.slot) { return :freed }
  for region in regions { @core.start_waiting(region.slot) }
  @core.free_unreachable()
  if not regions.any(region => @core.has_region(region)) { return :freed }

  // With no budget, the first visit is too much.
  if budget == 0
      and regions is [region]
      and @core.graph.arrivals_at_leaf(region.slot) is some((visit_count, first)) {
    return :waiting(Refusal { reason: :over_budget(0), visit_count, visit: @core.visit_of(first) })
  }

  var group = Group.new()
  for region in regions {
    if @core.has_region(region) { @core.graph.add_family(edit group, region.slot) }
  }

  plan = @core.plan_copy(group, budget) catch refusal { return :waiting(refusal) }
  @core.copy_out(plan)
  @core.free_unreachable()
  :copied(plan.reached.size())
}

// Frees a region that nothing points at and that has no children, or else returns false.
inline fn Core.free_if_unvisited(edit self, slot: Slot) -> Bool {
  proved require @is_sound() and slot != root_slot and @graph.state_of(slot) != :freed
  claim if result {
    @is_sound() and @has_only_closed_since(old self)
  } else {
    identical(self, old self)
  }

  claim if result { @graph.state_of(slot) == :freed }
  claim every other: Slot {
    if other != slot and (old @graph).state_of(other) == :open { @graph.state_of(other) == :open }
  }

  if not @graph.remove_if_unvisited(slot) { return false }
  seal(edit @arenas[slot], slot, edit @forecast)
  vacate(edit @arenas[slot], slot, edit @forecast, edit @vacant_slots)
  proof freeing_is_consistent(old self, self)
  @free_unreachable()
  true
}

// Makes a region and all that are nested in it wait.
inline fn Core.start_waiting(edit self, top: Slot) {
  proved require @is_consistent() and @is_whole() and top != root_slot
  claim @is_consistent() and @is_whole() and @has_only_closed_since(old self)
  claim @graph.has_closed_since(old @graph, top) and @graph.state_of(top) != :open

  @graph.start_waiting(top)
  for done, slot in @graph.changed {
    invariant @arenas.size == old @arenas.size
    invariant every at, each in @arenas { each.is_no_readier_than((old @arenas)[at]) }
    invariant every at in 0..done { @arenas.get(@graph.changed[at])?.ready_for == 0 }

    seal(edit @arenas[slot], slot, edit @forecast)
  }

  prove @same_arenas_but_cells(old self)
  prove every slot: Slot { @count_in(slot) == (old self).count_in(slot) }
  prove every slot: Slot {
    every cell: u32 { @stored(slot, cell) == (old self).stored(slot, cell) }
  }

  prove @arenas_agree()
}

// Stops a region from taking objects.
inline fn seal<T: Owned>(edit arena: Arena<T>, slot: Slot, edit forecast: Forecast<T>) {
  claim arena.is_no_readier_than(old arena) and arena.ready_for == 0

  arena.ready_for = 0
  if forecast.latest == slot { forecast.review(edit arena) }
  forecast.note_closed(arena)
}

// Each call that may have removed a border ends with this.
inline fn Core.free_unreachable(edit self) {
  proved require @is_consistent()
  claim @has_settled_since(old self)

  if not @graph.is_settled() { @settle() }
}

fn Core.settle(edit self) {
  proved require @is_consistent()
  claim @has_settled_since(old self)
  claim never uses Cells.at

  @graph.settle()
  for done, slot in @graph.changed {
    invariant @arenas.size == old @arenas.size and are_distinct(@vacant_slots)
    invariant every vacant in @vacant_slots {
      (old @vacant_slots).has(vacant) or @graph.changed[..done].has(vacant)
    }

    invariant every at, each in @arenas {
      was = (old @arenas)[at]
      if @graph.changed[..done].has(at) {
        each.is_blank() and each.generation > was.generation
      } else {
        identical(each, was)
      }
    }

    vacate(edit @arenas[slot], slot, edit @forecast, edit @vacant_slots)
  }

  proof freeing_is_consistent(old self, self)
}

inline fn vacate<T: Owned>(
  edit arena: Arena<T>,
  slot: Slot,
  edit forecast: Forecast<T>,
  edit vacant_slots: List<Slot>,
) {
  claim arena.is_blank() and arena.generation > old arena.generation
  claim vacant_slots == old vacant_slots or vacant_slots == old vacant_slots + [slot]

  forecast.salvage(slot, edit arena)
  arena.free()
  if arena.generation < last_generation { vacant_slots.push(slot) }
}
