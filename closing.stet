// Requests to close regions.

part of regions

// A waiting region has been asked to close, and is freed once no variable or open region leads to
// it. Until then its objects can be read, changed and linked, but it takes no new ones.
pub type State = graph.State

// How a request to close ended.
pub type Outcome =
  // Nothing visited the regions, and they're gone.
  | freed
  // This many objects were copied out, their visitors point at the copies, and the regions are
  // gone.
  | copied(Size)
  // Nothing moved. Each region is freed when no variable or open region leads to it.
  | waiting(Refusal)

// Why a request has to wait. If it's over budget, `visit` is the one that took it over.
pub data Refusal { reason: Reason, visit_count: Size, visit: Visit }

// `parent_full` names the destination, if the request has one.
pub type Reason = over_budget(Size) | parent_full(Region)

pub fn RegionHeap.state(self, region: Region) -> State {
  claim result == @state_of(region)

  if @core.has_region(region) { @core.graph.state(region.slot) } else { :freed }
}

// Between calls, something outside needs any set of waiting regions. So each is freed by the call
// that leaves no variable or open region leading to it, however they point at one another.
pub proof fn waiting_regions_are_needed<T: Owned>(heap: RegionHeap<T>, regions: [Region]) {
  require not regions.is_empty() and every region in regions { heap.state_of(region) == :waiting }
  claim heap.is_needed(regions)

  if not heap.is_needed(regions) { unneeded_are_freed(heap, regions) }
}

// Closes a region and all that are nested in it. If the visitors reach at most `budget` objects
// inside, those are copied to the parent, and otherwise it waits. A destination takes the copies in
// the parent's place, and may be any open region that this doesn't close. To try a waiting region
// with another budget or destination, close it again.
pub inline fn RegionHeap.close(
  edit self,
  region: Region,
  budget: Size = 0,
  destination: Region? = none,
) -> Outcome fails Problem {
  claim succeeds == ((old self).can_close(region) and (old self).can_copy_to(destination, [region]))
  claim if fails { identical(self, old self) }
  claim if succeeds { @is_closed_as_asked(old self, [region], budget, result) }
  claim if succeeds and destination is some(named) { @has_copied_to(old self, named, result) }

  // It frees a region that nothing visits. It then reads no link, and no record of one that crosses
  // a border.
  claim if succeeds and result is not :freed { @was_visited(old self, [region]) }
  claim if succeeds and result is :freed { Cells.at never called and Crossings.at never called }

  @close_together([region], budget, destination)
}

// Closes several regions as one, so that the links between them aren't visits. They may be
// anywhere in the heap, and may repeat or be nested in one another. They share the budget, and
// each object is copied to the destination, or else to its region's nearest ancestor that the
// request doesn't cover.
pub inline fn RegionHeap.close_together(
  edit self,
  regions: [Region],
  budget: Size = 0,
  destination: Region? = none,
) -> Outcome fails Problem {
  claim succeeds
    == (regions.all(region => (old self).can_close(region))
      and (old self).can_copy_to(destination, regions))
  claim if fails { identical(self, old self) }
  claim if succeeds { @is_closed_as_asked(old self, regions, budget, result) }
  claim if succeeds and destination is some(named) { @has_copied_to(old self, named, result) }
  claim if succeeds and result is not :freed { @was_visited(old self, regions) }
  claim if succeeds and result is :freed { Cells.at never called and Crossings.at never called }

  for region in regions {
    if @core.slot_of(region) == root_slot { fail :root_stays_open }
  }

  // This function and `close` are inline so that a call with no destination doesn't test for one.
  home = if destination is some(named) {
    some(@core.destination_slot_of(named, regions))
  } else {
    none
  }

  outcome = @core.close(regions, budget, home)
  proof {
    survivors_are_unchanged(old self, self)
    only_named_regions_close(old self, self, regions)
    if outcome is not :freed { visitors_are_real(old self, self, regions) }
    if outcome is :copied(_) {
      handles_follow_the_copy(old self, self)
    } else {
      nothing_has_moved(old self, self)
    }

    if destination is some(named) { copies_reach_the_destination(old self, self, named, outcome) }
  }

  outcome
}

spec fn RegionHeap.is_closed_as_asked(
  self,
  before: RegionHeap<T>,
  regions: [Region],
  budget: Int,
  outcome: Outcome,
) -> Bool {
  is_closed =
    regions.all(region => @state_of(region) != :open) and @has_only_closed(before, regions)
  is_gone = regions.all(region => @state_of(region) == :freed)
  is_closed and match outcome {
    :freed => is_gone and @has_only_freed(before)
    :copied(count) => is_gone and count <= budget and @is_copy_of(before, count)
    :waiting(refusal) => not is_gone
      and @has_only_freed(before)
      and @is_true(refusal.visit)
      and @state_of(refusal.visit.to.region) == :waiting
      and refusal.fits(budget)
  }
}

// This searches down from the regions, as closing them will. Climbing from the destination would
// take a step for each of its ancestors.
fn Core.destination_slot_of(self, destination: Region, regions: [Region]) -> Slot fails Problem {
  proved require @is_sound()
    and every region in regions { region.slot != root_slot and @is_live(region) }
  claim succeeds == (@is_live(destination) and @can_copy_to(destination.slot, regions))
  claim if succeeds { result == destination.slot }

  slot = @open_slot_of(destination)
  group = @group_of(regions)
  proof group_is_what_is_covered(self, group, regions)
  if group.has(slot) { fail :destination_closing(destination) }
  slot
}

fn Core.close(edit self, regions: [Region], budget: Size, destination: Slot?) -> Outcome {
  proved require @is_sound()
    and every region in regions { region.slot != root_slot and @is_live(region) }
  proved require if destination is some(slot) { @can_copy_to(slot, regions) }
  claim @is_sound() and @keeps_objects_of(old self) and @has_closed(old self, regions)
  claim if destination is some(slot) { @has_copied_to(slot, result) }
  claim (result is :waiting(_))
    == any region in regions { @graph.state_of(region.slot) == :waiting }
  claim match result {
    :freed => @has_only_closed_since(old self)
    :copied(count) => @is_copy_of(old self) and count == @moves.from.size <= budget
    :waiting(refusal) =>
      @has_only_closed_since(old self) and @is_in_the_way(refusal.visit) and refusal.fits(budget)
  }

  claim result is :freed or @was_visited(old self, regions)
  claim if result is :freed { Cells.at never called and Crossings.at never called }

  if regions is [region] and @free_if_unvisited(region.slot) { return :freed }
  @wait_for(regions)
  if not regions.any(region => @has_region(region)) { return :freed }

  spec waiting = self
  proof survivors_were_visited(old self, waiting, regions)
  outcome = @copy_or_refuse(regions, budget, destination)
  proof if outcome is :copied(_) { copy_follows_close(old self, waiting, self) }
  outcome
}

fn Core.copy_or_refuse(edit self, regions: [Region], budget: Size, destination: Slot?) -> Outcome {
  proved require @is_sound()
  proved require every region in regions {
    region.slot != root_slot and @graph.state_of(region.slot) != :open
  }

  proved require if destination is some(slot) { @graph.state_of(slot) == :open }

  claim result is not :freed
  claim if destination is some(slot) { @has_copied_to(slot, result) }
  claim if result is :waiting(refusal) {
    identical(self, old self) and @is_in_the_way(refusal.visit) and refusal.fits(budget)
  }

  claim if result is :copied(count) {
    @is_sound()
      and @is_copy_of(old self)
      and count == @moves.from.size <= budget
      and @keeps_objects_of(old self)
      and @keeps_open_regions_of(old self)
      and every region in regions {
        not ((old self).is_live(region) and @graph.state_of(region.slot) != :freed)
      }
  }

  // It copies exactly what the visitors reach, and only refuses a budget that's too small for that.
  claim if result is :copied(_) {
    any plan: CopyPlan {
      (old self).is_covered(plan.group, regions)
        and (old self).is_plan(plan)
        and (old self).is_least_plan(plan, destination)
        and @moves.from == plan.reached.list
        and plan.sends_home(@moves.to)
    }
  }

  claim if result is :waiting(refusal) {
    (budget == 0 and regions is [region] and @is_fair_at_leaf(refusal, region.slot))
      or any group: Group {
        @is_covered(group, regions) and @is_fair(refusal, group, budget)
      }
  }

  // With no budget, the first visit is too much.
  if budget == 0
      and regions is [region]
      and @graph.count_arrivals_if_leaf(region.slot) is some((visit_count, first)) {
    proof graph.nothing_dangles(@graph)
    return :waiting(Refusal { reason: :over_budget(0), visit_count, visit: @visit_of(first) })
  }

  plan = @plan_copy(@group_of(regions), budget, destination) catch refusal {
    return :waiting(refusal)
  }

  @copy_out(plan)
  :copied(plan.reached.size())
}

// Makes some regions wait, and frees any that nothing leads to.
inline fn Core.wait_for(edit self, regions: [Region]) {
  proved require @is_sound() and every region in regions { region.slot != root_slot }
  claim @is_sound() and @has_only_closed_since(old self) and @has_closed(old self, regions)
  claim @has_spared_the_rest(old self, regions)
  claim never uses Cells.at

  @graph.start_close()
  for done, region in regions {
    invariant @is_consistent() and @is_whole() and @has_only_closed_since(old self)
    invariant @has_closed(old self, regions[..done]) and @has_spared_the_rest(old self, regions)

    @start_waiting(region.slot)
  }

  if not @graph.has_little_to_settle() { @keep_from_visitors(regions) }
  @free_unreachable()
}

fn Core.keep_from_visitors(edit self, regions: [Region]) {
  proved require @is_consistent() and every region in regions { region.slot != root_slot }
  claim @is_consistent()
    and @graph.has_only_changed_keepers(old @graph)
    and @same_pointees(old self)

  @graph.keep_from_visitors(@group_of(regions))
}

// Returns those of some regions that are still there, and all that are nested in them.
inline fn Core.group_of(self, regions: [Region]) -> Group {
  proved require @is_consistent() and every region in regions { region.slot != root_slot }
  claim @is_covered(result, regions)
  claim if regions.all(region => @graph.state_of(region.slot) != :open) {
    @graph.is_waiting(result)
  }

  var group = Group.new()
  for region in regions {
    if @has_region(region) { @graph.add_family(edit group, region.slot) }
  }

  group
}

// Frees a region that nothing points at and that has no children, or else returns false.
inline fn Core.free_if_unvisited(edit self, slot: Slot) -> Bool {
  proved require @is_sound() and slot != root_slot and @graph.state_of(slot) != :freed
  claim if result {
    @is_sound() and @has_only_closed_since(old self)
  } else {
    identical(self, old self)
  }

  claim if result { @graph.state_of(slot) == :freed }
  claim every other: Slot {
    if other != slot and (old @graph).state_of(other) == :open { @graph.state_of(other) == :open }
  }

  claim never uses Cells.at

  if not @graph.remove_if_unvisited(slot) { return false }
  seal(edit @arenas[slot], slot, edit @forecast)
  vacate(edit @arenas[slot], slot, edit @forecast, edit @vacant_slots)
  proof freeing_is_consistent(old self, self)
  @free_unreachable()
  true
}

// Makes a region and all that are nested in it wait.
inline fn Core.start_waiting(edit self, top: Slot) {
  proved require @is_consistent() and @is_whole() and top != root_slot
  claim @is_consistent() and @is_whole() and @has_only_closed_since(old self)
  claim @graph.has_closed_since(old @graph, top) and @graph.state_of(top) != :open
  claim @graph.has_only_closed_below(old @graph, top)

  @graph.start_waiting(top)
  for done, slot in @graph.changed {
    invariant @arenas.size == old @arenas.size
    invariant every at, each in @arenas { each.is_no_readier_than((old @arenas)[at]) }
    invariant every at in 0..done { @arenas.get(@graph.changed[at])?.ready_for == 0 }

    seal(edit @arenas[slot], slot, edit @forecast)
  }

  prove @same_arenas_but_cells(old self)
  prove every slot: Slot { @count_in(slot) == (old self).count_in(slot) }
  prove every slot: Slot {
    every cell: u32 { @stored(slot, cell) == (old self).stored(slot, cell) }
  }

  prove @arenas_agree()
}

// Stops a region from taking objects.
inline fn seal<T: Owned>(edit arena: Arena<T>, slot: Slot, edit forecast: Forecast<T>) {
  claim arena.is_no_readier_than(old arena) and arena.ready_for == 0

  arena.ready_for = 0
  if forecast.latest == slot { forecast.review(edit arena) }
  forecast.note_closed(arena)
}
