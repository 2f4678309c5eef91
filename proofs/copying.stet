// Why a copy keeps every value and shape, and leaves nothing pointing into its group.

part of regions

// Each object in `from` went to the same position in `to`.
spec data Moves { from: List<Place>, to: List<Place> }

// Returns where an object is after the moves, whether or not it was one of them.
spec fn Moves.after(self, place: Place?) -> Place? {
  if place is some(known) and @from.find(known) is some(number) and number < @to.size {
    @to[number]
  } else {
    place
  }
}

// A visit is a variable or an outside link that points into the group.
spec fn Core.is_visit(self, arrival: Arrival, group: Group) -> Bool {
  @target_from(arrival.from) == arrival.to
    and group.contains(arrival.to.slot)
    and not (arrival.from is :cell(slot, _) and group.contains(slot))
}

spec fn Core.is_visited(self, to: Place, group: Group) -> Bool {
  any from: Origin { @is_visit(Arrival { from, to }, group) }
}

spec fn Core.points_at(self, object: Place, target: Place) -> Bool {
  opaque

  any link: Int { @is_link(object, link) and @link_of(object, link) == target }
}

spec fn Core.are_visits(self, arrivals: [Arrival], group: Group) -> Bool {
  every arrival: Arrival { arrivals.has(arrival) == @is_visit(arrival, group) }
}

// Each object is in the group, and is visited or is linked from an earlier one.
spec fn Core.only_has_reached(self, reached: [Place], group: Group) -> Bool {
  opaque

  every number, place in reached {
    @contains(place)
      and group.contains(place.slot)
      and (@is_visited(place, group)
        or any earlier in 0..number { @points_at(reached[earlier], place) })
  }
}

spec fn Core.has_targets(self, reached: [Place], object: Place, links: Int, group: Group) -> Bool {
  every link in 0..links {
    if @link_of(object, link) is some(target) and group.contains(target.slot) {
      reached.has(target)
    }
  }
}

// Whatever the first objects point at in the group has been reached too.
spec fn Core.has_followed(self, reached: [Place], count: Int, group: Group) -> Bool {
  every number, object in reached {
    number >= count or @has_targets(reached, object, @width_of(object), group)
  }
}

spec fn Core.has_traced(self, arrivals: [Arrival], reached: [Place], group: Group) -> Bool {
  @has_followed(reached, reached.size, group) and every arrival in arrivals {
    @is_visit(arrival, group) and @graph.is_real(arrival) and reached.has(arrival.to)
  }
}

spec fn Core.is_listed(self, entry: Entry, arrivals: [Arrival]) -> Bool {
  @graph.arrival_in(entry) is some(arrival) and arrivals.has(arrival)
}

// The graph's entries into a group are exactly its visits.
proof fn visits_are_entries<T: Owned>(core: Core<T>, group: Group) {
  require core.is_consistent() and core.graph.is_alive(group)
  claim every entry: Entry {
    if core.graph.entrance_of(entry) is some(way) and core.graph.enters(way, group) {
      core.graph.arrival_in(entry) is some(arrival) and core.is_visit(arrival, group)
    }
  }

  claim every arrival: Arrival {
    if core.is_visit(arrival, group) {
      core.entry_of(arrival.from) is some(entry)
        and core.graph.arrival_in(entry) == arrival
        and core.graph.entrance_of(entry) is some(way)
        and core.graph.enters(way, group)
    }
  }

  graph.entries_enter(core.graph, group)
}

// A plan has every visit to its group, and everything that those reach inside.
spec fn Core.is_plan(self, plan: CopyPlan) -> Bool {
  @graph.is_family(plan.group)
    and @graph.is_waiting(plan.group)
    and (every home in plan.homes { @graph.is_outside(plan.group, home) })
    and (every place in plan.reached.list { @contains(place) and plan.group.contains(place.slot) })
    and @are_visits(plan.arrivals, plan.group)
    and @has_traced(plan.arrivals, plan.reached.list, plan.group)
}

spec fn Core.has_all_values(self, slot: Slot) -> Bool {
  slot < @arenas.size and @arenas[slot].values.size == @arenas[slot].count
}

// The object at `place` has the value that the one at `origin` had.
spec fn Core.has_value_of(self, before: Core<T>, origin: Place, place: Place) -> Bool {
  origin.slot < before.arenas.size
    and origin.index < before.arenas[origin.slot].values.size
    and place.slot < @arenas.size
    and place.index < @arenas[place.slot].values.size
    and identical(
      @arenas[place.slot].values[place.index],
      before.arenas[origin.slot].values[origin.index],
    )
}

spec fn Core.has_moved_value(self, before: Core<T>, from: Place, to: Place) -> Bool {
  @is_consistent()
    and @same_pointees(before)
    and identical(self, Core { ..before, arenas: @arenas })
    and @arenas.size == before.arenas.size
    and (every slot, each in @arenas {
      slot == from.slot or slot == to.slot or identical(each, before.arenas[slot])
    })
    and @has_value_of(before, from, to)
    and to.index == before.count_in(to.slot)
    and @count_in(to.slot) == to.index + 1
    and @has_all_values(to.slot)
    and @width_of(to) == before.width_of(from)
    and @arenas[to.slot].has_grown_from(before.arenas[to.slot])
    and @arenas[from.slot].has_only_lost_values_since(before.arenas[from.slot])
    and every index: u32 {
      index >= from.index
        or @has_value_of(before, Place { slot: from.slot, index }, Place { slot: from.slot, index })
    }
}

// The group's arenas have lost values, and the others may have gained objects with empty links.
spec fn Core.has_only_moved_values_since(self, before: Core<T>, group: Group) -> Bool {
  @is_consistent()
    and @same_pointees(before)
    and identical(@graph, before.graph)
    and @variable_generations == before.variable_generations
    and @has_grown_outside(before, group)
}

spec fn Core.has_grown_outside(self, before: Core<T>, group: Group) -> Bool {
  @arenas.size == before.arenas.size and every slot: Slot {
    if slot < @arenas.size {
      if group.contains(slot) {
        @arenas[slot].has_only_lost_values_since(before.arenas[slot])
      } else {
        @has_all_values(slot) and @arenas[slot].has_grown_from(before.arenas[slot])
      }
    }
  }
}

spec fn Core.is_copy(self, before: Core<T>, from: Place, to: Place, group: Group) -> Bool {
  not group.contains(to.slot)
    and not before.contains(to)
    and @contains(to)
    and @has_value_of(before, from, to)
    and @width_of(to) == before.width_of(from)
}

// Each object has a copy of its own.
spec fn Core.has_copies(self, before: Core<T>, moves: Moves, group: Group) -> Bool {
  moves.to.size == moves.from.size
    and are_apart(moves.to)
    and every number, to in moves.to { @is_copy(before, moves.from[number], to, group) }
}

spec fn are_apart(places: [Place]) -> Bool {
  every j in 0..places.size {
    every i in 0..j { places[i] != places[j] }
  }
}

spec fn Core.has_no_links(self, place: Place) -> Bool {
  every link in 0..@width_of(place) { @link_of(place, link) is none }
}

spec fn Core.can_link_copies(self, group: Group) -> Bool {
  not group.contains(root_slot)
    and @moves.to.size == @moves.from.size
    and are_apart(@moves.to)
    and @has_followed(@moves.from, @moves.from.size, group)
    and every number, to in @moves.to {
      from = @moves.from[number]
      @contains(from)
        and group.contains(from.slot)
        and @contains(to)
        and not group.contains(to.slot)
        and @width_of(from) == @width_of(to)
        and @has_no_links(to)
    }
}

proof fn plan_still_holds<T: Owned>(before: Core<T>, after: Core<T>, plan: CopyPlan) {
  require before.is_sound() and before.is_plan(plan) and after.moves.from == plan.reached.list
  require after.has_only_moved_values_since(before, plan.group)
    and after.has_copies(before, after.moves, plan.group)
  claim after.can_link_copies(plan.group) and after.are_visits(plan.arrivals, plan.group)

  links_lead_to_objects(before)
  links_lead_to_objects(after)
  prove every to in after.moves.to { after.has_no_links(to) } by {
    rows_are_in_order(after.arenas[to.slot].layout, before.count_in(to.slot), to.index)
  }

  prove every from in after.moves.from {
    after.width_of(from) == before.width_of(from) and every link in 0..after.width_of(from) {
      before.is_link(from, link) and after.link_of(from, link) == before.link_of(from, link)
    }
  }
}

// The first links of a copy have been set, and no other cell has changed.
spec fn Core.has_copied_links(
  self,
  before: Core<T>,
  from: Place,
  to: Place,
  count: Int,
  moves: Moves,
) -> Bool {
  start = before.start_of(to.slot, to.index)
  @same_objects(before) and @same_variables(before) and every slot: Slot {
    every cell: u32 {
      is_set = slot == to.slot and start <= cell < start + count
      @pointee(slot, cell)
        == if is_set {
          moves.after(before.link_of(from, cell - start))
        } else {
          before.pointee(slot, cell)
        }
    }
  }
}

spec fn Core.points_into(self, slot: Slot, cell: Int, group: Group) -> Bool {
  @pointee(slot, cell) is some(target) and group.contains(target.slot)
}

// The first copies have their links, which all lead outside the group. Nothing else has changed.
spec fn Core.has_linked_copies(self, before: Core<T>, group: Group, count: Int) -> Bool {
  moves = before.moves
  cells = every slot: Slot {
    every cell: u32 {
      @pointee(slot, cell) == before.pointee(slot, cell)
        or (before.pointee(slot, cell) is none and not @points_into(slot, cell, group))
    }
  }

  copies = every number, to in moves.to {
    every link: Int {
      if number < count and number < moves.from.size and before.is_link(to, link) {
        @pointee(to.slot, before.cell_at(to, link))
          == moves.after(before.link_of(moves.from[number], link))
      }
    }
  }

  others = every place: Place {
    every link: Int {
      if before.is_link(place, link) and not moves.to.first_items(max(count, 0)).has(place) {
        @pointee(place.slot, before.cell_at(place, link)) == before.link_of(place, link)
      }
    }
  }

  @same_objects(before) and @same_variables(before) and cells and copies and others
}

proof fn one_more_copy_is_linked<T: Owned>(
  start: Core<T>,
  before: Core<T>,
  after: Core<T>,
  group: Group,
  number: Int,
) {
  spec moves = start.moves

  require start.is_consistent() and start.can_link_copies(group) and 0 <= number < moves.to.size
  require before.has_linked_copies(start, group, number)
  require after.has_copied_links(
    before,
    moves.from[number],
    moves.to[number],
    before.width_of(moves.to[number]),
    moves,
  )

  claim after.has_linked_copies(start, group, number + 1)

  (from, to) = (moves.from[number], moves.to[number])
  links_lead_to_objects(start)
  prove every place: Place {
    every link: Int {
      if start.is_link(place, link) and place != to {
        after.pointee(place.slot, start.cell_at(place, link))
          == before.pointee(place.slot, start.cell_at(place, link))
      }
    }
  } by {
    if place.slot == to.slot and place.index < to.index {
      rows_are_in_order(start.arenas[to.slot].layout, place.index + 1, to.index)
    }

    if place.slot == to.slot and place.index > to.index {
      rows_are_in_order(start.arenas[to.slot].layout, to.index + 1, place.index)
    }
  }

  prove every link: Int {
    if start.is_link(to, link) {
      start.is_link(from, link)
        and start.link_of(to, link) is none
        and after.pointee(to.slot, start.cell_at(to, link))
          == moves.after(start.link_of(from, link))
        and not after.points_into(to.slot, start.cell_at(to, link), group)
    }
  }

  prove every cell: u32 {
    link = cell - start.start_of(to.slot, to.index)
    start.is_link(to, link) or after.pointee(to.slot, cell) == before.pointee(to.slot, cell)
  }
}

// Each of some visitors has followed its target, and nothing else has changed.
spec fn Core.has_redirected(self, before: Core<T>, arrivals: [Arrival]) -> Bool {
  @same_objects(before)
    and @variable_generations == before.variable_generations
    and every from: Origin {
      was = before.target_from(from)
      is_listed = was is some(to) and arrivals.has(Arrival { from, to })
      @target_from(from) == if is_listed { before.moves.after(was) } else { was }
    }
}

// Every variable leads to the same object as before or to its copy, and so does every link of
// every object in a region that's outside the group.
spec fn Core.has_shape_of(self, before: Core<T>, group: Group) -> Bool {
  variables = every number: u32 {
    @graph.place_of(number) == @moves.after(before.graph.place_of(number))
  }

  objects = every origin: Place {
    if before.contains(origin)
        and @moves.after(origin) is some(place)
        and not group.contains(place.slot) {
      @is_like(before, origin, place)
    }
  }

  variables and objects
}

spec fn Core.is_like(self, before: Core<T>, origin: Place, place: Place) -> Bool {
  @has_value_of(before, origin, place)
    and @width_of(place) == before.width_of(origin)
    and every link in 0..@width_of(place) {
      @link_of(place, link) == @moves.after(before.link_of(origin, link))
    }
}

// All that's left of a copy is to free its group.
spec fn Core.is_ready_to_free(self, before: Core<T>, group: Group) -> Bool {
  @is_consistent()
    and @graph.same_regions(before.graph)
    and @variable_generations == before.variable_generations
    and @has_grown_outside(before, group)
    and @has_copies(before, @moves, group)
    and (every from in @moves.from { before.contains(from) and group.contains(from.slot) })
    and are_apart(@moves.from)
    and @has_shape_of(before, group)
    and every arrival: Arrival { not @is_visit(arrival, group) }
}

proof fn copy_keeps_shape<T: Owned>(
  before: Core<T>,
  moved: Core<T>,
  linked: Core<T>,
  after: Core<T>,
  plan: CopyPlan,
) {
  spec group = plan.group
  spec moves = moved.moves

  require before.is_sound() and before.is_plan(plan) and moves.from == plan.reached.list
  require moved.has_only_moved_values_since(before, group)
    and moved.has_copies(before, moves, group)
  require linked.has_linked_copies(moved, group, moves.to.size) and linked.moves == moves
  require after.is_consistent()
    and after.has_redirected(linked, plan.arrivals)
    and after.moves == moves

  claim after.is_ready_to_free(before, group)

  links_lead_to_objects(before)
  links_lead_to_objects(moved)
  prove after.same_objects(moved)
  prove after.has_grown_outside(before, group)
  prove after.has_copies(before, moves, group)
  prove every arrival: Arrival {
    linked.is_visit(arrival, group) == before.is_visit(arrival, group)
  }

  prove every from: Origin {
    (from is :cell(slot, _) and group.contains(slot))
      or after.target_from(from) == moves.after(linked.target_from(from))
  }

  prove every slot: Slot {
    every cell: u32 {
      group.contains(slot) or after.pointee(slot, cell) == moves.after(linked.pointee(slot, cell))
    }
  } by {
    prove after.target_from(:cell(slot, cell)) == after.pointee(slot, cell)
  }

  prove every number: u32 {
    after.graph.place_of(number) == moves.after(before.graph.place_of(number))
  } by {
    prove after.target_from(:variable(number)) == after.graph.place_of(number)
  }

  prove every arrival: Arrival { not after.is_visit(arrival, group) } by {
    if linked.target_from(arrival.from) is some(to) {
      prove linked.is_visit(Arrival { from: arrival.from, to }, group)
    }
  }

  prove every place: Place {
    if before.contains(place) and not group.contains(place.slot) {
      after.is_like(before, place, place)
    }
  } by {
    prove every link in 0..before.width_of(place) {
      before.is_link(place, link)
        and moved.is_link(place, link)
        and linked.pointee(place.slot, before.cell_at(place, link)) == before.link_of(place, link)
    }
  }

  prove every number, to in moves.to { after.is_like(before, moves.from[number], to) } by {
    prove every link in 0..moved.width_of(to) {
      moved.is_link(to, link)
        and before.is_link(moves.from[number], link)
        and linked.pointee(to.slot, moved.cell_at(to, link))
          == moves.after(before.link_of(moves.from[number], link))
    }
  }
}

// The objects in `moves` have gone to new places, and everything that survives has the values and
// the shape that it had.
spec fn Core.is_copy_of(self, before: Core<T>) -> Bool {
  moves = @moves.to.size == @moves.from.size
    and are_apart(@moves.from)
    and are_apart(@moves.to)
    and (every from in @moves.from { before.contains(from) and not @contains(from) })
    and every to in @moves.to {
      not before.contains(to)
        and before.graph.state_of(to.slot) != :freed
        and (@contains(to) or @graph.state_of(to.slot) == :freed)
    }

  variables = every number: u32 {
    @graph.place_of(number) == @moves.after(before.graph.place_of(number))
  }

  objects = every origin: Place {
    if before.contains(origin) and @moves.after(origin) is some(place) and @contains(place) {
      @is_like(before, origin, place)
    }
  }

  @variable_generations == before.variable_generations and moves and variables and objects
}

proof fn copied_group_is_freed<T: Owned>(
  before: Core<T>,
  ready: Core<T>,
  after: Core<T>,
  group: Group,
) {
  require before.is_sound() and before.graph.is_family(group) and before.graph.is_waiting(group)
  require ready.is_ready_to_free(before, group)
    and after.has_settled_since(ready)
    and after.moves == ready.moves
  claim after.is_sound() and after.is_copy_of(before)
  claim after.keeps_objects_of(before) and after.keeps_open_regions_of(before)
  claim every slot: Slot {
    if group.contains(slot) { after.graph.state_of(slot) == :freed }
  }

  links_lead_to_objects(ready)
  links_lead_to_objects(after)
  prove every number: u32 {
    if ready.graph.place_of(number) is some(to) {
      not ready.is_visit(Arrival { from: :variable(number), to }, group)
        and not group.contains(to.slot)
    }
  }

  prove every spot: Spot {
    if ready.graph.link_in(spot) is some(link) and group.contains(link.target.slot) {
      group.contains(link.source)
    }
  } by {
    if ready.graph.link_in(spot) is some(link) {
      prove ready.stored(link.source, link.cell) == :crossing(spot)
      prove not ready.is_visit(
        Arrival { from: :cell(link.source, link.cell), to: link.target },
        group,
      )
    }
  }

  graph.unvisited_are_freed(after.graph, group.members.keys)
  prove after.is_whole()
  prove every origin: Place {
    if before.contains(origin)
        and after.moves.after(origin) is some(place)
        and after.contains(place) {
      after.is_like(before, origin, place)
    }
  } by {
    if after.moves.after(origin) is some(place) {
      prove ready.is_like(before, origin, place)
      prove every link in 0..after.width_of(place) {
        ready.is_link(place, link) and after.link_of(place, link) == ready.link_of(place, link)
      }
    }
  }
}

proof fn copy_follows_close<T: Owned>(before: Core<T>, waiting: Core<T>, after: Core<T>) {
  require before.is_sound() and waiting.is_sound() and after.is_sound()
  require waiting.has_only_closed_since(before)
    and after.is_copy_of(waiting)
    and after.keeps_objects_of(waiting)
  claim after.is_copy_of(before) and after.keeps_objects_of(before)

  links_lead_to_objects(before)
  links_lead_to_objects(waiting)
  links_lead_to_objects(after)
  prove every origin: Place {
    if before.contains(origin)
        and after.moves.after(origin) is some(place)
        and after.contains(place) {
      after.is_like(before, origin, place)
    }
  } by {
    if after.moves.after(origin) is some(place) {
      prove waiting.contains(origin) and after.is_like(waiting, origin, place)
      prove every link in 0..after.width_of(place) {
        before.is_link(origin, link)
          and waiting.link_of(origin, link) == before.link_of(origin, link)
      }
    }
  }
}

// A group has just the named regions that are still there, and those that are nested in them.
spec fn Core.is_covered(self, group: Group, regions: [Region]) -> Bool {
  @graph.is_family(group)
    and (every region in regions {
      if @is_live(region) { group.contains(region.slot) }
    })
    and every at, key in group.members.keys {
      regions.any(region => region.slot == key) or @graph.follows_its_parent(group, at)
    }
}

proof fn group_is_what_is_covered<T: Owned>(core: Core<T>, group: Group, regions: [Region]) {
  require core.is_covered(group, regions) and every region in regions { core.is_live(region) }
  claim every slot: Slot { group.contains(slot) == core.covers(regions, slot) }

  prove every slots: List<u64> {
    if core.is_cover(slots, regions) {
      every key in group.members.keys { slots.has(key) }
    }
  } by {
    members_are_covered(core, group, regions, slots, group.members.keys.size)
  }
}

// Each member is named, or comes after its parent.
proof fn members_are_covered<T: Owned>(
  core: Core<T>,
  group: Group,
  regions: [Region],
  slots: [u64],
  count: Int,
) {
  require core.is_covered(group, regions) and core.is_cover(slots, regions)
  require 0 <= count <= group.members.keys.size
  decreases count
  claim every at in 0..count { slots.has(group.members.keys[at]) }

  if count > 0 { members_are_covered(core, group, regions, slots, count - 1) }
}

// The plan copies nothing but what's reached, and each object to the destination, or else to its
// nearest surviving ancestor.
spec fn Core.is_least_plan(self, plan: CopyPlan, destination: Slot?) -> Bool {
  @only_has_reached(plan.reached.list, plan.group)
    and if destination is some(slot) {
      plan.homes.size == plan.group.members.keys.size and every home in plan.homes { home == slot }
    } else {
      @graph.are_homes(plan.group, plan.homes)
    }
}

spec fn Core.has_copied_to(self, destination: Slot, outcome: Outcome) -> Bool {
  @graph.state_of(destination) == :open
    and (outcome is not :copied(_) or every to in @moves.to { to.slot == destination })
}

spec fn CopyPlan.sends_home(self, copies: [Place]) -> Bool {
  copies.size == @reached.list.size and every number, from in @reached.list {
    copies[number].slot == @group.home_of(@homes, from.slot)
  }
}

// A refusal names a visit to the group, and only blames the budget if more than that is reached.
spec fn Core.is_fair(self, refusal: Refusal, group: Group, budget: Int) -> Bool {
  @is_visit(@arrival_of(refusal.visit), group)
    and if refusal.reason is :over_budget(limit) {
      limit == budget and any reached: Places {
        reached.list.size > budget and @only_has_reached(reached.list, group)
      }
    } else {
      true
    }
}

// The same, of a region that has no children and no budget.
spec fn Core.is_fair_at_leaf(self, refusal: Refusal, slot: Slot) -> Bool {
  refusal.reason == :over_budget(0)
    and refusal.visit.to.region.slot == slot
    and not (refusal.visit.from is :link(object, _) and object.region.slot == slot)
    and every other: Slot { @graph.parent_of(other) != slot }
}
