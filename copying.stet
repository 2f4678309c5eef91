// Copies the visited objects out of regions that are closing. All that can refuse is in
// `plan_copy`, which can only read the heap, so a refusal moves nothing.

part of regions

type CopyPlan {
  group: Group,
  // For each region of the group, the destination, or else its nearest ancestor outside the group.
  homes: List<Slot>,
  arrivals: List<Arrival>,
  // The objects that the visits reach without leaving the group.
  reached: Places,
}

fn Core.plan_copy(self, take group: Group, budget: Size, destination: Slot?) -> CopyPlan
    fails Refusal {
  proved require @is_sound() and @graph.is_family(group) and @graph.is_waiting(group)
  proved require if destination is some(slot) { @graph.state_of(slot) == :open }
  claim if succeeds {
    @is_plan(result) and identical(result.group, group) and result.reached.list.size <= budget
  }

  claim if succeeds { @is_least_plan(result, destination) }
  claim if fails refusal {
    @is_in_the_way(refusal.visit) and @is_fair(refusal, group, budget)
  }

  entrances = @graph.entrances_to_group(group)
  var reached = Places.new(), arrivals = List<Arrival>()
  proof visits_are_entries(self, group)
  for done, entrance in entrances {
    invariant @has_traced(arrivals, reached.list, group) and reached.list.size <= budget
    invariant @only_has_reached(reached.list, group)
    invariant every entry: Entry {
      if @graph.entrance_of(entry) is some(way) and entrances[..done].has(way) {
        @is_listed(entry, arrivals)
      }
    }

    var upcoming = @graph.first_entry(entrance)
    while upcoming is some(entry) {
      invariant if upcoming is some(next) { @graph.entrance_of(next) == entrance }
      invariant @has_traced(arrivals, reached.list, group) and reached.list.size <= budget
      invariant every other: Entry {
        is_done = @graph.entrance_of(other) is some(way) and entrances[..done].has(way)
        if is_done or @graph.enters_before(other, upcoming, entrance) {
          @is_listed(other, arrivals)
        }
      }

      arrival = @graph.read_arrival(entry)
      prove @is_visit(arrival, group)
      if not @trace(arrival.to, group, budget, edit reached) {
        fail @refusal(:over_budget(budget), entrances, arrival)
      }

      arrivals.push(arrival)
      upcoming = @graph.next_entry(entry, proof_only(entrance))
    }
  }

  homes = if destination is some(slot) {
    List.filled(group.members.size(), slot)
  } else {
    @graph.homes(group)
  }

  plan = CopyPlan { group, homes, arrivals, reached }
  if @overfull_home(plan) is some(home) {
    fail @refusal(:parent_full(@region_at(home)), entrances, plan.arrivals[0])
  }

  plan
}

// Adds an object and all that it reaches in the group. Returns false as soon as that's more than
// the budget, so a refusal reads no more objects than a copy could have.
fn Core.trace(self, start: Place, group: Group, budget: Size, edit reached: Places) -> Bool {
  proved require @is_consistent() and @graph.is_alive(group) and @is_visited(start, group)
  proved require @only_has_reached(reached.list, group)
    and @has_followed(reached.list, reached.list.size, group)
  claim result == (reached.list.size <= budget)
  claim (old reached.list).is_prefix_of(reached.list) and reached.list.has(start)
  claim @only_has_reached(reached.list, group)
  claim if result { @has_followed(reached.list, reached.list.size, group) }

  var next = reached.size()
  reached.add(start)
  while next < reached.size() <= budget {
    invariant reached.list.size > budget or @has_followed(reached.list, next, group)

    @add_targets(reached.at(next), group, budget, edit reached)
    next += 1
  }

  reached.size() <= budget
}

inline fn Core.add_targets(self, object: Place, group: Group, budget: Size, edit reached: Places) {
  proved require @is_consistent() and @graph.is_alive(group)
  proved require reached.list.has(object) and @only_has_reached(reached.list, group)
  claim (old reached.list).is_prefix_of(reached.list) and @only_has_reached(reached.list, group)
  claim reached.list.size > budget or @has_targets(reached.list, object, @width_of(object), group)

  proof links_lead_to_objects(self)
  row = @arenas[object.slot].layout.row(object.index)
  for link in 0..row.size {
    invariant (old reached.list).is_prefix_of(reached.list)
      and @only_has_reached(reached.list, group)
    invariant @has_targets(reached.list, object, link, group)

    target = @target_of(object.slot, u32(row.start + link)) else continue
    prove @is_link(object, link) and @link_of(object, link) == target and @points_at(object, target)
    if target.slot == object.slot or group.has(target.slot) { reached.add(target) }
    if reached.size() > budget { return }
  }
}

fn CopyPlan.home_of(self, slot: Slot) -> Slot {
  claim result == @group.home_of(@homes, slot) and @homes.has(result)

  @homes[@group.position(slot) else panic("what's reached is in the group")]
}

type Total { objects: Size = 0, links: Size = 0 }

fn Core.overfull_home(self, plan: CopyPlan) -> Slot? {
  // Nearly always, any home could take every link in the group.
  links = plan.group.sum(slot => @arenas[slot].cell_count())
  if plan.homes.all(home => @arenas[home].has_room(plan.reached.size(), links, @region_limit)) {
    return none
  }

  var totals = Map<Slot, Total>()
  for number in 0..plan.reached.size() {
    object = plan.reached.at(number)
    home = plan.home_of(object.slot)
    edit total = totals.get_or_insert(home, Total {})
    total.objects += 1
    total.links += @arenas[object.slot].layout.row(object.index).size
    if not @arenas[home].has_room(total.objects, total.links, @region_limit) { return home }
  }

  none
}

fn Core.refusal(self, reason: Reason, entrances: [Entrance], arrival: Arrival) -> Refusal {
  proved require @is_sound() and @graph.is_real(arrival)
  claim result.reason == reason and @is_true(result.visit) and @arrival_of(result.visit) == arrival

  Refusal { reason, visit_count: @graph.arrival_count(entrances), visit: @visit_of(arrival) }
}

// This leaves the group with no visits, so it's then freed by the same rule as any other region.
fn Core.copy_out(edit self, plan: CopyPlan) {
  proved require @is_sound() and @is_plan(plan)
  claim @is_sound() and @is_copy_of(old self) and @moves.from == plan.reached.list
  claim plan.sends_home(@moves.to)
  claim @keeps_objects_of(old self) and @keeps_open_regions_of(old self)
  claim every slot: Slot {
    if plan.group.contains(slot) { @graph.state_of(slot) == :freed }
  }

  copies = @move_values(plan)
  @moves = proof_only(Moves { from: plan.reached.list, to: copies })
  spec moved = self
  proof plan_still_holds(old self, moved, plan)
  @link_copies(plan, copies)
  spec linked = self
  @redirect_visits(plan, copies)
  spec redirected = self
  proof copy_keeps_shape(old self, moved, linked, redirected, plan)
  @free_unreachable()
  proof copied_group_is_freed(old self, redirected, self, plan.group)
}

// Returns where each object went. Values are moved and not duplicated, so T needn't be Copy. Taking
// the highest index first means that `remove` never disturbs an object that's still to be taken.
fn Core.move_values(edit self, plan: CopyPlan) -> List<Place> {
  spec from = plan.reached.list

  proved require @is_sound() and @is_plan(plan)
  claim @has_only_moved_values_since(old self, plan.group)
  claim @has_copies(old self, Moves { from, to: result }, plan.group) and plan.sends_home(result)

  @forecast.note_copies_into(plan.homes)
  var places = List.filled_by(plan.reached.size(), number => plan.reached.at(number))
  order = by_index(places)
  for at, number in reverse order {
    invariant @has_only_moved_values_since(old self, plan.group) and places.size == from.size
    invariant every k in 0..at {
      places[order[k]] == from[order[k]] and @has_value_of(old self, from[order[k]], from[order[k]])
    }

    invariant every k in at..order.size {
      @is_copy(old self, from[order[k]], places[order[k]], plan.group)
        and places[order[k]].slot == plan.group.home_of(plan.homes, from[order[k]].slot)
    }

    invariant every j in at..order.size {
      every i in at..j { places[order[i]] != places[order[j]] }
    }

    places[number] = @move_value(places[number], plan.home_of(places[number].slot))
  }

  places
}

// Returns the positions of some places, in the order of their indexes.
inline fn by_index(places: [Place]) -> List<Int> {
  claim result.size == places.size and every number in result { 0 <= number < places.size }
  claim every number in 0..places.size { result.has(number) }
  claim every j in 0..result.size {
    every i in 0..j {
      result[i] != result[j] and places[result[i]].index <= places[result[j]].index
    }
  }

  var order = List.filled_by(places.size, number => number)
  order.sort_by_int(number => places[number].index)
  order
}

inline fn Core.move_value(edit self, from: Place, home: Slot) -> Place {
  proved require @is_consistent() and @contains(from) and @graph.state_of(from.slot) == :waiting
  proved require home != from.slot and @graph.state_of(home) != :freed and @has_all_values(home)
  claim @has_moved_value(old self, from, result) and result.slot == home

  links = @arenas[from.slot].layout.row(from.index).size
  value = @arenas[from.slot].remove(from.index)
  proof growing_is_consistent(old self, self, from.slot)
  spec taken = self
  if not @arenas[home].has_room(1, links, @region_limit) { panic("the plan made sure of room") }
  @arenas[home].reserve_for_copy(links)
  index = @arenas[home].add(value, links, proof_only(@region_limit))
  proof growing_is_consistent(taken, self, home)
  Place { slot: home, index }
}

// Gives each copy the links that its original had, but to copies where there are any.
fn Core.link_copies(edit self, plan: CopyPlan, copies: [Place]) {
  proved require @is_consistent() and @moves == Moves { from: plan.reached.list, to: copies }
  proved require @can_link_copies(plan.group)
  claim @is_consistent() and @has_linked_copies(old self, plan.group, copies.size)

  for number, to in copies {
    invariant @is_consistent() and @has_linked_copies(old self, plan.group, number)

    spec before = self
    @copy_links(plan.reached.at(number), to, plan, copies)
    proof one_more_copy_is_linked(old self, before, self, plan.group, number)
  }
}

inline fn Core.copy_links(edit self, from: Place, to: Place, plan: CopyPlan, copies: [Place]) {
  spec moves = Moves { from: plan.reached.list, to: copies }

  proved require @is_consistent() and @contains(from) and @contains(to) and from.slot != to.slot
  proved require @width_of(from) == @width_of(to) and @has_no_links(to)
  proved require copies.size == moves.from.size and every each in copies { @contains(each) }
  proved require every each in moves.from { each.slot != root_slot }
  claim @is_consistent() and @has_copied_links(old self, from, to, (old self).width_of(to), moves)

  proof links_lead_to_objects(self)
  row = @arenas[from.slot].layout.row(from.index)
  first_cell = @arenas[to.slot].layout.row(to.index).start
  for link in 0..row.size {
    invariant @is_consistent() and @has_copied_links(old self, from, to, link, moves)

    prove (old self).is_link(to, link) and (old self).is_link(from, link)
    var target = @target_of(from.slot, u32(row.start + link)) else continue
    if target.slot != root_slot and plan.reached.find(target) is some(found) {
      target = copies[found]
    }

    prove moves.after((old self).link_of(from, link)) == target
    @point(to.slot, u32(first_cell + link), target)
  }
}

// Points each visitor at the copy of what it visited.
fn Core.redirect_visits(edit self, plan: CopyPlan, copies: [Place]) {
  proved require @is_consistent() and @moves == Moves { from: plan.reached.list, to: copies }
  proved require @are_visits(plan.arrivals, plan.group) and every each in copies { @contains(each) }
  claim @is_consistent() and @has_redirected(old self, plan.arrivals)

  proof links_lead_to_objects(self)
  for done, arrival in plan.arrivals {
    invariant @is_consistent() and @has_redirected(old self, plan.arrivals[..done])

    target = copies[plan.reached.find(arrival.to) else panic("what's visited is reached")]
    prove @moves.after(arrival.to) == target
    match arrival.from {
      :variable(number) => @move_hold(number, target)
      :cell(slot, cell) => @point(slot, cell, target)
    }
  }
}
