// Copies the visited objects out of regions that are closing. All that can refuse is in
// `plan_copy`, which can only read the heap, so a refusal moves nothing.

part of regions

type CopyPlan {
  group: Group,
  // For each region of the group, its nearest ancestor that isn't one of them.
  homes: List<Slot>,
  arrivals: List<Arrival>,
  // The objects that the visits reach without leaving the group, by their keys.
  reached: Numbering,
}

fn Core.plan_copy(self, take group: Group, budget: Size) -> CopyPlan fails Refusal {
  claim if succeeds { result.reached.size() <= budget }

  entrances = @graph.entrances(group)
  var reached = Numbering.new(), arrivals = List<Arrival>()
  for entrance in entrances {
    var upcoming = @graph.first_entry(entrance)
    while upcoming is some(entry) {
      arrival = @graph.arrival_at(entry)
      if not @trace(arrival.to, group, budget, edit reached) {
        fail @refusal(:over_budget(budget), entrances, arrival)
      }

      arrivals.push(arrival)
      upcoming = @graph.next_entry(entry, proof_only(entrance))
    }
  }

  homes = @graph.homes(group)
  plan = CopyPlan { group, homes, arrivals, reached }
  if @overfull_home(plan) is some(home) {
    fail @refusal(:parent_full(@region_at(home)), entrances, plan.arrivals[0])
  }

  plan
}

// Adds an object and all that it reaches in the group. Returns false as soon as that's more than
// the budget, so a refusal reads no more objects than a copy could have.
fn Core.trace(self, start: Place, group: Group, budget: Size, edit reached: Numbering) -> Bool {
  claim result == (reached.size() <= budget)

  var next = reached.size()
  reached.add(start.key())
  while next < reached.size() <= budget {
    object = Place.of_key(reached.keys[next])
    row = @arenas[object.slot].layout.row(object.index)
    for link in 0..row.size {
      target = @target_of(object.slot, u32(row.start + link)) else continue
      if target.slot == object.slot or group.has(target.slot) { reached.add(target.key()) }
      if reached.size() > budget { return false }
    }

    next += 1
  }

  reached.size() <= budget
}

fn CopyPlan.home_of(self, slot: Slot) -> Slot {
  @homes[@group.position(slot) else panic("what's reached is in the group")]
}

type Total { objects: Size = 0, links: Size = 0 }

fn Core.overfull_home(self, plan: CopyPlan) -> Slot? {
  // Nearly always, any home could take every link in the group.
  links = plan.group.sum(slot => @arenas[slot].cell_count())
  if plan.homes.all(home => @arenas[home].has_room(plan.reached.size(), links, @region_limit)) {
    return none
  }

  var totals = Map<Slot, Total>()
  for key in plan.reached.keys {
    object = Place.of_key(key)
    home = plan.home_of(object.slot)
    edit total = totals.get_or_insert(home, Total {})
    total.objects += 1
    total.links += @arenas[object.slot].layout.row(object.index).size
    if not @arenas[home].has_room(total.objects, total.links, @region_limit) { return home }
  }

  none
}

fn Core.refusal(self, reason: Reason, entrances: [Entrance], arrival: Arrival) -> Refusal {
  Refusal { reason, visit_count: @graph.arrival_count(entrances), visit: @visit_of(arrival) }
}

// This leaves the group with no visits, so it's then freed by the same rule as any other region.
fn Core.copy_out(edit self, plan: CopyPlan) {
  copies = @move_values(plan)
  for number, key in plan.reached.keys {
    (from, to) = (Place.of_key(key), copies[number])
    row = @arenas[from.slot].layout.row(from.index)
    first_cell = @arenas[to.slot].layout.row(to.index).start
    for link in 0..row.size {
      var target = @target_of(from.slot, u32(row.start + link)) else continue
      if target.slot != root_slot and plan.reached.find(target.key()) is some(found) {
        target = copies[found]
      }

      @point(to.slot, u32(first_cell + link), target)
    }
  }

  for arrival in plan.arrivals {
    target = copies[plan.reached.find(arrival.to.key()) else panic("what's visited is reached")]
    match arrival.from {
      :variable(number) => @move_hold(number, target)
      :cell(slot, cell) => @point(slot, cell, target)
    }
  }
}

// Returns where each object went. Values are moved and not duplicated, so T needn't be Copy. Taking
// the highest index first means that `remove` never disturbs an object that's still to be taken.
fn Core.move_values(edit self, plan: CopyPlan) -> List<Place> {
  var places = plan.reached.keys.map(Place.of_key), order = List.filled_by(places.size, n => n)
  order.sort_by_int(number => places[number].index)
  for number in reverse order {
    from = places[number]
    links = @arenas[from.slot].layout.row(from.index).size
    value = @arenas[from.slot].remove(from.index)
    home = plan.home_of(from.slot)
    @arenas[home].reserve_for_copy(links)
    places[number] = Place {
      slot: home,
      index: @arenas[home].add(value, links, proof_only(@region_limit)),
    }
  }

  places
}
