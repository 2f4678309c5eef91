// Copies the visited objects out of regions that are closing. All that can refuse is in
// `plan_copy`, which can only read the heap, so a refusal moves nothing.

part of regions

type CopyPlan {
  arrivals: List<Arrival>,
  // The objects that the visits reach without leaving the closing regions.
  reached: Set<Ref>,
  // For each closing region, its nearest ancestor that isn't one of them.
  homes: Map<Slot, Slot>,
}

fn RegionHeap.plan_copy(self, tops: [Slot], budget: Size) -> CopyPlan fails Refusal {
  tested claim if succeeds { result.reached.size <= budget }

  group = @graph.families(tops)
  entrances = @graph.entrances(group)
  var reached = Set<Ref>()
  too_far = @graph.find_arrival(entrances, arrival => {
    not @trace(@ref_at(arrival.to), group, budget, edit reached)
  })

  if too_far is some(arrival) { fail @refusal(:over_budget(budget), entrances, arrival) }
  homes = @graph.homes(group)
  if @overfull_home(reached, homes) is some(home) {
    fail @refusal(:parent_full(@region_at(home)), entrances, @graph.first_arrival(entrances[0]))
  }

  CopyPlan { arrivals: @graph.arrivals(entrances), reached, homes }
}

// Adds an object and all that it reaches in the group. Returns false as soon as that's more than
// the budget, so a refusal reads no more objects than a copy could have.
fn RegionHeap.trace(
  self,
  start: Ref,
  group: Set<Slot>,
  budget: Size,
  edit reached: Set<Ref>,
) -> Bool {
  tested claim result == (reached.size <= budget)

  var next = reached.size
  reached.add(start)
  while next < reached.size <= budget {
    Ref { region, index } = reached.key_at(next)
    row = @arenas[region.slot].layout.row(index)
    for link in 0..row.size {
      target = @target_of(region, u32(row.start + link)) else continue
      if target.region == region or group.has(target.region.slot) { reached.add(target) }
      if reached.size > budget { return false }
    }

    next += 1
  }

  reached.size <= budget
}

type Total { objects: Size = 0, links: Size = 0 }

fn RegionHeap.overfull_home(self, reached: Set<Ref>, homes: Map<Slot, Slot>) -> Slot? {
  var totals = Map<Slot, Total>()
  for object in reached {
    home = homes[object.region.slot]
    edit total = totals.get_or_insert(home, Total {})
    total.objects += 1
    total.links += @arenas[object.region.slot].layout.row(object.index).size
    if not @arenas[home].has_room(total.objects, total.links, @region_limit) { return home }
  }

  none
}

fn RegionHeap.refusal(self, reason: Reason, entrances: [Entrance], arrival: Arrival) -> Refusal {
  Refusal { reason, visit_count: @graph.arrival_count(entrances), visit: @visit_of(arrival) }
}

// Where an object went, and where its old links still are.
type Move { to: Ref, first_cell: u32 }

// This leaves the group with no visits, so it's then freed by the same rule as any other region.
fn RegionHeap.copy_out(edit self, plan: CopyPlan) {
  moves = @move_values(plan)
  for from, move in moves {
    row = @arenas[move.to.region.slot].layout.row(move.to.index)
    for link in 0..row.size {
      target = @target_of(from.region, move.first_cell + link) else continue
      @point(
        move.to.region.slot,
        u32(row.start + link),
        (moves.get(target)?.to else target).place(),
      )
    }
  }

  for arrival in plan.arrivals {
    target = moves[@ref_at(arrival.to)].to
    match arrival.from {
      :variable(number) => @graph.move_hold(number, target.place())
      :cell(slot, cell) => @point(slot, cell, target.place())
    }
  }
}

// Values are moved and not duplicated, so T needn't be Copy. Taking the highest index first means
// that `remove` never disturbs an object that's still to be taken.
fn RegionHeap.move_values(edit self, plan: CopyPlan) -> Map<Ref, Move> {
  var order = plan.reached.keys(), moves = Map<Ref, Move>()
  order.sort_by_int(object => object.index)
  for from in reverse order {
    row = @arenas[from.region.slot].layout.row(from.index)
    value = @arenas[from.region.slot].remove(from.index)
    home = plan.homes[from.region.slot]
    index = @arenas[home].add(value, row.size)
    to = Ref { region: @region_at(home), index }
    moves[from] = Move { to, first_cell: u32(row.start) }
  }

  moves
}
